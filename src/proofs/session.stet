// Why a session's map, sorted by offset, is its list of the settings in force.
part of session

spec fn listed(settings: Map<List<u8>, Setting>) -> [InForce] {
  settings.entry_list().map(entry => InForce {
    name: entry.key,
    statement: entry.value.statement,
    offset: entry.value.offset,
  })
}

proof fn replacing_is_moving(settings: [InForce], at: Int, latest: InForce) {
  require 0 <= at < settings.size
  require every i in 0..settings.size { (settings[i].name == latest.name) == (i == at) }
  claim is_permutation(with_setting(settings, latest), settings.with_item_at(at, latest))
}

// `after` is `before` with the latest setting put in the place that its name has, or at the end.
proof fn putting_keeps_all(
  settings: [InForce],
  before: [InForce],
  after: [InForce],
  latest: InForce,
) {
  require is_permutation(settings, before)
  require every j in 0..before.size {
    every i in 0..j { before[i].name != before[j].name }
  }

  require after
    == if before.find_where(setting => setting.name == latest.name) is some(at) {
      before.with_item_at(at, latest)
    } else {
      before + [latest]
    }

  claim is_permutation(with_setting(settings, latest), after)

  permutation_filter(settings, before, setting => setting.name != latest.name)
  prove is_permutation(with_setting(settings, latest), with_setting(before, latest))
  if before.find_where(setting => setting.name == latest.name) is some(at) {
    replacing_is_moving(before, at, latest)
  }

  permutation_transitive(with_setting(settings, latest), with_setting(before, latest), after)
}

proof fn sorting_gives_order(marked: [InForce], sorted: [Setting]) {
  require is_permutation(paired(sorted), unnamed(marked)), is_in_order(marked)
  require every i in 1..sorted.size { sorted[i - 1].offset <= sorted[i].offset }
  claim sorted.size == marked.size
  claim every i in 0..sorted.size { sorted[i].statement == marked[i].statement }

  permutation_sorted(paired(sorted), unnamed(marked), (x, y) => x.0 < y.0)
}

proof fn size_with_setting(session: Session, name: List<u8>, latest: InForce) {
  require name == latest.name

  spec freed = if session.settings.get(name) is some(previous) {
    previous.statement.size
  } else {
    0
  }

  claim total_size(with_setting(session.in_force, latest))
    == session.size - freed + latest.statement.size

  before = listed(session.settings)
  after = if before.find_where(setting => setting.name == latest.name) is some(at) {
    before.with_item_at(at, latest)
  } else {
    before + [latest]
  }

  putting_keeps_all(session.in_force, before, after, latest)
  permutation_sum(with_setting(session.in_force, latest), after, setting => setting.statement.size)
  prove total_size(before) == session.size
}

spec fn set_before(settings: [InForce], offset: Int) -> [InForce] {
  settings.filter(setting => setting.offset < offset)
}

// Names don't matter in restoring the settings, and superseded ones have none.
spec fn unnamed(settings: [InForce]) -> [(Int, List<u8>)] {
  settings.map(setting => (setting.offset, setting.statement))
}

spec fn paired(settings: [Setting]) -> [(Int, List<u8>)] {
  settings.map(setting => (Int(setting.offset), setting.statement))
}

spec fn is_remembered(
  marked: [InForce],
  in_force: [InForce],
  marked_at: Int,
  superseded: [Setting],
) -> Bool {
  is_permutation(unnamed(marked), unnamed(set_before(in_force, marked_at)) + paired(superseded))
}

proof fn marked_are_fewer(session: Session, offset: Int) {
  claim total_size(set_before(session.in_force, offset)) <= session.size

  permutation_sum(session.in_force, listed(session.settings), setting => setting.statement.size)
}

proof fn filters_agree(settings: [InForce], values: [Setting], offset: Int) {
  require unnamed(settings) == paired(values)
  decreases settings.size
  claim unnamed(set_before(settings, offset)) == paired(values.filter(each => each.offset < offset))

  if settings.size > 0 {
    filters_agree(settings[..settings.size - 1], values[..settings.size - 1], offset)
  }
}

proof fn marked_are_gathered(session: Session, unsorted: [Setting], sorted: [Setting]) {
  spec kept = session.settings.values().filter(setting => setting.offset < session.marked_at)

  require unsorted == kept + session.superseded, is_permutation(sorted, unsorted)

  claim is_permutation(paired(sorted), unnamed(session.marked))
  claim sorted.sum(setting => setting.statement.size) <= max_settings_size

  (all, at) = (listed(session.settings), session.marked_at)
  filters_agree(all, session.settings.values(), at)
  prove is_permutation(unnamed(set_before(session.in_force, at)), paired(kept))
  permutation_sum(paired(sorted), unnamed(session.marked), pair => pair.1.size)
}

proof fn one_is_replaced(settings: [InForce], latest: InForce, offset: Int) {
  require latest.offset >= offset
  claim is_permutation(
    set_before(settings, offset),
    set_before(with_setting(settings, latest), offset)
      + set_before(settings.filter(setting => setting.name == latest.name), offset),
  )
}

proof fn one_is_named(session: Session, name: List<u8>) {
  claim session.in_force.filter(setting => setting.name == name)
    == if session.settings.get(name) is some(found) {
      [InForce { name, statement: found.statement, offset: found.offset }]
    } else {
      []
    }

  all = listed(session.settings)
  permutation_filter(session.in_force, all, setting => setting.name == name)
  if all.find_where(setting => setting.name == name) is some(at) {
    prove all == all[..at] + [all[at]] + all[at + 1..]
    prove all[..at].filter(setting => setting.name == name) == []
    prove all[at + 1..].filter(setting => setting.name == name) == []
    prove all.filter(setting => setting.name == name) == [all[at]]
  }
}

proof fn setting_keeps_mark(
  before: Session,
  name: List<u8>,
  latest: InForce,
  superseded: [Setting],
) {
  spec at = before.marked_at
  spec added = if before.settings.get(name) is some(found) and found.offset < at {
    [found]
  } else {
    []
  }

  require name == latest.name, latest.offset >= at, superseded == before.superseded + added

  claim is_remembered(before.marked, with_setting(before.in_force, latest), at, superseded)

  one_is_replaced(before.in_force, latest, at)
  one_is_named(before, name)
  (kept, gone) = (
    set_before(with_setting(before.in_force, latest), at),
    set_before(before.in_force.filter(setting => setting.name == name), at),
  )
  prove is_permutation(unnamed(set_before(before.in_force, at)), unnamed(kept + gone))
  prove unnamed(kept + gone) == unnamed(kept) + paired(added)
  prove paired(superseded) == paired(before.superseded) + paired(added)
}
