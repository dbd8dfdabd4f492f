// Why a session's map, sorted by offset, is its list of the settings in force.
part of session

spec fn listed(settings: Map<List<u8>, Setting>) -> [InForce] {
  settings.entry_list().map(entry => InForce {
    name: entry.key,
    statement: entry.value.statement,
    offset: entry.value.offset,
  })
}

proof fn replacing_is_moving(settings: [InForce], at: Int, latest: InForce) {
  require 0 <= at < settings.size
  require every i in 0..settings.size { (settings[i].name == latest.name) == (i == at) }
  claim is_permutation(with_setting(settings, latest), settings.with_item_at(at, latest))
}

// `after` is `before` with the latest setting put in the place that its name has, or at the end.
proof fn putting_keeps_all(
  settings: [InForce],
  before: [InForce],
  after: [InForce],
  latest: InForce,
) {
  require is_permutation(settings, before)
  require every j in 0..before.size {
    every i in 0..j { before[i].name != before[j].name }
  }

  require after
    == if before.find_where(setting => setting.name == latest.name) is some(at) {
      before.with_item_at(at, latest)
    } else {
      before + [latest]
    }

  claim is_permutation(with_setting(settings, latest), after)

  permutation_filter(settings, before, setting => setting.name != latest.name)
  prove is_permutation(with_setting(settings, latest), with_setting(before, latest))
  if before.find_where(setting => setting.name == latest.name) is some(at) {
    replacing_is_moving(before, at, latest)
  }

  permutation_transitive(with_setting(settings, latest), with_setting(before, latest), after)
}

proof fn sorting_gives_order(session: Session, sorted: [Setting]) {
  require is_permutation(sorted, session.settings.values()), is_in_order(session.in_force)
  require every i in 1..sorted.size { sorted[i - 1].offset <= sorted[i].offset }
  claim sorted.size == session.in_force.size
  claim every i in 0..sorted.size { sorted[i].statement == session.in_force[i].statement }

  a = sorted.map(setting => (Int(setting.offset), setting.statement))
  b = session.in_force.map(setting => (setting.offset, setting.statement))
  middle = listed(session.settings).map(setting => (setting.offset, setting.statement))
  prove middle == session.settings.values().map(setting => (Int(setting.offset), setting.statement))
  permutation_sorted(a, b, (x, y) => x.0 < y.0)
}

proof fn size_with_setting(session: Session, name: List<u8>, latest: InForce) {
  require name == latest.name

  spec freed = if session.settings.get(name) is some(previous) {
    previous.statement.size
  } else {
    0
  }

  claim total_size(with_setting(session.in_force, latest))
    == session.size - freed + latest.statement.size

  before = listed(session.settings)
  after = if before.find_where(setting => setting.name == latest.name) is some(at) {
    before.with_item_at(at, latest)
  } else {
    before + [latest]
  }

  putting_keeps_all(session.in_force, before, after, latest)
  permutation_sum(with_setting(session.in_force, latest), after, setting => setting.statement.size)
  prove total_size(before) == session.size
}

spec fn set_before(settings: [InForce], offset: Int) -> [InForce] {
  settings.filter(setting => setting.offset < offset)
}

// Names don't matter in restoring the settings, and superseded ones have none.
spec fn unnamed(settings: [InForce]) -> [(Int, List<u8>)] {
  settings.map(setting => (setting.offset, setting.statement))
}

spec fn paired(settings: [Setting]) -> [(Int, List<u8>)] {
  settings.map(setting => (Int(setting.offset), setting.statement))
}

spec fn is_remembered(
  marked: [InForce],
  in_force: [InForce],
  marked_at: Int,
  superseded: [Setting],
) -> Bool {
  is_permutation(unnamed(marked), unnamed(set_before(in_force, marked_at)) + paired(superseded))
}
