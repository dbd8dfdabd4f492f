// Why the search for a part's end stays bound for the plain splitter's, as the mark moves on.
part of splitter

proof fn search_begins(
  search: Search,
  reading: Reading,
  dump: [u8],
  sizes: Sizes,
  opening_size: Int,
) {
  require search.marked is none, search.from <= reading.at, search.due == search.from + sizes.target
  require search.full_at
    == if sizes.limit is some(limit) { some(search.from + limit - opening_size) } else { none }
  claim search.is_sound(dump, reading)
  claim search.end(dump, reading) == reading.chosen_end(dump, sizes, opening_size, search.from)
}

proof fn search_has_passed(search: Search, reading: Reading, dump: [u8]) {
  require search.is_sound(dump, reading)
  claim search.latest() <= reading.at
  claim if search.marked is some(place) {
    search.full_at is not none
      and place.at < search.due
      and (place.state is :between or is_in_same_insert(place, reading))
  }
}

proof fn search_steps(search: Search, reading: Reading, dump: [u8], sizes: Sizes) {
  require search.is_sound(dump, reading), reading.is_sound(dump), 0 <= reading.at < dump.size
  require not reading.may_cut(dump) or reading.at < search.next_due()
  require (search.full_at is none) == (sizes.limit is none)
  claim if reading.next(dump) is some(next) {
    next.is_sound(dump)
      and search.is_sound(dump, next)
      and search.end(dump, next) == search.end(dump, reading)
  } else {
    is_refused(dump, sizes, search.end(dump, reading))
  }

  plain.step_is_sound(reading, dump)
  if reading.next(dump) is none { search_fails(search, reading, dump, sizes) }
}

proof fn search_fails(search: Search, reading: Reading, dump: [u8], sizes: Sizes) {
  require search.is_sound(dump, reading), reading.part_end(dump, search.next_due()) is none
  require (search.full_at is none) == (sizes.limit is none)
  claim is_refused(dump, sizes, search.end(dump, reading))

  if search.marked is some(place) { plain.resuming_passes_no_place(place, dump) }
}

// At a place that counts, the part ends at the last one from there on that fits, or else the mark.
spec fn Search.end_at(self, dump: [u8], place: Reading) -> Reading? {
  full_at = @full_at else return place
  if place.last_fit(dump, @due, full_at) is some(last) { last } else { @marked }
}

proof fn search_stops(search: Search, place: Reading, dump: [u8]) {
  require place.is_place(dump), place.at >= search.next_due() or place.at == dump.size
  claim search.end(dump, place) == search.end_at(dump, place)
}

// `place` is the last one between the two readings, and the part can end there or later.
proof fn mark_moves(search: Search, before: Reading, place: Reading, after: Reading, dump: [u8]) {
  require search.full_at is some(full_at) and place.last_fit(dump, search.due, full_at) is not none
  require search.from <= search.latest() < place.at < search.due, place.at <= after.at
  require place.may_cut(dump), session.is_in_order(place.settings)
  require before.part_end(dump, place.at) == place
  require after.part_end(dump, place.at + 1) == before.part_end(dump, place.at + 1)
  require place.state is :between or is_in_same_insert(place, after)

  spec moved = Search { ..search, marked: place }
  claim moved.is_sound(dump, after) and moved.end(dump, after) == search.end(dump, before)

  plain.ends_compose(before, dump, search.next_due(), place.at)
  if before.part_end(dump, search.next_due()) is some(first) and search.full_at is some(full_at) {
    plain.last_fit_is_ahead(first, place, dump, search.due, full_at)
  }
}

// The two readings are in the rows of inserts, with no place between them that counts.
proof fn mark_stays(search: Search, before: Reading, after: Reading, dump: [u8]) {
  require search.is_sound(dump, before), search.latest() <= after.at
  require after == Reading { ..before, at: after.at, statement_at: after.statement_at }
  require after.part_end(dump, search.next_due()) == before.part_end(dump, search.next_due())
  claim search.is_sound(dump, after) and search.end(dump, after) == search.end(dump, before)
}

// After a cut at the mark, the next part's search may as well begin at this reading.
proof fn search_goes_back(search: Search, reading: Reading, dump: [u8], sizes: Sizes, number: Int) {
  require search.is_sound(dump, reading), sizes.limit is not none, reading.is_place(dump)
  claim if search.marked is some(place) {
    place.may_cut(dump)
      and session.is_in_order(place.settings)
      and if place.resume_at() <= reading.at and place.at < reading.at {
        reading.chosen_end(dump, sizes, place.opening(dump, sizes, number).size, place.resume_at())
          == place.next_end(dump, sizes, number)
      }
  }

  if search.marked is some(place) { plain.resuming_passes_no_place(place, dump) }
}
