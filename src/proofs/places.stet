// How the places at which a part may end follow one another.
part of plain

// Whether `part_end` could stop here.
pub spec fn Reading.is_place(self, dump: [u8]) -> Bool {
  @may_cut(dump) or (@at == dump.size and @state is :between and not @is_in_transaction)
}

pub proof fn ends_compose(reading: Reading, dump: [u8], earlier: Int, later: Int) {
  require earlier <= later
  decreases max(dump.size - reading.at, 0)
  claim if reading.part_end(dump, earlier) is some(place) {
    place.is_place(dump) and place.part_end(dump, later) == reading.part_end(dump, later)
  } else {
    reading.part_end(dump, later) is none
  }

  if 0 <= reading.at < dump.size and reading.next(dump) is some(next) {
    ends_compose(next, dump, earlier, later)
  }
}

// What comes after a cut is what came after the place.
pub proof fn resuming_passes_no_place(place: Reading, dump: [u8]) {
  require place.may_cut(dump)
  claim place.resumed(dump).part_end(dump, place.resume_at() + 1)
    == place.part_end(dump, place.at + 1)

  if place.state is :after_row {
    resumed = place.resumed(dump)
    prove place.next(dump) == resumed
    ends_compose(resumed, dump, place.at + 1, place.at + 2)
  }
}

pub proof fn last_fit_is_ahead(place: Reading, later: Reading, dump: [u8], due: Int, full_at: Int) {
  require place.is_place(dump), place.part_end(dump, later.at) == later
  require later.at < due, later.last_fit(dump, due, full_at) is not none
  decreases max(dump.size - place.at, 0)
  claim place.last_fit(dump, due, full_at) == later.last_fit(dump, due, full_at)

  if place.at < later.at {
    ends_compose(place, dump, place.at + 1, later.at)
    if place.part_end(dump, place.at + 1) is some(next) {
      last_fit_is_ahead(next, later, dump, due, full_at)
    }
  }
}

proof fn last_fit_is_last(place: Reading, dump: [u8], due: Int, full_at: Int, sooner: Int) {
  require place.is_place(dump), sooner <= due
  decreases max(dump.size - place.at, 0)
  claim if place.part_end(dump, sooner) is some(other) and other.fits(dump, full_at) {
    place.last_fit(dump, due, full_at) is some(end) and end.at >= other.at
  }

  if place.at < min(sooner, dump.size) {
    ends_compose(place, dump, place.at + 1, sooner)
    if place.part_end(dump, place.at + 1) is some(next) {
      last_fit_is_last(next, dump, due, full_at, sooner)
    }
  }
}

proof fn last_fit_is_reached(place: Reading, dump: [u8], due: Int, full_at: Int) {
  require place.is_place(dump)
  decreases max(dump.size - place.at, 0)
  claim if place.last_fit(dump, due, full_at) is some(end) {
    place.part_end(dump, min(end.at, due)) == end
  }

  if place.at < min(due, dump.size) and place.part_end(dump, place.at + 1) is some(next) {
    ends_compose(place, dump, place.at + 1, place.at + 1)
    last_fit_is_reached(next, dump, due, full_at)
  }
}
