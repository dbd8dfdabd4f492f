// Why the plain splitter's labels are true.
part of plain

// Whether this opening has the label for a share that begins at `from`.
spec fn has_right_label(opening: [u8], dump: [u8], number: Int, from: Int) -> Bool {
  label = label_text(number, 1 + newlines(opening), line_at(dump, from))
  appears_at(opening, label, if number == 1 { from } else { 0 })
}

proof fn label_is_one_line(number: Int, here: Int, there: Int) {
  claim newlines(label_text(number, here, there)) == 1
}

proof fn first_label_is_right(dump: [u8], sizes: Sizes) {
  require sizes.has_labels
  claim has_right_label(first_opening(dump, sizes), dump, 1, text_start(dump))

  label_is_one_line(1, 2, 1)
  prove line_at(dump, text_start(dump)) == 1
}

proof fn next_label_is_right(end: Reading, dump: [u8], sizes: Sizes, number: Int) {
  require sizes.has_labels, end.may_cut(dump), number > 1
  claim has_right_label(end.opening(dump, sizes, number), dump, number, end.resume_at())

  label_is_one_line(number, 2 + newlines(end.repeated()), line_at(dump, end.at))

  // The comma that's left out ends no line, so the share begins on the comma's.
  prove line_at(dump, end.resume_at()) == line_at(dump, end.at)
}

proof fn right_label_is_true(part: Part, dump: [u8], number: Int) {
  require has_right_label(part.opening, dump, number, part.from)
  require appears_at(dump, part.share, part.from)
  claim part.has_true_label(dump, number)

  (text, start) = (part.text(), part.opening.size)
  prove every k in 0..=part.share.size {
    line_at(dump, part.from + k) - line_at(dump, part.from)
      == line_at(text, start + k) - line_at(text, start)
  } by {
    lines.lines_add_up(dump, part.from, part.from + k)
    lines.lines_add_up(text, start, start + k)
  }
}

proof fn later_labels_are_true(
  part_end: Reading?,
  dump: [u8],
  sizes: Sizes,
  number: Int,
  opening: [u8],
  from: Int,
) {
  require sizes.has_labels, number >= 1, could_end(part_end, dump, from)
  require has_right_label(opening, dump, number, from)
  decreases bytes_left(part_end, dump)

  spec found = parts_from(part_end, dump, sizes, number, opening, from)
  claim if found is some(all) {
    every i, part in all { part.has_true_label(dump, number + i) }
  }

  if found is some(all) { right_label_is_true(all[0], dump, number) }
  if part_end is some(end) and end.at < dump.size {
    (next_end, next_opening) =
      (end.next_end(dump, sizes, number + 1), end.opening(dump, sizes, number + 1))
    next_label_is_right(end, dump, sizes, number + 1)
    later_labels_are_true(next_end, dump, sizes, number + 1, next_opening, end.resume_at())
  }
}
