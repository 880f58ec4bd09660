// The lemmas about counting that faults.stet relies on.
part of faults

// The cells that have a mark, among the first `end` of a line.
spec fn count_before(sheet: Sheet, line: Line, mark: Mark, end: Int) -> Int {
  require 0 <= end <= sheet.length_of(line)

  if end == 0 { return 0 }
  count_before(sheet, line, mark, end - 1) + Int(sheet.at(line.cell(end - 1)) == mark)
}

proof fn counts_agree(sheet: Sheet, line: Line, mark: Mark, end: Int) {
  require 0 <= end <= sheet.length_of(line)
  claim count_before(sheet, line, mark, end)
    == range_list(0, end).count(along => sheet.at(line.cell(along)) == mark)

  if end > 0 { counts_agree(sheet, line, mark, end - 1) }
}

pub proof fn stacked_lines_match(sheet: Sheet, one: Line, other: Line) {
  require sheet.creases.are_lines_stacked(one, other)
  claim sheet.count(one, :cut) == sheet.count(other, :cut)
}

// A flap and the paper under it have an even number of holes between them.
proof fn holes_pair_up(sheet: Sheet, line: Line, crease: Int, reach: Int) {
  spec fold = sheet.creases.of(line.axis.other())

  require (crease == fold.near and 0 <= reach <= fold.near)
    or (crease == fold.length - fold.far and 0 <= reach <= fold.far)

  claim count_before(sheet, line, :cut, crease + reach)
    == 2 * count_before(sheet, line, :cut, crease) - count_before(sheet, line, :cut, crease - reach)

  if reach > 0 { holes_pair_up(sheet, line, crease, reach - 1) }
}

// The holes in a line's single layer decide whether its count is odd.
proof fn single_layer_decides_parity(sheet: Sheet, line: Line) {
  spec fold = sheet.creases.of(line.axis.other())
  claim sheet.count(line, :cut) % 2
    == (
      count_before(sheet, line, :cut, fold.length - 2 * fold.far)
        - count_before(sheet, line, :cut, 2 * fold.near)
    ) % 2

  counts_agree(sheet, line, :cut, fold.length)
  holes_pair_up(sheet, line, fold.near, fold.near)
  holes_pair_up(sheet, line, fold.length - fold.far, fold.far)
}

// Along any stretch of a line, finishing a sheet can only add holes, and only in blank cells.
proof fn holes_fill_blanks(answer: Sheet, sheet: Sheet, line: Line, start: Int, end: Int) {
  require finishes(answer, sheet), 0 <= start <= end <= sheet.length_of(line)

  spec added = count_before(answer, line, :cut, end)
    - count_before(answer, line, :cut, start)
    - (count_before(sheet, line, :cut, end) - count_before(sheet, line, :cut, start))
  claim 0
    <= added
    <= count_before(sheet, line, :blank, end) - count_before(sheet, line, :blank, start)
  claim if every along in start..end { sheet.at(line.cell(along)) is not :blank } { added == 0 }

  if start < end {
    holes_fill_blanks(answer, sheet, line, start, end - 1)
    spec last = line.cell(end - 1)
    prove sheet.at(last) is :blank or answer.is_cut(last) == sheet.is_cut(last)
  }
}

proof fn finishing_stays_within_reach(answer: Sheet, sheet: Sheet, line: Line) {
  require finishes(answer, sheet)
  claim is_within_reach(sheet, line, answer.count(line, :cut))

  spec fold = sheet.creases.of(line.axis.other())
  counts_agree(answer, line, :cut, fold.length)
  counts_agree(sheet, line, :cut, fold.length)
  counts_agree(sheet, line, :blank, fold.length)
  holes_fill_blanks(answer, sheet, line, 0, fold.length)
  holes_fill_blanks(answer, sheet, line, 2 * fold.near, fold.length - 2 * fold.far)

  // If the single layer has no blanks, the two sheets agree there, and so have the same parity.
  single_layer_decides_parity(answer, line)
  single_layer_decides_parity(sheet, line)
}
