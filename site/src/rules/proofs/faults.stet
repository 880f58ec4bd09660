// The lemmas about counting that faults.stet relies on.
part of faults

// The cells that have a mark, among the first `end` of a line.
spec fn count_before(sheet: Sheet, line: Line, mark: Mark, end: Int) -> Int {
  require 0 <= end <= sheet.length_of(line)

  if end == 0 { return 0 }
  count_before(sheet, line, mark, end - 1) + Int(sheet.at(line.cell(end - 1)) == mark)
}

proof fn counts_agree(sheet: Sheet, line: Line, mark: Mark, end: Int) {
  require 0 <= end <= sheet.length_of(line)
  claim count_before(sheet, line, mark, end)
    == range_list(0, end).count(along => sheet.at(line.cell(along)) == mark)

  if end > 0 { counts_agree(sheet, line, mark, end - 1) }
}

pub proof fn stacked_lines_match(sheet: Sheet, one: Line, other: Line) {
  require sheet.creases.are_lines_stacked(one, other)
  claim sheet.count(one, :cut) == sheet.count(other, :cut)
}

// A flap and the paper under it have an even number of holes between them.
proof fn holes_pair_up(sheet: Sheet, line: Line, crease: Int, reach: Int) {
  spec fold = sheet.creases.of(line.axis.other())

  require (crease == fold.near and 0 <= reach <= fold.near)
    or (crease == fold.length - fold.far and 0 <= reach <= fold.far)

  claim count_before(sheet, line, :cut, crease + reach)
    == 2 * count_before(sheet, line, :cut, crease) - count_before(sheet, line, :cut, crease - reach)

  if reach > 0 { holes_pair_up(sheet, line, crease, reach - 1) }
}

// The holes in a line's single layer decide whether its count is odd.
proof fn single_layer_decides_parity(sheet: Sheet, line: Line) {
  spec fold = sheet.creases.of(line.axis.other())
  claim sheet.count(line, :cut) % 2
    == (
      count_before(sheet, line, :cut, fold.length - 2 * fold.far)
        - count_before(sheet, line, :cut, 2 * fold.near)
    ) % 2

  counts_agree(sheet, line, :cut, fold.length)
  holes_pair_up(sheet, line, fold.near, fold.near)
  holes_pair_up(sheet, line, fold.length - fold.far, fold.far)
}

// Along any stretch of a line, finishing a sheet can only add holes, and only in blank cells.
proof fn holes_fill_blanks(answer: Sheet, sheet: Sheet, line: Line, start: Int, end: Int) {
  require finishes(answer, sheet), 0 <= start <= end <= sheet.length_of(line)

  spec added = count_before(answer, line, :cut, end)
    - count_before(answer, line, :cut, start)
    - (count_before(sheet, line, :cut, end) - count_before(sheet, line, :cut, start))
  claim 0
    <= added
    <= count_before(sheet, line, :blank, end) - count_before(sheet, line, :blank, start)
  claim if every along in start..end { sheet.at(line.cell(along)) is not :blank } { added == 0 }

  if start < end {
    holes_fill_blanks(answer, sheet, line, start, end - 1)
    spec last = line.cell(end - 1)
    prove sheet.at(last) is :blank or answer.is_cut(last) == sheet.is_cut(last)
  }
}

proof fn finishing_stays_within_reach(answer: Sheet, sheet: Sheet, line: Line) {
  require finishes(answer, sheet)
  claim is_within_reach(sheet, line, answer.count(line, :cut))

  spec fold = sheet.creases.of(line.axis.other())
  counts_agree(answer, line, :cut, fold.length)
  counts_agree(sheet, line, :cut, fold.length)
  counts_agree(sheet, line, :blank, fold.length)
  holes_fill_blanks(answer, sheet, line, 0, fold.length)
  holes_fill_blanks(answer, sheet, line, 2 * fold.near, fold.length - 2 * fold.far)

  // If the single layer has no blanks, the two sheets agree there, and so have the same parity.
  single_layer_decides_parity(answer, line)
  single_layer_decides_parity(sheet, line)
}

pub proof fn right_marks_show_no_fault(answer: Sheet, sheet: Sheet, clues: Clues) {
  require finishes(answer, sheet), explains(answer, clues)
  claim shows_no_fault(sheet, clues)

  prove every one in clues.counts {
    every other in clues.counts {
      if sheet.creases.are_lines_stacked(one.line, other.line) { one.holes == other.holes }
    }
  }

  prove every count in clues.counts { is_within_reach(sheet, count.line, count.holes) } by {
    finishing_stays_within_reach(answer, sheet, count.line)
  }
}

// No further mark can hide a fault.
pub proof fn faults_stay(later: Sheet, sheet: Sheet, fault: Fault) {
  require adds_to(later, sheet), is_shown_by(fault, sheet)
  claim if fault.count() is some(count) { not is_within_reach(later, count.line, count.holes) }
  claim if fault is :torn { has_parted_cells(later) }

  if fault.count() is some(count) {
    prove finishes(later, sheet)
    finishing_stays_within_reach(later, sheet, count.line)
    room_only_shrinks(later, sheet, count.line, sheet.length_of(count.line))
    counts_agree(sheet, count.line, :cut, sheet.length_of(count.line))
    counts_agree(sheet, count.line, :blank, sheet.length_of(count.line))
    counts_agree(later, count.line, :cut, sheet.length_of(count.line))
    counts_agree(later, count.line, :blank, sheet.length_of(count.line))
    prove if has_only_pairs_left(sheet, count.line) { has_only_pairs_left(later, count.line) } by {
      prove every along in 0..sheet.length_of(count.line) {
        sheet.at(count.line.cell(along)) is :blank or later.at(count.line.cell(along)) is not :blank
      } by {
        marks_stay(later, sheet, count.line.cell(along))
      }
    }
  }

  prove every part: Grid<Bool> {
    if lifts_away(sheet, part) { lifts_away(later, part) }
  }
}

proof fn a_fault_still_shows(later: Sheet, sheet: Sheet, fault: Fault, clues: Clues) {
  require adds_to(later, sheet), is_shown_by(fault, sheet), is_about(fault, clues)
  claim not shows_no_fault(later, clues)

  faults_stay(later, sheet, fault)
}

proof fn marks_stay(later: Sheet, sheet: Sheet, cell: Cell) {
  require adds_to(later, sheet)
  claim sheet.at(cell) is :blank or later.at(cell) == sheet.at(cell)
}

proof fn room_only_shrinks(later: Sheet, sheet: Sheet, line: Line, end: Int) {
  require adds_to(later, sheet), 0 <= end <= sheet.length_of(line)
  claim count_before(later, line, :cut, end) + count_before(later, line, :blank, end)
    <= count_before(sheet, line, :cut, end) + count_before(sheet, line, :blank, end)

  if end > 0 {
    room_only_shrinks(later, sheet, line, end - 1)
    marks_stay(later, sheet, line.cell(end - 1))
  }
}

// Marking a blank cell moves it, and its twin if it has one, from the blanks to that mark.
proof fn marking_moves_a_stack(
  sheet: Sheet,
  line: Line,
  along: Place,
  mark: Mark,
  counted: Mark,
  end: Int,
) {
  require along < sheet.length_of(line), 0 <= end <= sheet.length_of(line)
  require sheet.at(line.cell(along)) is :blank

  spec other = twin(sheet.creases.of(line.axis.other()), along)
  spec moved = Int(along < end) + Int(other != along and other < end)
  claim count_before(sheet.marked(line.cell(along), mark), line, counted, end)
    == count_before(sheet, line, counted, end)
      + (if counted == mark { moved } else { 0 })
      - (if counted is :blank { moved } else { 0 })

  if end > 0 {
    marking_moves_a_stack(sheet, line, along, mark, counted, end - 1)
    prove sheet.creases.are_stacked(line.cell(along), line.cell(end - 1))
      == (end - 1 == along or end - 1 == other)
  }
}

proof fn count_after_marking(sheet: Sheet, line: Line, along: Place, mark: Mark, counted: Mark) {
  require along < sheet.length_of(line), sheet.at(line.cell(along)) is :blank

  spec moved = if sheet.creases.of(line.axis.other()).is_doubled(along) { 2 } else { 1 }
  claim sheet.marked(line.cell(along), mark).count(line, counted)
    == sheet.count(line, counted)
      + (if counted == mark { moved } else { 0 })
      - (if counted is :blank { moved } else { 0 })

  marking_moves_a_stack(sheet, line, along, mark, counted, sheet.length_of(line))
  counts_agree(sheet, line, counted, sheet.length_of(line))
  counts_agree(sheet.marked(line.cell(along), mark), line, counted, sheet.length_of(line))
}

// A count can't tell apart two blank cells of its line that are equally thick.
pub proof fn equally_thick_cells_are_alike(
  sheet: Sheet,
  count: Count,
  one: Place,
  other: Place,
  mark: Mark,
) {
  spec line = count.line

  require one < sheet.length_of(line), other < sheet.length_of(line), mark is not :blank
  require sheet.at(line.cell(one)) is :blank, sheet.at(line.cell(other)) is :blank
  require sheet.creases.layers(line.cell(one)) == sheet.creases.layers(line.cell(other))

  spec first = sheet.marked(line.cell(one), mark)
  spec second = sheet.marked(line.cell(other), mark)
  claim is_within_reach(first, line, count.holes) == is_within_reach(second, line, count.holes)

  spec fold = sheet.creases.of(line.axis.other())
  prove fold.is_doubled(one) == fold.is_doubled(other)
  count_after_marking(sheet, line, one, mark, :cut)
  count_after_marking(sheet, line, one, mark, :blank)
  count_after_marking(sheet, line, other, mark, :cut)
  count_after_marking(sheet, line, other, mark, :blank)
  pairs_after_marking(sheet, line, one, mark)
  pairs_after_marking(sheet, line, other, mark)
  prove has_only_pairs_left(first, line) == has_only_pairs_left(second, line)
}

proof fn pairs_after_marking(sheet: Sheet, line: Line, marked: Place, mark: Mark) {
  require marked < sheet.length_of(line), mark is not :blank

  spec fold = sheet.creases.of(line.axis.other())
  claim has_only_pairs_left(sheet.marked(line.cell(marked), mark), line)
    == every along in 0..fold.length {
      along == marked or fold.is_doubled(along) or sheet.at(line.cell(along)) is not :blank
    }
}
