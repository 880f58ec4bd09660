// How the page names things. People count rows and columns from 1.
import ../rules/faults { Fault }
import ../rules/fold { Crease, Creases }
import ../rules/grid { Axis, Cell, Line }
import ../rules/hint { Hint }
import ../rules/reasons { Reason }
import ../rules/sheet { Mark, Sheet }
import ../rules/solver { Deduction }
import ../rules/tally { Standing, Tally }
import ../rules/verdict { Verdict }

table noun(axis: Axis) -> Str {
  :columns => "column"
  :rows    => "row"
}

pub fn line(line: Line) -> Text { "{noun(line.axis)} {line.place + 1}" }

pub fn cell(cell: Cell) -> Text { "Row {cell.row + 1}, column {cell.column + 1}" }

pub fn crease(crease: Crease) -> Text {
  "between {crease.axis.name} {crease.after} and {crease.after + 1}"
}

pub fn folding(creases: Creases) -> Text {
  sides = Axis.all.filter_map(axis => match creases.of(axis).creases() {
    [only] => "{noun(axis)} {only}"
    [near, far] => "{axis.name} {near} and {far}"
    else => none
  })

  "creases after {sides.join(", and after ")}"
}

pub fn holes(count: Int) -> Text { count.with_noun("hole", "holes") }

pub table mark(mark: Mark) -> Str {
  :blank => "whole"
  :kept  => "kept whole"
  :cut   => "cut"
}

table standing_note(standing: Standing) -> Str {
  :open   => ""
  :met    => ", done"
  :broken => ", can't be met"
}

pub fn tally(counted: Line, shown: Tally) -> Text {
  match shown {
    :hidden => "{line(counted)}: not counted"
    :echo(count) => "{line(counted)}: {holes(count)}, if your crease is right"
    :given(count, standing) => "{line(counted)}: {holes(count)}{standing_note(standing)}"
  }
}

fn fault(fault: Fault) -> Text {
  match fault {
    :unequal(one, other) =>
      "That fold lays {line(one.line)} on {line(other.line)}, but their counts differ."
    :too_many(count) => "There are too many holes in {line(count.line)}."
    :too_few(count) => "There's no room left in {line(count.line)} for its {holes(count.holes)}."
    :odd(count) => "The rest of {line(count.line)} can only be cut in pairs, "
      + "which can't bring it to {count.holes}."
    :torn => "The holes have parted cells that you're keeping, but the paper must be one piece."
  }
}

// On a spare sheet, the paper that a tear has cut off is striped.
pub fn trial_fault(found: Fault) -> Text {
  if found is not :torn { return fault(found) }
  "The holes have parted kept cells, and the striped paper has come loose."
}

pub fn verdict(verdict: Verdict) -> Text {
  match verdict {
    :solved => "Every count is met, and the paper holds. It's finished!"
    :faulty(found) => fault(found)
    :loose_paper => "The striped paper has come loose. Join it up again, or cut it away."
    :needs_crease(:columns) =>
      "Counts mirror each other across a crease. Press an arrow under the sheet to fold it there."
    :needs_crease(:rows) =>
      "Counts mirror each other across a crease. Press an arrow beside the sheet to fold it there."
    :under_way =>
      "Snip until each row and column has its count. The scissors go through every layer."
  }
}

pub fn handiwork(sheet: Sheet) -> Text {
  creases = sheet.creases.list().size.with_noun("crease", "creases")
  snips = sheet.creases.packet().count(each => sheet.is_cut(each)).with_noun("snip", "snips")
  "{creases} and {snips} made {holes(sheet.holes().size)}."
}

fn reason(deduction: Deduction) -> Text {
  match (deduction.otherwise, deduction.mark) {
    (:too_many(count), _) => "a snip there would give {line(count.line)} too many holes"
    (:too_few(count), _) => "{line(count.line)} can't reach {holes(count.holes)} any other way"
    (:odd(count), :cut) =>
      "the rest of {line(count.line)} is cut in pairs, which can't bring it to {count.holes}"
    (:odd(count), _) =>
      "a snip there would leave {line(count.line)} an odd number short, with only pairs to cut"
    (_, :cut) => "holes have walled it off from the paper that you're keeping"
    (_, _) => "a snip there would part the paper that you're keeping"
  }
}

fn ringed(deductions: [Deduction]) -> Text {
  if deductions is [only] {
    "the ringed cell ({cell(only.cell).lower_ascii()})"
  } else {
    "the ringed cells"
  }
}

// A step about cells, in a hint or in a trial.
pub fn step(deductions: [Deduction]) -> Text {
  verb = if deductions[0].mark is :cut { "Cut" } else { "Keep" }
  "{verb} {ringed(deductions)}, since {reason(deductions[0])}."
}

fn objection(why: Reason) -> Text {
  match why {
    :clash(one, other) => {
      lines = "{one.line.axis.name} {one.line.place + 1} and {other.line.place + 1}"
      "It would lay together {lines}, whose counts are {one.holes} and {other.holes}."
    }
    :no_partner([]) => "A second crease is needed, and no flap would fit opposite."
    :no_partner([only]) => no_partner("the one arrow", "{noun(only.axis)} {only.after}")

    // The arrows that fit opposite a flap are always side by side.
    :no_partner([first, .., last]) =>
      no_partner("each arrow", "{first.axis.name} {first.after}–{last.after}")
    :trial => "Only cutting shows why."
  }
}

fn no_partner(arrows: Str, after: Str) -> Text {
  "It has no partner: {arrows} that fits opposite (after {after}) clashes or is crossed out."
}

pub fn hint(hint: Hint) -> Text {
  match hint {
    :uncross(right) => "The arrow {crease(right)} is crossed out wrongly, so take that cross away."
    :cross_out(wrong, why) => "There's no crease {crease(wrong)}. {objection(why)}"
    :fold(right) => "There's a crease {crease(right)}. "
      + "The arrows that aren't crossed out allow no folding without it."
    :rub_out(wrong) =>
      "The ringed cell ({cell(wrong).lower_ascii()}) is marked wrongly, so take that back."
    :deduce(deductions) => step(deductions)
  }
}
