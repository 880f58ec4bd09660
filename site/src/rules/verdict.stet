// How the player is doing, judged only by what they can see.
import ./clues { Clues, explains }
import ./faults { Fault, first_fault, is_about, is_hopeless, is_shown_by }
import ./grid { Axis }
import ./pieces { holds_together, scraps }
import ./sheet { Sheet }

pub type Verdict = solved | faulty(Fault) | loose_paper | needs_crease(Axis) | under_way

pub fn verdict(sheet: Sheet, clues: Clues) -> Verdict {
  claim (result is :solved) == explains(sheet, clues)

  // Nobody is told that they've gone wrong while their marks can still lead to the answer.
  claim if result is :faulty(_) { is_hopeless(sheet, clues) }

  // Whatever else they're told is true too.
  claim if result is :faulty(fault) { is_shown_by(fault, sheet) and is_about(fault, clues) }
  claim if result is :loose_paper { not holds_together(sheet) }
  claim if result is :needs_crease(axis) {
    sheet.creases.of(axis).crease_count() < clues.crease_count(axis)
  }

  if clues.are_met_by(sheet) { return :solved }
  if first_fault(sheet, clues) is some(fault) { return :faulty(fault) }
  if not scraps(sheet).is_empty() { return :loose_paper }
  for axis in Axis.all {
    if sheet.creases.of(axis).crease_count() < clues.crease_count(axis) {
      return :needs_crease(axis)
    }
  }

  :under_way
}
