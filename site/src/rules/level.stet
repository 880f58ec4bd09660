// The four sizes of banner, named for the places where they might hang.
import json { Json }
import ./clues { Clues }
import ./grid { Length }

// `most_decoys` limits the wrong ways to fold a sheet that can't be dismissed at a glance.
// `least_pairs` is how many pairs of counts are left to show the mirroring that the creases make.
pub table Level | label: Str | width: Length | height: Length | column_creases: Int
    | row_creases: Int | most_decoys: Int | least_pairs: Int {
  doorway | "Doorway" | 7  | 5 | 1 | 0 | 0 | 2
  patio   | "Patio"   | 9  | 7 | 1 | 1 | 0 | 2
  street  | "Street"  | 11 | 7 | 2 | 1 | 1 | 1
  plaza   | "Plaza"   | 13 | 9 | 2 | 2 | 3 | 0
}

pub Level is Json

// Whether the clues are for a sheet of this size, with this many creases.
pub fn Level.suits(self, clues: Clues) -> Bool {
  (clues.width, clues.height) == (@width, @height)
    and (clues.column_creases, clues.row_creases) == (@column_creases, @row_creases)
}

pub const last_number = 9999

pub type Number = Int where 1 <= it <= last_number

// Each level has a numbered series of puzzles, which is the same for everyone.
pub data PuzzleId is Json { level: Level, number: Number }

pub fn PuzzleId.title(self) -> Text { "{@level.label} No. {@number}" }

// The name in a link or of a file, such as "patio-12".
pub fn PuzzleId.slug(self) -> Text { "{@level.name}-{@number}" }

pub fn PuzzleId.from_slug(slug: Str) -> PuzzleId? {
  (name, some(digits)) = slug.cut('-') else return none
  PuzzleId { level: try Level.from_name(name), number: try Number.of(try digits.to_int()) }
}

// The puzzle that's so many places later in the series, if there is one.
pub fn PuzzleId.plus(self, places: Int) -> PuzzleId? {
  PuzzleId { ..self, number: try Number.of(@number + places) }
}

// The first puzzle from this one on that isn't finished yet. No. 1 comes after the last.
pub fn PuzzleId.first_not_in(self, finished: [PuzzleId]) -> PuzzleId {
  claim result.level == @level

  // Nobody is led to a finished puzzle while its level has another to do.
  claim if finished.has(result) {
    every number: Number { finished.has(PuzzleId { ..self, number }) }
  }

  // No puzzle that's still to do is passed over.
  claim every number: Number {
    if (number - @number).floor_mod(last_number)
        < (result.number - @number).floor_mod(last_number) {
      finished.has(PuzzleId { ..self, number })
    }
  }

  for number in @number..=last_number {
    if not finished.has(PuzzleId { ..self, number }) { return PuzzleId { ..self, number } }
  }

  for number in 1..@number {
    if not finished.has(PuzzleId { ..self, number }) { return PuzzleId { ..self, number } }
  }

  self
}

test "a slug reads back" (id: PuzzleId) { expect PuzzleId.from_slug(id.slug()) == id }

expect PuzzleId.from_slug(each("", "patio", "patio-0", "patio-10000", "attic-1", "patio-1x"))
  is none
