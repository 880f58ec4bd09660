// The four sizes of banner, named for the places where they might hang.
import json { Json }
import ./grid { Length }

// `most_decoys` limits the wrong ways to fold a sheet that can't be dismissed at a glance.
pub table Level | label: Str | width: Length | height: Length | column_creases: Int
    | row_creases: Int | most_decoys: Int {
  doorway | "Doorway" | 7  | 5 | 1 | 0 | 0
  patio   | "Patio"   | 9  | 7 | 1 | 1 | 0
  street  | "Street"  | 11 | 7 | 2 | 1 | 1
  plaza   | "Plaza"   | 13 | 9 | 2 | 2 | 3
}

pub Level is Json
