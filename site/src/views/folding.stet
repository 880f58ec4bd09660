// A sheet in three dimensions, whose flaps turn on their creases.
import ../art/motif { cell_size }
import ../art/outline
import ../rules/fold { Fold }
import ../rules/sheet { Sheet }

// A looping sheet folds and opens for as long as it's shown.
pub type Motion = closing | opening | looping

type Part = near | base | far

// The columns or the rows on one side of a crease, or between two.
data Stretch { key part: Part, start: Int, length: Int }

fn stretches(fold: Fold) -> List<Stretch> {
  [
    Stretch { part: :near, start: 0, length: fold.near },
    Stretch { part: :base, start: fold.near, length: fold.length - fold.near - fold.far },
    Stretch { part: :far, start: fold.length - fold.far, length: fold.far },
  ].filter(stretch => stretch.length > 0)
}

// The sheet is sliced into bands at the creases across it, and each band into leaves at the others.
// Every leaf is a window on one drawing of the whole sheet.
pub view Folding(sheet: Sheet, motion: Motion) {
  live path = outline.open_sheet(sheet)

  <div
    class="folding {motion.name}"
    style.aspect-ratio="{sheet.creases.width()} / {sheet.creases.height()}"
    aria-hidden="true"
  >
    for rows in stretches(sheet.creases.rows) {
      <div class="band {rows.part.name}" style.flex-grow={rows.length}>
        for columns in stretches(sheet.creases.columns) {
          <div class="leaf {columns.part.name}" style.flex-grow={columns.length}>
            <svg viewBox={window_on(columns, rows)} preserveAspectRatio="none">
              <path d={@path} fill-rule="evenodd"/>
            </svg>
          </div>
        }
      </div>
    }
  </div>
}

fn window_on(columns: Stretch, rows: Stretch) -> Text {
  [columns.start, rows.start, columns.length, rows.length]
    .map(cells => "{cells * cell_size}")
    .join(" ")
}
