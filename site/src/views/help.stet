// How to play.
import widgets/dialog
import widgets/shortcuts
import ../keys
import ../rules/attempt { Attempt }
import ../rules/fold { Creases, Fold }
import ../rules/grid { Cell }
import ./folding { Folding }

// Three snips, through four layers, two and one.
const example = Attempt {
  creases: Creases { columns: Fold { length: 7, near: 3 }, rows: Fold { length: 5, far: 2 } },
  cuts: [Cell { column: 1, row: 1 }, Cell { column: 2, row: 0 }, Cell { column: 6, row: 0 }],
}

pub view Help(on.close) {
  <dialog.Dialog class="help" aria-label="How to play" on.close={on.close()}>
    <h2 tabindex="-1" autofocus>"How to play"</h2>
    <div class="story">
      <div class="example"><Folding sheet={example.sheet()} motion={:looping}/></div>
      <p>
        "Papel picado is tissue paper cut into lace. Someone folded in this sheet's edges, snipped it "
        "and opened it again, so each snip made one, two or four holes. You're told how many creases "
        "there are, and how many holes are in some of the rows and columns."
      </p>
    </div>
    <h3>"Find the creases"</h3>
    <p>
      "Lines that lay on top of one another have the same count, so look for a mirror, as in "
      <b>"3 2 ┊ 2 3"</b>
      ". Press an arrow with Cut to fold there. Opposite flaps never overlap."
    </p>
    <h3>"Cross out the rest"</h3>
    <p>
      "To cross out an arrow, right-click it or press it with Keep, and do so again to take the cross "
      "away. A crease is wrong if it has a clash, which is two different counts laid on one another. "
      "Where two creases are needed, it's also wrong if it has no partner left to fit opposite."
    </p>
    <h3>"Make the cuts"</h3>
    <p>
      "Click or drag to cut. To dot a cell that must stay whole, right-click it or choose Keep. "
      "Where a line is folded back on itself its holes come in pairs, so an odd count needs a hole "
      "where it isn't."
    </p>
    <h3>"Keep it in one piece"</h3>
    <p>
      "The whole cells must all join up by their sides. Every puzzle has one answer, which you can "
      "reason out."
    </p>
    <h3>"Watch a trial"</h3>
    <p>
      "On the larger sheets, a crease may look right until you start cutting. Hint then offers "
      <b>"Show me"</b>
      ", which tries each folding with that crease on a spare sheet, one forced step at a time, as "
      "far as its first fault. Your own sheet stays as it is."
    </p>
    <h3>"On a touch screen"</h3>
    <p>
      "Hold a finger down for half a second, in place of a right-click. On a cell that uses the other "
      "tool, and you can drag on. On an arrow it makes or takes away a cross."
    </p>
    <details>
      <summary>"Keys"</summary>
      <p>
        "The arrow keys move round the sheet, and Tab goes on to its arrows. Space uses your tool on either."
      </p>
      <shortcuts.Sheet commands={keys.commands}/>
    </details>
    <footer><button class="primary" on.click={on.close()}>"Got it"</button></footer>
  </dialog.Dialog>
}
