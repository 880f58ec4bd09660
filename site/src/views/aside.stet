// What's beside the board: the sheet as the player has folded it, and the rules in brief.
import icons { Icon }
import ../art/motif { Motif }
import ../game
import ./folding { Folding }
import ./help { Help }

pub view Aside() {
  var shows_help = false

  <aside>
    <figure>
      <div class="packet">
        <Folding sheet={game.sheet} motion={:closing} key={game.sheet.creases}/>
      </div>
      <figcaption>
        if game.sheet.creases.list().is_empty() {
          "Your sheet, still flat"
        } else {
          "Your sheet, folded"
        }
      </figcaption>
    </figure>
    <ul class="legend" aria-label="The shapes of the holes">
      <Shape motif={:diamond} label="1 layer"/>
      <Shape motif={:heart} label="2 layers"/>
      <Shape motif={:flower} label="4 layers"/>
    </ul>
    <ul class="rules">
      <li>"A number counts the holes in its row or column."</li>
      <li>"Cells that fold onto each other are cut together."</li>
      <li>"The paper stays in one piece, joined side to side."</li>
    </ul>
    <button on.click={@shows_help = true}><Icon name={icons.book_open}/>"How to play"</button>
    if @shows_help { <Help on.close={@shows_help = false}/> }
  </aside>
}

view Shape(motif: Motif, label: Str) {
  <li>
    <svg viewBox="-10 -10 20 20" aria-hidden="true"><path d={motif.outline}/></svg>
    {label}
  </li>
}
