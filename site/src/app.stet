import ./art/dye { Dye }
import ./game
import ./views/board { Board }

view Page() {
  <div class="page dark" style.--tissue={Dye.of(game.id).color}>
    <main>
      <h1>"Cuts in the Folded Banner"</h1>
      <Board/>
    </main>
  </div>
}
