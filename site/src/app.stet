import widgets/tooltips
import ./art/dye { Dye }
import ./game
import ./keys
import ./views/board { Board }
import ./views/toolbar { Toolbar }

view Page() {
  <div class="page dark" style.--tissue={Dye.of(game.id).color} on.keydown={keys.press(event)}>
    <main>
      <h1>"Cuts in the Folded Banner"</h1>
      <Board/>
      <Toolbar/>
    </main>
    <tooltips.Tooltips/>
  </div>
}
