import site
import widgets/toasts
import widgets/tooltips
import ./art/dye { Dye }
import ./double_press  // For its task.
import ./game
import ./keys
import ./mid_press  // For its tasks.
import ./views/aside { Aside }
import ./views/board { Board }
import ./views/garland { Garland }
import ./views/picker { LevelPicker, NumberPicker }
import ./views/showcase { Showcase }
import ./views/status { CreaseCounts, Status }
import ./views/toolbar { Toolbar }
import ./views/trial { TrialDialog }
import ./views/warning { WarningOver }

// The setter solves hundreds of drafts for each puzzle, which is much quicker in Wasm.
const config = site.Config { base: "./", wasm: ["site/src/rules/setter"] }

view Page() {
  <div class="page dark" style.--tissue={Dye.of(game.id).color} on.keydown={keys.press(event)}>
    <Garland/>
    <main>
      <header>
        <h1>"Cuts in the " <em>"Folded Banner"</em></h1>
        <WarningOver>
          <p>"This sheet was folded, snipped and opened again. Find the creases and the cuts."</p>
        </WarningOver>
        <LevelPicker/>
      </header>
      <section class="table" aria-label="The puzzle">
        <div class="caption"><NumberPicker/><CreaseCounts/></div>
        <Board key={game.id}/>
        <Status/>
        <Toolbar/>
      </section>
      <Aside/>
    </main>
    <Showcase/>
    <TrialDialog/>
    <toasts.ToastList/>
    <tooltips.Tooltips/>
  </div>
}
