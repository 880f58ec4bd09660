// Choosing a puzzle.
import icons { Icon }
import ../game
import ../rules/level { Level, PuzzleId }
import ../saved

fn choose(level: Level) {
  if game.id.level != level {
    game.open(PuzzleId { level, number: 1 }.first_not_in(saved.hung))
  }
}

pub view LevelPicker() {
  <div class="levels" role="group" aria-label="Size of banner">
    for level in Level.all {
      <button
        class="plain level"
        aria-label="{level.label}, {level.width} by {level.height}"
        aria-pressed={game.id.level == level}
        on.click={choose(level)}
      >
        {level.label}
        <small>"{level.width} × {level.height}"</small>
      </button>
    }
  </div>
}

pub view NumberPicker() {
  <div class="numbers">
    <StepButton places={-1} label="Previous puzzle"><Icon name={icons.chevron_left}/></StepButton>
    <h2>
      {game.id.title()}
      if saved.hung.has(game.id) {
        <span class="tick" role="img" aria-label="On your string"><Icon name={icons.check}/></span>
      }
    </h2>
    <StepButton places={1} label="Next puzzle"><Icon name={icons.chevron_right}/></StepButton>
  </div>
}

view StepButton(places: Int, label: Str, children: view()) {
  <button
    class="ghost icon"
    aria-label={label}
    disabled={game.id.plus(places) is none}
    on.click={if game.id.plus(places) is some(id) { game.open(id) }}
  >
    children()
  </button>
}
