// The words round the board that say how things stand.
import icons { Icon }
import ../game
import ../hints
import ../rules/grid { Axis }
import ../trials
import ./words

table direction(axis: Axis) -> Str {
  :columns => "down"
  :rows    => "across"
}

pub view CreaseCounts() {
  <ul class="crease-counts">
    for axis in Axis.all {
      wanted = game.clues.crease_count(axis)
      made = game.sheet.creases.of(axis).crease_count()
      if wanted == 0 { continue }
      <li class="of-{axis.name}" class.done={made == wanted}>
        "{made} of {wanted.with_noun("crease", "creases")} {direction(axis)}"
      </li>
    }
  </ul>
}

pub view Status() {
  <div class="saying">
    <p
      class="message"
      class.wrong={game.standing is :faulty(_) | :loose_paper}
      class.solved={game.standing is :solved}
      class.hinting={hints.shown is not none}
      role="status"
    >
      if hints.shown is some(hint) {
        {words.hint(hint)}
      } else if game.standing is :needs_crease(_) and game.tool is :pencil {
        "Keep crosses out an arrow that you've ruled out. To fold at one, choose Cut."
      } else {
        {words.verdict(game.standing)}
      }
    </p>
    if trials.on_offer is not none {
      <button on.click={trials.open()}><Icon name={icons.eye}/>"Show me"</button>
    }
  </div>
}
