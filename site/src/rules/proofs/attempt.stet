// This is only here for its claim, and the page never calls it.
part of attempt

// However the sheet is folded now, the player can fold it in any way that the clues allow, by
// pressing the arrow of each crease that's missing.
pub fn any_folding_can_be_reached(start: Attempt, wanted: Creases, clues: Clues) -> Attempt {
  require start.fits(clues), clues.allow(wanted)
  claim result.creases == wanted

  var attempt = copy start
  arrows = wanted.list()
  for done, crease in arrows {
    invariant every made in arrows[..done] { attempt.creases.has_crease(made) }

    if not attempt.creases.list().has(crease) { attempt.toggle_crease(crease, clues) }
  }

  proof creases_settle_the_folding(attempt.creases, wanted)
  attempt
}
