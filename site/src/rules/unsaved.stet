// The work that one tab holds until the browser has saved it, and when that gives way to another's.
import ./attempt { Attempt }
import ./banner { Banner, hang }
import ./clues { Clues }
import ./level { PuzzleId }
import ./progress { Progress, is_hung, is_solved }

// `base` is the sheet that was saved when this tab last looked. `unhung` is one that was solved on
// the way from there to `work`, and is saved in its place until there's room for its banner.
data Draft { clues: Clues, base: Attempt, work: Attempt, unhung: Attempt? = none }

// Two solved sheets can only differ in their notes, and the order of their snips.
fn Draft.is_saved(self) -> Bool {
  @work == @base or (is_solved(@work, @clues) and is_solved(@base, @clues))
}

// The puzzle that's open, with the sheet that the player's next move will be made on.
data Open { id: PuzzleId, clues: Clues, sheet: Attempt }

pub type Unsaved {
  drafts: Map<PuzzleId, Draft>,
  pub readonly banners: List<Banner>,
  open: Open? = none,
}

pub fn Unsaved.new() -> Unsaved { Unsaved { drafts: Map(), banners: [] } }

pub fn Unsaved.is_empty(self) -> Bool { @drafts.is_empty() and @banners.is_empty() }

pub fn Unsaved.attempt_at(self, id: PuzzleId) -> Attempt? { @drafts.get(id)?.work }

pub fn Unsaved.look_at(edit self, id: PuzzleId, clues: Clues, sheet: Attempt) {
  @open = Open { id, clues, sheet }
}

pub fn Unsaved.keep(edit self, id: PuzzleId, clues: Clues, base: Attempt, work: Attempt) {
  unhung = copy @drafts.get(id)?.unhung
  @drafts[id] = Draft { clues, base, work, unhung }
}

pub fn Unsaved.keep_banner(edit self, banner: Banner) {
  hang(edit @banners, banner)
  if edit @drafts.get(banner.id) is some(draft) { draft.unhung = banner.work }
}

pub fn Unsaved.put_in(self, edit progress: Progress, string: [Banner]) {
  claim every id: PuzzleId {
    @drafts.has(id) or progress.sheets.get(id) == (old progress).sheets.get(id)
  }

  for id, draft in @drafts {
    sheet = if is_hung(string, id, draft.clues) { draft.work } else { draft.unhung else draft.work }
    progress.keep(string, id, draft.clues, sheet)
  }
}

// Where another tab has saved a sheet since this one looked, that sheet wins, both over what
// this tab holds and over what it shows. Returns the sheet to show, if that has changed.
pub fn Unsaved.give_way(edit self, progress: Progress, string: [Banner]) -> Attempt? {
  // A sheet may lose, but a banner never does.
  claim every banner in old @banners {
    @banners.has(banner) or is_hung(string, banner.id, banner.clues)
  }

  for id, edit draft in @drafts {
    theirs = progress.attempt_at(string, id, draft.clues)
    if theirs != draft.base { draft = Draft { ..draft, work: theirs, unhung: none } }
  }

  @forget_saved(progress, string)
  open = try @open
  sheet = @attempt_at(open.id) else progress.attempt_at(string, open.id, open.clues)
  if sheet == open.sheet { none } else { sheet }
}

pub fn Unsaved.forget_saved(edit self, progress: Progress, string: [Banner]) {
  claim every banner in old @banners {
    @banners.has(banner) or is_hung(string, banner.id, banner.clues)
  }

  @banners.retain(banner => not is_hung(string, banner.id, banner.clues))
  for id, edit draft in @drafts { draft.base = progress.attempt_at(string, id, draft.clues) }

  // Hanging a banner changes what its puzzle opens on, so even a saved sheet is held until then.
  waiting = @banners.map(banner => banner.id)
  @drafts.retain((id, draft) => not draft.is_saved() or waiting.has(id))
}
