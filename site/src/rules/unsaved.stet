// The work that one tab holds until the browser has saved it.
import ./attempt { Attempt }
import ./banner { Banner, hang }
import ./clues { Clues }
import ./level { PuzzleId }
import ./progress { Progress, is_done, is_hung }

// `base` is the sheet that was saved when this tab last looked. `finished` is one that this tab
// finished on its way from there to `work`.
data Draft { clues: Clues, base: Attempt, work: Attempt, finished: Attempt? = none }

// Two finished sheets can only differ in their notes, and the order of their snips.
fn Draft.is_saved(self) -> Bool {
  @work == @base or (is_done(@work, @clues) and is_done(@base, @clues))
}

pub type Unsaved { drafts: Map<PuzzleId, Draft>, pub readonly banners: List<Banner> }

pub fn Unsaved.new() -> Unsaved { Unsaved { drafts: Map(), banners: [] } }

pub fn Unsaved.is_empty(self) -> Bool { @drafts.is_empty() and @banners.is_empty() }

pub fn Unsaved.attempt_at(self, id: PuzzleId) -> Attempt? { @drafts.get(id)?.work }

pub fn Unsaved.keep(edit self, id: PuzzleId, clues: Clues, base: Attempt, work: Attempt) {
  finished = copy @drafts.get(id)?.finished
  @drafts[id] = Draft { clues, base, work, finished }
}

pub fn Unsaved.keep_banner(edit self, banner: Banner) {
  hang(edit @banners, banner)
  if edit @drafts.get(banner.id) is some(draft) { draft.finished = banner.work }
}

pub fn Unsaved.put_in(self, edit progress: Progress, string: [Banner]) {
  claim every id: PuzzleId {
    @drafts.has(id) or progress.unfinished.get(id) == (old progress).unfinished.get(id)
  }

  for id, draft in @drafts {
    // Until its banner is saved, a finished sheet matters more than what has been cut since.
    sheet = if is_hung(string, id, draft.clues) {
      draft.work
    } else {
      draft.finished else draft.work
    }

    progress.keep(string, id, draft.clues, sheet)
  }
}

// Where another tab has saved a sheet since this one looked, that sheet wins.
pub fn Unsaved.give_way(edit self, progress: Progress, string: [Banner]) {
  // A sheet may lose, but a banner never does.
  claim every banner in old @banners {
    @banners.has(banner) or is_hung(string, banner.id, banner.clues)
  }

  for id, edit draft in @drafts {
    theirs = progress.attempt_at(string, id, draft.clues)
    if theirs != draft.base { draft = Draft { ..draft, work: theirs, finished: none } }
  }

  @forget_saved(progress, string)
}

pub fn Unsaved.forget_saved(edit self, progress: Progress, string: [Banner]) {
  claim every banner in old @banners {
    @banners.has(banner) or is_hung(string, banner.id, banner.clues)
  }

  @banners.retain(banner => not is_hung(string, banner.id, banner.clues))
  for id, edit draft in @drafts { draft.base = progress.attempt_at(string, id, draft.clues) }

  // Hanging a banner changes what its puzzle opens on, so even a saved sheet is held until then.
  waiting = @banners.map(banner => banner.id)
  @drafts.retain((id, draft) => not draft.is_saved() or waiting.has(id))
}
