// What the browser keeps from one visit to the next.
import json { Json, RawJson }
import storage
import ./game
import ./rules/attempt { Attempt }
import ./rules/banner { Banner, hang }
import ./rules/clues { Clues }
import ./rules/level { PuzzleId }
import ./rules/saved_string { SavedString, decode }

data Progress is Json {
  last_played: PuzzleId = PuzzleId { level: :doorway, number: 1 },
  unfinished: Map<PuzzleId, Attempt> = Map(),
}

data RawProgress is Json { last_played: RawJson?, unfinished: List<RawJson> = [] }

// Each part is read by itself, so that one bad part doesn't lose the work on every puzzle.
fn read_progress(text: Str) -> Progress? {
  if decode<Progress>(text) is some(whole) { return whole }
  raw = try json.try_decode<RawProgress>(text)
  var found = Progress {}
  if json.try_decode<PuzzleId>(raw.last_played?.text() else "") is some(id) {
    found.last_played = id
  }

  for entry in raw.unfinished {
    (id, attempt) = json.try_decode<(PuzzleId, Attempt)>(entry.text()) else continue
    found.unfinished[id] = attempt
  }

  found
}

live progress = storage.slot(
  "progress",
  Progress {},
  from_text: read_progress,
  on.outside_change: game.catch_up(),
)

// The string has a slot of its own, since it only grows, and needn't be written at each snip.
live string = storage.slot(
  "banners",
  SavedString {},
  from_text: SavedString.from_text,
  to_text: SavedString.to_text,
  on.outside_change: game.catch_up(),
)

// A banner that was saved without its clues can only be checked by setting its puzzle. Saving the
// string again spares each later visit that wait.
task save_missing_clues {
  text = Storage.get(:local, "banners") else return
  @string.read_again()
  found = @string.found else return
  if found.to_text() != text {
    _ = Storage.set_if_unchanged(:local, "banners", text, found.to_text())
  }
}

pub fn read_again() {
  @string.read_again()
  @progress.read_again()
}

// A tab that's frozen, or in the back/forward cache, doesn't hear what the others save.
task read_on_return {
  loop {
    await Window.wait_for(["visibilitychange", "pageshow"])
    read_again()
  }
}

pub live last_played = @progress.value.last_played

pub live banners = @string.value.banners

pub fn is_finished(id: PuzzleId) -> Bool { @banners.any(banner => banner.id == id) }

pub fn next_unfinished(from: PuzzleId) -> PuzzleId {
  from.first_not_in(@banners.map(banner => banner.id))
}

// A slot's next save includes whatever it failed to save, but the string's may never come.
fn retry_string() {
  if @string.has_failed {
    @string.change(_ => {})
  }
}

pub fn set_last_played(id: PuzzleId) {
  retry_string()
  @progress.change(it => it.last_played = id)
}

fn unfinished(id: PuzzleId, clues: Clues) -> Attempt? {
  found = try @progress.value.unfinished.get(id)
  if found.fits(clues) { found } else { none }
}

pub fn attempt_at(id: PuzzleId, clues: Clues) -> Attempt {
  if unfinished(id, clues) is some(found) { return found }
  for banner in @banners {
    if banner.id == id and banner.clues == clues and banner.work.fits(clues) { return banner.work }
  }

  Attempt(clues)
}

pub fn keep_attempt(id: PuzzleId, attempt: Attempt) {
  retry_string()

  // A blank sheet needn't be saved, unless the puzzle would otherwise open on its banner.
  is_needless = attempt.is_untouched() and not is_finished(id)
  @progress.change(it => {
    it.last_played = id
    if is_needless { _ = it.unfinished.swap_remove(id) } else { it.unfinished[id] = attempt }
  })
}

pub fn keep_banner(banner: Banner) {
  @string.change(it => hang(edit it.banners, banner))
  if not @string.has_failed {
    @progress.change(it => _ = it.unfinished.swap_remove(banner.id))
  }
}
