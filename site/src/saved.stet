// What the browser keeps from one visit to the next.
import json { Json, RawJson }
import storage
import ./game
import ./rules/attempt { Attempt }
import ./rules/banner { Banner, hung_on }
import ./rules/clues { Clues }
import ./rules/level { PuzzleId }
import ./rules/progress { Progress, is_hung }
import ./rules/saved_string { SavedString, decode }
import ./rules/setter { set_puzzle }
import ./rules/unsaved { Unsaved }

data RawProgress is Json {
  last_played: RawJson?,
  unfinished: List<RawJson> = [],
  unhung: List<RawJson> = [],
}

// Each part is read by itself, so that one bad part doesn't lose the work on every puzzle.
fn read_progress(text: Str) -> Progress? {
  if decode<Progress>(text) is some(whole) { return whole }
  raw = try json.try_decode<RawProgress>(text)
  var found = Progress {}
  if json.try_decode<PuzzleId>(raw.last_played?.text() else "") is some(id) {
    found.last_played = id
  }

  for entry in raw.unfinished {
    (id, attempt) = json.try_decode<(PuzzleId, Attempt)>(entry.text()) else continue
    found.sheets[id] = attempt
  }

  found.unhung = raw.unhung.filter_map(entry => json.try_decode<PuzzleId>(entry.text()))
  found
}

live progress_slot =
  storage.slot("progress", Progress {}, from_text: read_progress, shows_notice: false)

// The string has a slot of its own, since it only grows, and needn't be written at each snip.
live string_slot = storage.slot(
  "banners",
  SavedString {},
  from_text: SavedString.from_text,
  to_text: SavedString.to_text,
  shows_notice: false,
)

// A slot whose save has failed shows what it couldn't save, and takes nothing from other tabs. So
// until it saves again, what's really there is read from these.
var progress_text = ""
var string_text = ""

live progress = if @progress_slot.has_failed {
  read_progress(@progress_text) else Progress {}
} else {
  @progress_slot.value
}

live string = if @string_slot.has_failed {
  SavedString.from_text(@string_text) else SavedString {}
} else {
  @string_slot.value
}

var unsaved = Unsaved()

pub live is_behind = not @unsaved.is_empty()

// A banner that was saved without its clues can only be checked by setting its puzzle. Saving the
// string again spares each later visit that wait.
task save_missing_clues {
  text = Storage.get(:local, "banners") else return
  @string_slot.read_again()
  found = @string_slot.found else return
  if found.to_text() != text {
    _ = Storage.set_if_unchanged(:local, "banners", text, found.to_text())
  }
}

fn read_slots() {
  @string_slot.read_again()
  @progress_slot.read_again()
  if @string_slot.has_failed { @string_text = Storage.get(:local, "banners") else "" }
  if @progress_slot.has_failed { @progress_text = Storage.get(:local, "progress") else "" }
}

pub fn read_again() {
  read_slots()
  @unsaved.give_way(@progress, @string.banners)
  for id in @progress.unhung {
    if not @hung.has(id) { keep_unhung(id, set_puzzle(id.level, id.number).clues) }
  }
}

// Some tab had room to save a finished sheet, but not its banner. This one holds that too.
fn keep_unhung(id: PuzzleId, clues: Clues) {
  found = @progress.attempt_at(@string.banners, id, clues)
  banner = Banner.of(id, clues, found.without_notes()) else return
  if is_hung(@banners, id, clues) { return }
  @unsaved.keep(id, clues, found, attempt_at(id, clues))
  keep_banner(banner)
}

task save_unhung {
  read_again()
  if @is_behind { save(@last_played) }
}

live other_tabs = storage.watch("", on.outside_change: game.catch_up())

// A tab that's frozen, or in the back/forward cache, doesn't hear what the others save.
task read_on_return {
  loop {
    await Window.wait_for(["visibilitychange", "pageshow"])
    game.catch_up()
  }
}

pub live last_played = @progress.last_played

// With this between them, a snip doesn't make the whole string again.
live unsaved_banners = @unsaved.banners

pub live banners = hung_on(@string.banners, @unsaved_banners)

pub live hung = @banners.map(banner => banner.id)

pub fn attempt_at(id: PuzzleId, clues: Clues) -> Attempt {
  @unsaved.attempt_at(id) else @progress.attempt_at(@string.banners, id, clues)
}

// These two only hold the work. `save` writes it.
pub fn keep_attempt(id: PuzzleId, clues: Clues, work: Attempt) {
  // The sheet that this replaces may be unhung, though an older version didn't list it.
  keep_unhung(id, clues)
  @unsaved.keep(id, clues, @progress.attempt_at(@string.banners, id, clues), work)
}

pub fn keep_banner(banner: Banner) { @unsaved.keep_banner(banner) }

// Saves all that this tab holds, beside what `read_again` has just found.
pub fn save(last_played: PuzzleId) {
  if not @unsaved.banners.is_empty() {
    @string_slot.set(SavedString { ..@string, banners: @banners })
    read_slots()
  }

  var next = Progress { ..@progress, last_played }
  @unsaved.put_in(edit next, @string.banners)
  @progress_slot.set(next)
  read_slots()
  @unsaved.forget_saved(@progress, @string.banners)
}
