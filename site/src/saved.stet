// What the browser keeps from one visit to the next, and shares between its tabs.
import json { Json }
import storage
import ./rules/attempt { Attempt }
import ./rules/banner { Banner, hung_on }
import ./rules/clues { Clues }
import ./rules/level { PuzzleId }
import ./rules/progress { Progress, is_hung }
import ./rules/saved_string { SavedString }
import ./rules/setter { set_puzzle }
import ./rules/unsaved { Unsaved }

const progress_key = "progress"
const string_key = "banners"

live progress_slot =
  storage.slot(progress_key, Progress {}, from_text: Progress.from_text, shows_notice: false)

// The string has a slot of its own, since it only grows, and needn't be written at each snip.
live string_slot = storage.slot(
  string_key,
  SavedString {},
  from_text: SavedString.from_text,
  to_text: SavedString.to_text,
  shows_notice: false,
)

// A slot whose save has failed shows what it couldn't save, and takes nothing from other tabs. So
// until it saves again, what's really there is read from the browser's text.
helper really_in<T: Json + Copy + Owned>(
  slot: storage.slot<T>,
  key: Str,
  default: T,
  from_text: fn(Str) -> T?,
) {
  var text = ""
  pub live value: T = if slot.has_failed { from_text(@text) else default } else { slot.value }

  pub fn read_again() {
    slot.read_again()
    if slot.has_failed { @text = Storage.get(:local, key) else "" }
  }
}

live progress = really_in(@progress_slot, progress_key, Progress {}, Progress.from_text)
live string = really_in(@string_slot, string_key, SavedString {}, SavedString.from_text)

var unsaved = Unsaved()

pub live is_behind = not @unsaved.is_empty()
pub live last_played = @progress.value.last_played

// With this between them, a snip doesn't make the whole string again.
live unsaved_banners = @unsaved.banners

pub live banners = hung_on(@string.value.banners, @unsaved_banners)
pub live hung = @banners.map(banner => banner.id)

// The sheet that a puzzle opens on in this tab.
pub fn attempt_at(id: PuzzleId, clues: Clues) -> Attempt {
  @unsaved.attempt_at(id) else saved_sheet(id, clues)
}

fn saved_sheet(id: PuzzleId, clues: Clues) -> Attempt {
  @progress.value.attempt_at(@string.value.banners, id, clues)
}

// The page has loaded, on this puzzle. That alone isn't worth saving.
pub fn start(id: PuzzleId, clues: Clues) {
  look_at(id, clues)
  _ = read_again()
  if @is_behind { write(@last_played) }
}

// The player has turned to this puzzle.
pub fn open(id: PuzzleId, clues: Clues) {
  _ = read_again()
  write(id)
  look_at(id, clues)
}

// Returns the open puzzle's sheet, if another tab has changed it.
pub fn catch_up(id: PuzzleId, clues: Clues) -> Attempt? {
  theirs = try read_again()
  look_at(id, clues)
  theirs
}

// Saves a move on the open puzzle, and the banner if it made one. If another tab has changed that
// sheet, the move would erase its work. So the move is dropped, and that tab's sheet is returned.
pub fn save(id: PuzzleId, clues: Clues, work: Attempt, banner: Banner?) -> Attempt? {
  theirs = read_again()
  if theirs is none {
    rescue_banner(id, clues)
    @unsaved.keep(id, clues, saved_sheet(id, clues), work)
    if banner is some(finished) { @unsaved.keep_banner(finished) }
  }

  write(id)
  look_at(id, clues)
  theirs
}

// Says when it's time to catch up.
pub helper watch(on.change) {
  live other_tabs = storage.watch("", on.outside_change: on.change())

  // A tab that's frozen, or in the back/forward cache, doesn't hear what the others save.
  task read_on_return {
    loop {
      await Window.wait_for(["visibilitychange", "pageshow"])
      on.change()
    }
  }
}

fn look_at(id: PuzzleId, clues: Clues) { @unsaved.look_at(id, clues, attempt_at(id, clues)) }

fn read_slots() {
  @string.read_again()
  @progress.read_again()
}

// Takes in what other tabs have saved, and returns the open puzzle's sheet if theirs has won.
fn read_again() -> Attempt? {
  read_slots()
  theirs = @unsaved.give_way(@progress.value, @string.value.banners)
  for id in @progress.value.unhung {
    if not @hung.has(id) { rescue_banner(id, set_puzzle(id.level, id.number).clues) }
  }

  theirs
}

// If a saved sheet is unhung, this tab hangs its banner, and holds that until there's room for it.
// `read_again` does so for each sheet that's listed as unhung. An older version listed none, so
// `save` also looks at the sheet that it's about to replace.
fn rescue_banner(id: PuzzleId, clues: Clues) {
  found = saved_sheet(id, clues)
  banner = Banner.of(id, clues, found.without_notes()) else return
  if is_hung(@banners, id, clues) { return }
  @unsaved.keep(id, clues, found, attempt_at(id, clues))
  @unsaved.keep_banner(banner)
}

// Writes all that this tab holds, beside what `read_again` has just found.
fn write(last_played: PuzzleId) {
  if not @unsaved.banners.is_empty() {
    @string_slot.set(SavedString { ..@string.value, banners: @banners })
    read_slots()
  }

  var next = Progress { ..@progress.value, last_played }
  @unsaved.put_in(edit next, @string.value.banners)
  @progress_slot.set(next)
  read_slots()
  @unsaved.forget_saved(@progress.value, @string.value.banners)
}

// A banner that was saved without its clues can only be checked by setting its puzzle. Saving the
// string again spares each later visit that wait.
task save_missing_clues {
  text = Storage.get(:local, string_key) else return
  @string_slot.read_again()
  found = @string_slot.found else return
  if found.to_text() != text {
    _ = Storage.set_if_unchanged(:local, string_key, text, found.to_text())
  }
}
