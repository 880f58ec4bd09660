// The sheets that the browser keeps beside the string of banners.
import json { Json, RawJson }
import ./attempt { Attempt }
import ./banner { Banner }
import ./clues { Clues }
import ./level { PuzzleId }
import ./saved_string { decode }

// A sheet is *solved* once it meets its clues, and its puzzle is *hung* once its banner is on the
// string. `unhung` names the solved sheets here whose banners there was no room for. They could
// only be found otherwise by setting every puzzle that has been started.
pub data Progress {
  last_played: PuzzleId = PuzzleId { level: :doorway, number: 1 },
  sheets: Map<PuzzleId, Attempt> = Map(),
  unhung: List<PuzzleId> = [],
}

pub Progress is Json { sheets as "unfinished" }

data RawProgress is Json {
  last_played: RawJson?,
  unfinished: List<RawJson> = [],
  unhung: List<RawJson> = [],
}

// Each part is read by itself, so that one bad part doesn't lose the work on every puzzle.
pub fn Progress.from_text(text: Str) -> Progress? {
  if decode<Progress>(text) is some(whole) { return whole }
  raw = try json.try_decode<RawProgress>(text)
  var found = Progress {}
  if json.try_decode<PuzzleId>(raw.last_played?.text() else "") is some(id) {
    found.last_played = id
  }

  for entry in raw.unfinished {
    (id, attempt) = json.try_decode<(PuzzleId, Attempt)>(entry.text()) else continue
    found.sheets[id] = attempt
  }

  found.unhung = raw.unhung.filter_map(entry => json.try_decode<PuzzleId>(entry.text()))
  found
}

fn is_banner_of(banner: Banner, id: PuzzleId, clues: Clues) -> Bool {
  banner.id == id and banner.clues == clues and banner.work.fits(clues)
}

pub fn is_hung(string: [Banner], id: PuzzleId, clues: Clues) -> Bool {
  string.any(banner => is_banner_of(banner, id, clues))
}

pub fn is_solved(work: Attempt, clues: Clues) -> Bool { clues.are_met_by(work.sheet()) }

// The sheet that a puzzle opens on.
pub fn Progress.attempt_at(self, string: [Banner], id: PuzzleId, clues: Clues) -> Attempt {
  if @sheets.get(id) is some(found) and found.fits(clues) { return found }
  for banner in string {
    if is_banner_of(banner, id, clues) { return banner.work }
  }

  Attempt(clues)
}

pub fn Progress.keep(edit self, string: [Banner], id: PuzzleId, clues: Clues, work: Attempt) {
  // Whatever is saved, the only copy of a banner is never lost.
  claim if not is_hung(string, id, clues)
      and is_solved((old self).attempt_at(string, id, clues), clues) {
    @sheets == old @sheets
  }

  claim every other: PuzzleId {
    other == id or @sheets.get(other) == (old @sheets).get(other)
  }

  has_banner = is_hung(string, id, clues)
  if has_banner or not is_solved(@attempt_at(string, id, clues), clues) {
    // With no sheet here, a puzzle opens on its banner if it has one, and is blank otherwise.
    is_needless = if has_banner { is_solved(work, clues) } else { work.is_untouched() }
    if is_needless { _ = @sheets.swap_remove(id) } else { @sheets[id] = work }
  }

  @unhung.retain(other => other != id)
  if not has_banner and is_solved(@attempt_at(string, id, clues), clues) { @unhung.push(id) }
}
