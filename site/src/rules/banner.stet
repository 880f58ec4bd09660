// A finished banner.
import json { Json }
import ./attempt { Attempt }
import ./clues { Clues, explains }
import ./level { PuzzleId }
import ./setter { set_puzzle }

// It keeps its own creases, cuts and clues, so that a long string can be checked and drawn without
// setting each puzzle again. Only `Banner.of` can make one, even from what's saved.
pub type Banner {
  pub readonly key id: PuzzleId,
  pub readonly clues: Clues,
  pub readonly work: Attempt,
}
  claim explains(@work.sheet(), @clues)
  claim @id.level.suits(@clues)

pub fn Banner.of(id: PuzzleId, clues: Clues, work: Attempt) -> Banner? {
  claim (result is not none) == (id.level.suits(clues) and explains(work.sheet(), clues))
  claim if result is some(banner) {
    banner.id == id and banner.clues == clues and banner.work == work
  }

  if id.level.suits(clues) and clues.are_met_by(work.sheet()) {
    Banner { id, clues, work }
  } else {
    none
  }
}

// The first version of the page saved no clues.
pub data SavedBanner is Json { id: PuzzleId, work: Attempt, clues: Clues? = none }

pub Banner is Json

pub Banner is StandIn {
  fn stand_in(self) -> SavedBanner { SavedBanner { id: @id, work: @work, clues: @clues } }

  fn from_stand_in(take saved: SavedBanner) -> Banner? {
    clues = saved.clues else set_puzzle(saved.id.level, saved.id.number).clues
    Banner.of(saved.id, clues, saved.work)
  }
}

// The string has the newest banner first.
pub fn hang(edit string: List<Banner>, banner: Banner) {
  claim string.first() == banner

  // A puzzle that's solved twice hangs once, and no other banner is ever taken down.
  claim every at in 1..string.size { string[at].id != banner.id }
  claim every other in old string { other.id == banner.id or string.has(other) }
  claim string[1..] == (old string).filter(other => other.id != banner.id)

  string.retain(other => other.id != banner.id)
  string.insert(0, banner)
}

// The string with some newer banners on it.
pub fn hung_on(string: [Banner], newer: [Banner]) -> List<Banner> {
  claim every banner in newer { result.has(banner) }
  claim every banner in string {
    any kept in result { kept.id == banner.id }
  }

  var longer = List<Banner>()
  longer.extend(newer)
  longer + string.filter(banner => not newer.any(other => other.id == banner.id))
}
