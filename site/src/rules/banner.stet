// A finished banner.
import json { Json }
import ./attempt { Attempt }
import ./level { PuzzleId }

// It keeps its own creases and cuts, so that a long string can be drawn without setting each puzzle
// again.
pub data Banner is Json { key id: PuzzleId, work: Attempt }

// The string has the newest banner first.
pub fn hang(edit string: List<Banner>, banner: Banner) {
  claim string.first() == banner

  // A puzzle that's solved twice hangs once, and no other banner is ever taken down.
  claim every at in 1..string.size { string[at].id != banner.id }
  claim every other in old string { other.id == banner.id or string.has(other) }

  string.retain(other => other.id != banner.id)
  string.insert(0, banner)
}
