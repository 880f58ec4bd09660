import ./fold { Creases }
import ./level { Level }

fn first_of(level: Level) -> PuzzleId { PuzzleId { level, number: 1 } }

// The answer, with one snip for each stack of holes.
fn finished_work(id: PuzzleId) -> Attempt {
  answer = set_puzzle(id.level, id.number).answer
  Attempt {
    creases: answer.creases,
    cuts: answer.creases.packet().filter(cell => answer.is_cut(cell)),
  }
}

fn reads_back(saved: SavedBanner) -> Banner? { json.try_decode<Banner>(json.encode(saved)) }

test "a finished banner reads back, whether or not it was saved with its clues" {
  id = first_of(each(Level.all))
  (clues, work) = (set_puzzle(id.level, id.number).clues, finished_work(id))
  banner = Banner.of(id, clues, work) else panic("it's finished")
  expect json.try_decode<Banner>(json.encode(banner)) == banner
  expect reads_back(SavedBanner { id, work }) == banner
}

test "a saved banner that lacks a snip, or its creases, isn't a banner" {
  id = first_of(each(Level.all))
  (puzzle, work) = (set_puzzle(id.level, id.number), finished_work(id))
  clues = each(some(puzzle.clues), none)
  expect reads_back(SavedBanner { id, clues, work: Attempt { ..work, cuts: work.cuts[1..] } })
    is none
  flat = Attempt {
    creases: Creases.flat(id.level.width, id.level.height),
    cuts: puzzle.answer.holes(),
  }

  expect reads_back(SavedBanner { id, clues, work: flat }) is none
}

test "a banner can't be read as one of another size, or without its clues as another puzzle's" {
  (clues, work) = (set_puzzle(:doorway, 1).clues, finished_work(first_of(:doorway)))
  expect reads_back(SavedBanner { id: first_of(:patio), clues, work }) is none
  expect reads_back(SavedBanner { id: PuzzleId { level: :doorway, number: 2 }, work }) is none
}
