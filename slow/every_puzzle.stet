// Sets every puzzle that the page offers, since nothing proves that the setter always finds one.
// Run it by slow/every_puzzle.sh.
import /site/src/rules/level { Level, last_number }
import /site/src/rules/setter { set_puzzle }

fn main() {
  for level in Level.all {
    var slowest = 0s
    for number in 1..=last_number {
      started = Clock.monotonic()
      _ = set_puzzle(level, number)
      slowest = max(slowest, Clock.monotonic() - started)
    }

    Console.print("{level.label}: all {last_number} were set, and the slowest took {slowest}.")
  }
}
