// The reader's guess at who will stay, and how it turns out.
import json { Json }
import ./choice { Choice }
import ./town

// Households are given by their places in the line. At first, all are expected to stay.
pub data Guess { leaving: Set<Int> = Set() }
Guess is Json

pub fn Guess.stays(self, place: Int) -> Bool { not @leaving.has(place) }

// A sweep flips the household that it starts on, and gives the same answer to all that it passes,
// in either direction. So a sweep that goes nowhere flips just one.
pub fn Guess.swept(self, from: Int, to: Int) -> Guess {
  claim every place in 0..town.size {
    is_passed = from <= place <= to or to <= place <= from
    result.stays(place) == if is_passed { not @stays(from) } else { @stays(place) }
  }

  var leaving = Set<Int>()
  for place in 0..town.size {
    is_passed = min(from, to) <= place <= max(from, to)
    stays = if is_passed { not @stays(from) } else { @stays(place) }
    if not stays { leaving.add(place) }
  }

  Guess { leaving }
}

pub data Score { right: Int = 0, left_anyway: Int = 0, stayed_anyway: Int = 0 }

pub fn Guess.score(self, choices: [Choice]) -> Score {
  spec places = range_list(0, choices.size)
  claim result.right + result.left_anyway + result.stayed_anyway == choices.size
  claim result.left_anyway == places.count(it => @stays(it) and not choices[it].is_with(:you))
  claim result.stayed_anyway == places.count(it => not @stays(it) and choices[it].is_with(:you))

  var score = Score {}
  for place, choice in choices {
    match (@stays(place), choice.is_with(:you)) {
      (true, false) => score.left_anyway += 1
      (false, true) => score.stayed_anyway += 1
      else => score.right += 1
    }
  }

  score
}

test "a sweep takes its answer from where it starts" {
  guess = Guess {}.swept(5, 2)
  expect guess.leaving == Set.of([2, 3, 4, 5])
  expect guess.swept(4, 9).leaving == Set.of([2, 3])
  expect guess.swept(7, 5).leaving == Set.of([2, 3, 4, 5, 6, 7])
  expect guess.swept(3, 3).leaving == Set.of([2, 4, 5])
}
