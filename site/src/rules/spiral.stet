// The test that has to be passed before the page says "spiral".
import ./book { Book }
import ./household { Household }
import ./money { Usd }
import ./renewals { Renewal }

part proofs/spiral

// `departures` counts those who left in that year alone, so a running total that merely grows
// isn't a rise. There's no break-even price once the pool is empty.
pub data Reading { departures: Int, break_even: Usd? }

// There's one for each renewal, and none for the old scheme's year, when nobody could leave.
pub fn readings(history: [Renewal]) -> List<Reading> {
  claim result.size == history.size
  claim every i, renewal in history {
    result[i].departures == renewal.leavers.size
      and result[i].break_even == renewal.book.break_even()
  }

  history.map(it => Reading { departures: it.leavers.size, break_even: it.book.break_even() })
}

pub fn departures_rose(before: Reading, after: Reading) -> Bool {
  claim result == (before.departures < after.departures)

  after.departures > before.departures
}

pub fn break_even_rose(before: Reading, after: Reading) -> Bool {
  claim if before.break_even is some(was) and after.break_even is some(now) {
    result == (was < now)
  } else {
    not result
  }

  before.break_even is some(was) and after.break_even is some(now) and now > was
}

spec fn is_spiral_at(readings: [Reading], at: Int) -> Bool {
  2 <= at < readings.size
    and readings[at - 2].departures < readings[at - 1].departures < readings[at].departures
    and readings[at - 2].break_even is some(first)
    and readings[at - 1].break_even is some(second)
    and readings[at].break_even is some(third)
    and first < second < third
}

// The number of the first renewal at which departures and the break-even price have both risen
// twice running.
pub fn declared_at(readings: [Reading]) -> Int? {
  claim if result is some(number) { is_spiral_at(readings, number - 1) }
  claim every earlier in 1..(result else (readings.size + 1)) {
    not is_spiral_at(readings, earlier - 1)
  }

  for at in 2..readings.size {
    if both_rose(readings[at - 2], readings[at - 1]) and both_rose(readings[at - 1], readings[at]) {
      return at + 1
    }
  }

  none
}

fn both_rose(before: Reading, after: Reading) -> Bool {
  departures_rose(before, after) and break_even_rose(before, after)
}
