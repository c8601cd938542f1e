// The test that has to be passed before the page says "spiral".
import ./book { Book }
import ./household { Household }
import ./money { Usd }
import ./renewals { Renewal }

// `departures` counts those who left in that year alone, so a running total that merely grows
// isn't a rise. There's no break-even price once the pool is empty.
pub data Reading { departures: Int, break_even: Usd? }

// There's one for each renewal, and none for the old scheme's year, when nobody could leave.
pub fn readings(history: [Renewal]) -> List<Reading> {
  claim result.size == history.size
  claim every i, renewal in history {
    result[i].departures == renewal.leavers.size
      and result[i].break_even == renewal.book.break_even()
  }

  history.map(it => Reading { departures: it.leavers.size, break_even: it.book.break_even() })
}

pub fn departures_rose(before: Reading, after: Reading) -> Bool {
  claim result == (before.departures < after.departures)

  after.departures > before.departures
}

pub fn break_even_rose(before: Reading, after: Reading) -> Bool {
  claim if before.break_even is some(was) and after.break_even is some(now) {
    result == (was < now)
  } else {
    not result
  }

  before.break_even is some(was) and after.break_even is some(now) and now > was
}

spec fn is_spiral_at(readings: [Reading], at: Int) -> Bool {
  2 <= at < readings.size
    and readings[at - 2].departures < readings[at - 1].departures < readings[at].departures
    and readings[at - 2].break_even is some(first)
    and readings[at - 1].break_even is some(second)
    and readings[at].break_even is some(third)
    and first < second < third
}

// The number of the first renewal at which departures and the break-even price have both risen
// twice running.
pub fn declared_at(readings: [Reading]) -> Int? {
  claim if result is some(number) { is_spiral_at(readings, number - 1) }
  claim every earlier in 1..(result else (readings.size + 1)) {
    not is_spiral_at(readings, earlier - 1)
  }

  for at in 2..readings.size {
    if both_rose(readings[at - 2], readings[at - 1]) and both_rose(readings[at - 1], readings[at]) {
      return at + 1
    }
  }

  none
}

fn both_rose(before: Reading, after: Reading) -> Bool {
  departures_rose(before, after) and break_even_rose(before, after)
}

// Both measures are higher at the renewal with this number than at the renewal before it.
spec fn is_worse(history: [Renewal], number: Int) -> Bool {
  2 <= number <= history.size
    and history[number - 2].leavers.size < history[number - 1].leavers.size
    and history[number - 2].book.break_even() is some(was)
    and history[number - 1].book.break_even() is some(now)
    and was < now
}

// Both rises are there to see in the renewals themselves, and no earlier pair is passed over.
pub proof fn counts_renewals_alone(history: [Renewal]) {
  spec declared = declared_at(readings(history))
  claim if declared is some(number) { is_worse(history, number - 1) and is_worse(history, number) }
  claim every earlier in 1..(declared else (history.size + 1)) {
    not (is_worse(history, earlier - 1) and is_worse(history, earlier))
  }
}

// One bad year is never called a spiral, however many walk out in it.
pub proof fn one_exodus_is_no_spiral(readings: [Reading], bad_year: Int) {
  require every year, reading in readings {
    reading.departures >= 0 and (year == bad_year or reading.departures == 0)
  }

  claim declared_at(readings) is none
}

// A spiral is never a false alarm. At the renewal that's named, the book has shrunk twice running,
// by more each time than the time before, and a price that was put up after a loss is still losing
// money.
pub proof fn is_no_false_alarm(households: [Household], first_premium: Usd) {
  spec history = renewals.play_out(households, first_premium)
  claim if declared_at(readings(history)) is some(number) {
    (first, last_year, now) = (history[number - 3], history[number - 2], history[number - 1])
    started_with = if number == 3 { households.size } else { history[number - 4].book.policies }
    now.number == number
      and 0 <= started_with - first.book.policies < first.book.policies - last_year.book.policies
      and first.book.policies - last_year.book.policies
        < last_year.book.policies - now.book.policies
      and last_year.book.profit < 0
      and last_year.premium < now.premium
      and now.book.profit < 0
  }

  if declared_at(readings(history)) is some(number) {
    loses_below_break_even(history[number - 1].book, history[number - 1].premium)
  }
}

proof fn loses_below_break_even(book: Book, premium: Usd) {
  require book.premiums.units == premium.units * book.policies
  claim if book.break_even() is some(price) and premium < price { book.profit < 0 }
}
