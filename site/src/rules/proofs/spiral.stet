// What's proved of the spiral test when it's given the renewals at one price.
part of spiral

// Both measures are higher at the renewal with this number than at the renewal before it.
spec fn is_worse(history: [Renewal], number: Int) -> Bool {
  2 <= number <= history.size
    and history[number - 2].leavers.size < history[number - 1].leavers.size
    and history[number - 2].book.break_even() is some(was)
    and history[number - 1].book.break_even() is some(now)
    and was < now
}

// Both rises are there to see in the renewals themselves, and no earlier pair is passed over.
pub proof fn counts_renewals_alone(history: [Renewal]) {
  spec declared = declared_at(readings(history))
  claim if declared is some(number) { is_worse(history, number - 1) and is_worse(history, number) }
  claim every earlier in 1..(declared else (history.size + 1)) {
    not (is_worse(history, earlier - 1) and is_worse(history, earlier))
  }
}

// One bad year is never called a spiral, however many walk out in it.
pub proof fn one_exodus_is_no_spiral(readings: [Reading], bad_year: Int) {
  require every year, reading in readings {
    reading.departures >= 0 and (year == bad_year or reading.departures == 0)
  }

  claim declared_at(readings) is none
}

// A spiral is never a false alarm. At the renewal that's named, the book has shrunk twice running,
// by more each time than the time before, and a price that was put up after a loss is still losing
// money.
pub proof fn is_no_false_alarm(households: [Household], first_premium: Usd) {
  spec history = renewals.play_out(households, first_premium)
  claim if declared_at(readings(history)) is some(number) {
    (first, last_year, now) = (history[number - 3], history[number - 2], history[number - 1])
    started_with = if number == 3 { households.size } else { history[number - 4].book.policies }
    now.number == number
      and 0 <= started_with - first.book.policies < first.book.policies - last_year.book.policies
      and first.book.policies - last_year.book.policies
        < last_year.book.policies - now.book.policies
      and last_year.book.profit < 0
      and last_year.premium < now.premium
      and now.book.profit < 0
  }

  if declared_at(readings(history)) is some(number) {
    loses_below_break_even(history[number - 1].book, history[number - 1].premium)
  }
}

proof fn loses_below_break_even(book: Book, premium: Usd) {
  require book.premiums.units == premium.units * book.policies
  claim if book.break_even() is some(price) and premium < price { book.profit < 0 }
}
