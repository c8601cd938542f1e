// One price for everyone, and what it does to the pool from one renewal to the next.
import ./book { Book, claims_on, premium_to }
import ./choice { Choice, Offer, choose }
import ./household { Household }
import ./money { Usd }

part proofs/renewals

pub data Renewal {
  // The first renewal is number 1.
  key number: Int,
  premium: Usd,
  choices: List<Choice>,
  book: Book,
  // The households that left at this renewal, and not at an earlier one.
  leavers: List<Household>,
}

pub fn at_one_price(households: [Household], premium: Usd) -> List<Choice> {
  claim result.size == households.size
  claim every i, choice in result {
    choice.household == households[i] and choice.offers == [Offer { insurer: :you, premium }]
  }

  households.map(household => choose(household, [Offer { insurer: :you, premium }]))
}

pub fn book_at(households: [Household], premium: Usd) -> Book {
  claim is_book_at(result, households, premium)

  choices = at_one_price(households, premium)
  proof stayers_are_the_willing(households, premium, choices)
  Book.of(choices, :you)
}

// The break-even price if nobody left.
pub fn break_even_for_all(households: [Household]) -> Usd? {
  claim is_break_even(result, households)

  Book.supposing(households, 0).break_even()
}

// Whether this is the lowest price, in whole cents, that covers these households' expected claims.
pub spec fn is_break_even(price: Usd?, households: [Household]) -> Bool {
  cents = price?.units else return households.is_empty()
  claims = households.sum(household => household.expected_claims())
  (cents - 1) * households.size < claims.units <= cents * households.size
}

spec fn willing(households: [Household], premium: Usd) -> [Household] {
  households.filter(it => premium <= it.limit())
}

spec fn unwilling(households: [Household], premium: Usd) -> [Household] {
  households.filter(it => premium > it.limit())
}

// The book has all who will pay this premium and nobody else, each on a standard policy.
spec fn is_book_at(book: Book, households: [Household], premium: Usd) -> Bool {
  stayers = willing(households, premium)
  book.policies == stayers.size
    and book.premiums.units == premium.units * stayers.size
    and book.claims == stayers.sum(household => household.expected_claims())
}

// Every household has chosen at the renewal's premium, and the book adds up those choices.
spec fn is_settled(renewal: Renewal, households: [Household]) -> Bool {
  renewal.choices.size == households.size
    and every i, choice in renewal.choices {
      choice.household == households[i]
        and choice.offers == [Offer { insurer: :you, premium: renewal.premium }]
    }
    and renewal.book.policies == renewal.choices.count(choice => choice.is_with(:you))
    and renewal.book.premiums == renewal.choices.sum(choice => premium_to(choice, :you))
    and renewal.book.claims == renewal.choices.sum(choice => claims_on(choice, :you))
    and is_book_at(renewal.book, households, renewal.premium)
}

// The households that were covered in the year before the renewal at this index.
spec fn pool_at(households: [Household], history: [Renewal], index: Int) -> [Household] {
  if index == 0 { households } else { willing(households, history[index - 1].premium) }
}

// Everyone is covered to begin with. After a loss, the next premium is the break-even price of the
// households that stayed, and the story ends with the first renewal that doesn't lose money.
pub fn play_out(households: [Household], first_premium: Usd) -> List<Renewal> {
  claim result.size > 0 and result[0].premium == first_premium
  claim every renewal in result { is_settled(renewal, households) }
  claim every i in 1..result.size {
    result[i - 1].book.profit < 0 and result[i].premium == result[i - 1].book.break_even()
  }

  claim result[result.size - 1].book.profit >= 0

  // The page finds a renewal by its number.
  claim every i, renewal in result { renewal.number == i + 1 }

  // Those who leave were covered last year, and won't pay this year's premium.
  claim every i, renewal in result {
    renewal.leavers == unwilling(pool_at(households, result, i), renewal.premium)
  }

  // No departure is made up or counted twice: the book shrinks by just those who are said to leave.
  claim every i, renewal in result {
    renewal.leavers.size + renewal.book.policies
      == if i == 0 { households.size } else { result[i - 1].book.policies }
  }

  // A loss always puts the price up, and yet the story ends.
  claim every i in 1..result.size { result[i].premium > result[i - 1].premium }
  claim terminates

  var renewals = List<Renewal>()
  var premium = first_premium
  var pool: List<Household> = households
  loop {
    invariant every i, renewal in renewals {
      is_settled(renewal, households)
        and renewal.book.profit < 0
        and renewal.number == i + 1
        and renewal.leavers == unwilling(pool_at(households, renewals, i), renewal.premium)
        and renewal.leavers.size + renewal.book.policies
          == if i == 0 { households.size } else { renewals[i - 1].book.policies }
    }

    invariant every i in 1..renewals.size {
      renewals[i].premium == renewals[i - 1].book.break_even()
        and renewals[i].premium > renewals[i - 1].premium
    }

    invariant identical(pool, pool_at(households, renewals, renewals.size))
    invariant if renewals.last() is some(last) {
      renewals[0].premium == first_premium
        and premium == last.book.break_even()
        and premium > last.premium
        and pool.size == last.book.policies
    } else {
      premium == first_premium
    }

    // The price rises by a cent or more each time, and there's a most that anyone will pay.
    decreases max(above_any_limit.units - premium.units, 0)

    choices = at_one_price(households, premium)
    book = Book.of(choices, :you)
    stayers = choices.filter(choice => choice.is_with(:you)).map(choice => choice.household)
    leavers = pool.filter(household => not stayers.has(household))
    proof stayers_are_the_willing(households, premium, choices)
    proof leavers_are_the_unwilling(households, pool, stayers, premium)
    proof if renewals.last() is some(last) { nobody_comes_back(households, last.premium, premium) }
    renewals.push(Renewal { number: renewals.size + 1, premium, choices, book, leavers })
    if book.profit >= 0 { return renewals }

    proof somebody_still_pays(households, premium)
    proof a_loss_raises_the_price(book, premium)
    premium = book.break_even() else panic("an empty book can't lose money")
    pool = stayers
  }
}
