// The invented town of Alder Bank. Its numbers were picked so that the essay's effects are easy to
// see, and they aren't estimates of any real market.
import ./household { Chance, Household }
import ./money { Usd }

pub const size = 48

// What everyone paid last year, when insurance was compulsory.
pub const old_premium: Usd = 800

// They're in order of risk, from the top of the hill to the river, and the id is the house number.
pub const households: List<Household> = [
  resident(1, "Abbott", 210, 530),
  resident(2, "Nakamura", 216, 525),
  resident(3, "Okafor", 219, 430),
  resident(4, "Lindqvist", 220, 675),
  resident(5, "Patel", 224, 515),
  resident(6, "Moreau", 232, 585),
  resident(7, "Castillo", 248, 545),
  resident(8, "Whitlock", 253, 560),
  resident(9, "Haddad", 256, 465),
  resident(10, "Kowalski", 265, 555),
  resident(11, "Nguyen", 270, 610),
  resident(12, "Brennan", 274, 540),
  resident(13, "Osei", 280, 535),
  resident(14, "Ferrari", 283, 525),
  resident(15, "Goldberg", 293, 610),
  resident(16, "Tanaka", 307, 445),
  resident(17, "Dunmore", 321, 485),
  resident(18, "Rahman", 328, 565),
  resident(19, "Novak", 330, 550),
  resident(20, "Ellery", 344, 565),
  resident(21, "Santos", 346, 550),
  resident(22, "Kimura", 350, 455),
  resident(23, "Adeyemi", 379, 530),
  resident(24, "Holloway", 406, 460),
  resident(25, "Petrov", 423, 520),
  resident(26, "Marlowe", 434, 490),
  resident(27, "Chaudhry", 461, 475),
  resident(28, "Quinn", 512, 420),
  resident(29, "Ibarra", 528, 390),
  resident(30, "Thorne", 558, 365),
  resident(31, "Mensah", 626, 480),
  resident(32, "Larsen", 670, 550),
  resident(33, "Yilmaz", 701, 455),
  resident(34, "Bellamy", 745, 405),
  resident(35, "Cho", 812, 565),
  resident(36, "Varga", 893, 515),
  resident(37, "Pruitt", 965, 470, budget: 1_000),
  resident(38, "Delgado", 1024, 310),
  resident(39, "Ashby", 1132, 315, budget: 1_100),
  resident(40, "Fontaine", 1249, 415),
  resident(41, "Mbeki", 1325, 165, budget: 1_500),
  resident(42, "Sorensen", 1475, 150),
  resident(43, "Iyer", 1573, 530),
  resident(44, "Rourke", 1697, 390),
  resident(45, "Zielinski", 1822, 220),
  resident(46, "Underhill", 1987, 200),
  resident(47, "Weir", 2104, 245),
  resident(48, "Marsh", 2337, 220),
]

fn resident(
  id: Int,
  name: Str,
  chance: Chance,
  peace_of_mind: u16,
  budget: Usd? = none,
) -> Household {
  Household { id, name, chance, peace_of_mind, budget }
}

test "the houses are numbered in order of risk" {
  expect households.size == size
  for place, household in households {
    expect (household.id, household.place()) == (place + 1, place)
  }

  for place in 1..size {
    expect households[place - 1].chance < households[place].chance
  }
}
