import ./samples { signup, voided, volunteer }

test "the longer history survives, and then the earlier registration" {
  older = Record { volunteer: volunteer(1, "Ann"), items: [voided(signup(1, 1, 9))] }
  newer = Record { volunteer: volunteer(2, "Ann"), items: [] }
  busier = Record { ..newer, items: [signup(2, 2, 9)] }
  expect should_survive(older, newer) and not should_survive(newer, older)
  expect should_survive(busier, older) and not should_survive(older, busier)
}

// Returns the changes for two records that have never been in a merge.
fn first_fields(survivor: Volunteer, spare: Volunteer) -> List<FieldChange> {
  best_fields(survivor, spare, Ages([]))
}

// Returns the phone number that's kept, whichever of the two records survives.
fn kept_phone(older: Text?, newer: Text?) -> Text? {
  first = Volunteer { ..volunteer(1, "Ann"), phone: older }
  second = Volunteer { ..volunteer(2, "Ann"), phone: newer }
  kept = if first_fields(first, second).is_empty() { older } else { newer }
  expect kept == if first_fields(second, first).is_empty() { newer } else { older }
  kept
}

test "a value beats a blank, a plausible one beats the rest, and then the newer one wins" {
  expect kept_phone("ask Bo", none) == "ask Bo"
  expect kept_phone("ask Bo", " ") == "ask Bo"
  expect kept_phone("555-0101", "n/a") == "555-0101"
  expect kept_phone("555-0101", "555-0202") == "555-0202"
}

test "the same value, typed another way, changes nothing" {
  expect first_fields(volunteer(1, "Zoë Díaz"), volunteer(2, "ZOE DIAZ")).is_empty()
}

test "a full name beats a newer one with an initial" {
  expect first_fields(volunteer(2, "A. Lee"), volunteer(1, "Ann Lee"))
    == [FieldChange { field: :name, before: "A. Lee", after: "Ann Lee" }]
  expect first_fields(volunteer(1, "Ann Lee"), volunteer(2, "A. Lee")).is_empty()
}

// The volunteer with the higher id was updated later, in 2025.
fn born(id: Int, birth_date: Text) -> Volunteer { Volunteer { ..volunteer(id, "Ann"), birth_date } }

test "a birth date that can't be true doesn't replace one that can" {
  expect first_fields(
    born(1, "1990-02-28"),
    born(2, each("2090-02-28", "0001-01-01", "1900-01-01")),
  ).is_empty()
}

type BirthYear = Int where 1 <= it <= 9999

test "whatever two birth dates are, a merge keeps one that a living person could have" (
  year: BirthYear,
  is_real_one_newer: Bool,
) {
  real = born(if is_real_one_newer { 2 } else { 1 }, "1990-02-28")
  other = born(if is_real_one_newer { 1 } else { 2 }, "{year.zero_pad(4)}-06-15")
  is_possible = 1910 <= year <= 2025
  expected = if is_possible and not is_real_one_newer { other.birth_date } else { real.birth_date }
  for (survivor, spare) in [(real, other), (other, real)] {
    kept = if first_fields(survivor, spare).is_empty() { survivor } else { spare }
    expect kept.birth_date == expected
  }
}
