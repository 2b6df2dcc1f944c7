import ./samples { certificate, hours, signup, voided }

// Merges into volunteer 1, and returns the ids of the items that still count.
fn counted(items: [Item]) -> List<Int> {
  combine(items, VolunteerId(1)).filter(item => not item.is_void).map(item => item.id)
}

test "of two sign-ups for a shift, the attended one is kept, or else the first" {
  expect counted([signup(1, 1, 9), signup(2, 2, 9, attended: true)]) == [2]
  expect counted([signup(1, 1, 9), signup(2, 2, 9)]) == [1]
}

test "of several entries of hours for a shift, the longest is kept" {
  expect counted([hours(1, 1, 9, 60), hours(2, 2, 9, 90), hours(3, 2, 9, 90)]) == [2]
}

test "a void item never displaces one that counts" {
  expect counted([voided(hours(1, 1, 9, 600)), hours(2, 2, 9, 60)]) == [2]
}

test "a sign-up and the hours for its shift aren't doubles, and nor are different shifts" {
  expect counted([signup(1, 1, 9), hours(2, 2, 9, 60), signup(3, 2, 10)]) == [1, 2, 3]
}

test "certificates, and hours outside any shift, are all kept" {
  expect counted([certificate(1, 1, "CPR"), certificate(2, 2, "CPR")]) == [1, 2]
  expect counted([hours(1, 1, none, 60), hours(2, 2, none, 60)]) == [1, 2]
}
