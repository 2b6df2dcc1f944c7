import ./samples { hours, signup, voided }

// Whether the item clashes with a shift at the pantry from 9 to 11.
fn clashes(item: Item) -> Bool {
  others = [hours(1, 1, 9, 60), signup(2, 1, 20), signup(3, 1, 9)]
  expect (find_clash(others, [item]) is none) == (find_clash([item], others) is none)
  find_clash(others, [item]) is not none
}

test "overlapping shifts clash only if they're at different places" {
  expect clashes(signup(4, 2, each(8, 9, 10), place: "Park"))
  expect not clashes(signup(4, 2, 10))
}

test "one shift can start as another ends" {
  expect not clashes(signup(4, 2, each(7, 11), place: "Park"))
}

test "a canceled sign-up doesn't clash" {
  expect not clashes(voided(signup(4, 2, 9, place: "Park")))
}
