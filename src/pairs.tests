import ./samples { hours, signup, volunteer }

test "an item that's in both records is listed once, as it is now" {
  moved = Item { ..hours(7, 2, 9, 60), version: 2 }
  pair = Pair(
    Record { volunteer: volunteer(1, "Ann"), items: [hours(7, 1, 9, 60), signup(7, 1, 9)] },
    Record { volunteer: volunteer(2, "Ann"), items: [moved] },
  )
  expect pair.items == [moved, signup(7, 1, 9)]
}

test "an item that moved to the survivor between the reads is the survivor's" {
  moved = Item { ..hours(7, 1, 9, 60), version: 2 }
  pair = Pair(
    Record { volunteer: volunteer(1, "Ann"), items: [moved] },
    Record { volunteer: volunteer(2, "Ann"), items: [hours(7, 2, 9, 60)] },
  )
  expect pair.items == [moved]
}
