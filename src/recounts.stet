// Decides which items count once a merge has been undone.
import ./accounts { Account }
import ./owners { is_revivable, owner_afterward }
import ./pairs { Pair }
import ./rebookings
import ./records { Item, ItemKey, Slot, VolunteerId }

// The sign-ups that are to be void because another supersedes them, and the void items that are to
// count again. Any other item counts if it does now.
pub data Recount { superseded: Set<ItemKey>, revived: Set<ItemKey> = Set() }

pub fn Recount.leaves_void(self, item: Item) -> Bool {
  @superseded.has(item.key()) or (item.is_void and not @revived.has(item.key()))
}

// Each double comes back unless its seat is taken, and there are no grounds for sharing that.
pub fn decide(account: Account, pair: Pair) -> Recount {
  claim result.is_right(account, pair)

  var recount = Recount { superseded: rebookings.find_superseded(account, pair) }
  var seating = seating_of(account, pair.items.filter(item => not recount.leaves_void(item)))
  spec superseded = recount.superseded
  for at, item in pair.items {
    invariant identical(recount.superseded, superseded)
    invariant every i, other in pair.items {
      if recount.revived.has(other.key()) { i < at and recount.is_due_back(account, other) }
    }

    invariant every other in pair.items {
      if recount.will_count(other) and seat_afterward(account, other) is some(seat) {
        seating.get(seat) is some(grounds) and grounds.hold_for(account, other)
      }
    }

    invariant every seat, grounds in seating {
      any other in pair.items {
        recount.will_count(other)
          and seat_afterward(account, other) == seat
          and (grounds.counted_before or not counted_before(account, other))
      }
    }

    invariant recount.shares_only_as_before(account, pair)
    invariant every i in 0..at {
      if recount.is_due_back(account, pair.items[i]) and not recount.will_count(pair.items[i]) {
        recount.displaces(account, pair, pair.items[i])
      }
    }

    if not recount.is_due_back(account, item) { continue }
    if seat_afterward(account, item) is some(seat) {
      grounds = common_grounds(account, item, seating.get(seat))
      may_share = grounds.counted_before or grounds.counted_at_reopening
      if seating.has(seat) and not may_share { continue }
      seating[seat] = grounds
    }

    recount.revived.add(item.key())
  }

  recount
}

fn Recount.is_due_back(self, account: Account, item: Item) -> Bool {
  is_revivable(account, item) and not @superseded.has(item.key())
}

// ## Seats

// One person's slot for a shift.
data Seat { owner: VolunteerId, slot: Slot }

fn seat_afterward(account: Account, item: Item) -> Seat? {
  Seat { owner: owner_afterward(account, item), slot: try item.slot() }
}

// The two grounds on which items may share a seat. Each only holds if it's true of them all.
data Grounds { counted_before: Bool, counted_at_reopening: Bool }

// Returns the seats that these items take, and the grounds that those in each one have in common.
fn seating_of(account: Account, items: [Item]) -> Map<Seat, Grounds> {
  claim every item in items {
    if seat_afterward(account, item) is some(seat) {
      result.get(seat) is some(grounds) and grounds.hold_for(account, item)
    }
  }

  claim every seat, grounds in result {
    any item in items {
      seat_afterward(account, item) == seat
        and (grounds.counted_before or not counted_before(account, item))
    }
  }

  var seating = Map<Seat, Grounds>()
  for item in items {
    seat = seat_afterward(account, item) else continue
    seating[seat] = common_grounds(account, item, seating.get(seat))
  }

  seating
}

// Returns the grounds that the item has in common with those that are already in its seat, if any.
fn common_grounds(account: Account, item: Item, seated: Grounds?) -> Grounds {
  others = seated else Grounds { counted_before: true, counted_at_reopening: true }
  Grounds {
    counted_before: others.counted_before and counted_before(account, item),
    counted_at_reopening: others.counted_at_reopening and counted_at_reopening(account, item),
  }
}

// Whether the item counted before the merge for the same person and shift as it will afterward.
fn counted_before(account: Account, item: Item) -> Bool {
  was = account.items.get(item.key()) else return false
  not was.is_void
    and not account.added.has(item.key())
    and was.volunteer == owner_afterward(account, item)
    and was.slot() == item.slot()
}

// Whether the item counted on the survivor, for the same shift, when late items were approved.
fn counted_at_reopening(account: Account, item: Item) -> Bool {
  item.slot() is some(slot) and account.counted_at_reopening.get(item.key()) == slot
}

// ## What the claims mean

// All that the lemmas in undo_rules.stet need to know of a recount.
pub spec fn Recount.is_right(self, account: Account, pair: Pair) -> Bool {
  rebookings.are_superseded_by_better(account, pair, @superseded)
    and rebookings.leave_one_each(account, pair, @superseded)
    and @shares_only_as_before(account, pair)
    and every item in pair.items {
      if @revived.has(item.key()) {
        @is_due_back(account, item)
      } else if @is_due_back(account, item) {
        @displaces(account, pair, item)
      }
    }
}

pub spec fn Recount.will_count(self, item: Item) -> Bool {
  not @superseded.has(item.key()) and (not item.is_void or @revived.has(item.key()))
}

spec fn Recount.shares_only_as_before(self, account: Account, pair: Pair) -> Bool {
  every i, item in pair.items {
    every j, other in pair.items {
      if i != j
          and @revived.has(item.key())
          and @will_count(other)
          and share_seat(account, item, other) {
        (counted_before(account, item) and counted_before(account, other))
          or (counted_at_reopening(account, item) and counted_at_reopening(account, other))
      }
    }
  }
}

// Whether another item will count in this one's seat, though the two didn't share it before.
spec fn Recount.displaces(self, account: Account, pair: Pair, item: Item) -> Bool {
  any other in pair.items {
    @will_count(other)
      and share_seat(account, item, other)
      and not (counted_before(account, item) and counted_before(account, other))
  }
}

spec fn share_seat(account: Account, first: Item, second: Item) -> Bool {
  seat_afterward(account, first) is some(seat) and seat_afterward(account, second) == seat
}

spec fn Grounds.hold_for(self, account: Account, item: Item) -> Bool {
  (counted_before(account, item) or not @counted_before)
    and (counted_at_reopening(account, item) or not @counted_at_reopening)
}
