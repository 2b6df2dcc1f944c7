// The rule for a shift that the spare booked again after the merge took its sign-up. An undo lets
// just one of the spare's sign-ups for it count, and the others are superseded.
import ./accounts { Account }
import ./bookkeeping
import ./owners { is_revivable, owner_afterward }
import ./pairs { Pair }
import ./records { Item, ItemKey, Slot }
import ./trades

// ## What a merge or an undo notes

// Writes down each sign-up that the spare has gained for a shift whose sign-up the merge took.
pub fn note(edit account: Account, pair: Pair) {
  claim identical(account, Account { ..old account, rebooked: account.rebooked })

  // No new sign-up on the spare is missed, and none is noted if nothing has been added or changed.
  claim every older in pair.items {
    every newer in pair.items {
      if is_booked_again(old account, older, newer) { account.rebooked.has(newer.key()) }
    }
  }

  claim if account.owners.is_empty()
      and every item in pair.items { bookkeeping.explains(old account, item) } {
    identical(account.rebooked, (old account).rebooked)
  }

  // One that's with the spare was never taken, unless the latest batch has just given it back.
  just_sent = Set.of(account.in_flight.map(revision => revision.subject))
  signups = pair.items.filter(item => item.kind() is :signup)
  taken = signups.filter(item => {
    account.took(item)
      and (item.volunteer == account.survivor.id or just_sent.has(:item(item.key())))
  })

  slots = Set.of(taken.map(item => item.slot()))
  gained = signups.filter(item => is_gain_of_spare(account, item) and slots.has(item.slot()))
  prove if account.owners.is_empty()
      and every item in pair.items { bookkeeping.explains(account, item) } {
    gained.is_empty()
  }

  for item in gained.sorted_by(found => found.id) {
    if not account.rebooked.has(item.key()) {
      account.rebooked[item.key()] = account.rebooked.size + 1
    }
  }
}

spec fn is_booked_again(account: Account, older: Item, newer: Item) -> Bool {
  older.kind() is :signup
    and older.volunteer == account.survivor.id
    and account.took(older)
    and newer.slot() == older.slot()
    and is_gain_of_spare(account, newer)
}

// Whether the item counts and is the spare's, though that wasn't so when the merge first saw it.
// One that it gets in a trade only takes the place of its own.
fn is_gain_of_spare(account: Account, item: Item) -> Bool {
  key = item.key()
  is_spares = item.volunteer == account.spare.id
    or account.moved.has(key)
    or account.named_owner(key) == account.spare.id
  was_spares =
    account.items.get(key) is some(was) and was.volunteer == account.spare.id and not was.is_void
  is_traded = trades.traded_to(account, key) is not none or account.doers.has(key)
  not item.is_void and is_spares and not was_spares and not is_traded
}

// ## Which one counts

// Returns the sign-ups that are superseded where the spare has booked a shift again. The one that
// counts is the newest that's attended, or else the newest.
pub fn find_superseded(account: Account, pair: Pair) -> Set<ItemKey> {
  claim are_superseded_by_better(account, pair, result)
  claim leave_one_each(account, pair, result)

  bookings = pair.items.filter(item => is_spares_booking(account, item))
  best = best_bookings(account, bookings)
  contested = contested_slots(account, pair)
  items = bookings.filter(item => contested.has(item.slot()) and best.get(item.slot()) != item)
  superseded = Set.of(items.map(item => item.key()))
  prove every item in pair.items { superseded.has(item.key()) == items.has(item) }
  prove every item in bookings {
    best.get(item.slot()) is some(kept) and pair.items.has(kept) and not superseded.has(kept.key())
  }

  superseded
}

// Whether it's a sign-up that could count for the spare after the undo.
pub fn is_spares_booking(account: Account, item: Item) -> Bool {
  item.kind() is :signup
    and owner_afterward(account, item) == account.spare.id
    and (not item.is_void or is_revivable(account, item))
}

fn contested_slots(account: Account, pair: Pair) -> Set<Slot?> {
  claim every slot: Slot? { result.has(slot) == is_contested(account, pair, slot) }

  rebooked = booked_slots(account, pair, Set.of(account.rebooked.keys()))

  // If the server won't void one, the others mustn't be lost to it.
  rebooked.difference(booked_slots(account, pair, account.left))
}

// Returns the slots that the spare could have by these sign-ups.
fn booked_slots(account: Account, pair: Pair, keys: Set<ItemKey>) -> Set<Slot?> {
  claim every slot: Slot? { result.has(slot) == is_booked_by(account, pair, keys, slot) }

  bookings = pair.items.filter(item => keys.has(item.key()) and is_spares_booking(account, item))
  Set.of(bookings.map(item => item.slot()))
}

fn best_bookings(account: Account, bookings: [Item]) -> Map<Slot?, Item> {
  claim every slot, kept in result { bookings.has(kept) and kept.slot() == slot }
  claim every item in bookings {
    result.get(item.slot()) is some(kept) and (kept.is_attended() or not item.is_attended())
  }

  var best = Map<Slot?, Item>()
  for item in bookings {
    if best.get(item.slot()) is some(kept) and rank(account, kept) >= rank(account, item) {
      continue
    }

    best[item.slot()] = item
  }

  best
}

// In a tie, one that counts already stays, so that an undo that's cut off doesn't change its mind.
fn rank(account: Account, item: Item) -> (Bool, Size, Bool) {
  (item.is_attended(), account.rebooked.get(item.key()) else 0, not item.is_void)
}

// ## What the claims mean

pub spec fn are_superseded_by_better(
  account: Account,
  pair: Pair,
  superseded: Set<ItemKey>,
) -> Bool {
  every item in pair.items {
    if superseded.has(item.key()) {
      is_spares_booking(account, item)
        and is_contested(account, pair, item.slot())
        and any kept in pair.items {
          is_spares_booking(account, kept)
            and not superseded.has(kept.key())
            and kept.slot() == item.slot()
            and (kept.is_attended() or not item.is_attended())
        }
    }
  }
}

pub spec fn leave_one_each(account: Account, pair: Pair, superseded: Set<ItemKey>) -> Bool {
  every item in pair.items {
    every other in pair.items {
      if is_spares_booking(account, item)
          and is_spares_booking(account, other)
          and item.slot() == other.slot()
          and is_contested(account, pair, item.slot()) {
        item == other or superseded.has(item.key()) or superseded.has(other.key())
      }
    }
  }
}

// Whether the spare has booked the shift again, and staff have left none of its sign-ups.
pub spec fn is_contested(account: Account, pair: Pair, slot: Slot?) -> Bool {
  (any item in pair.items {
    account.rebooked.has(item.key()) and is_spares_booking(account, item) and item.slot() == slot
  }) and not is_booked_by(account, pair, account.left, slot)
}

spec fn is_booked_by(account: Account, pair: Pair, keys: Set<ItemKey>, slot: Slot?) -> Bool {
  any item in pair.items {
    keys.has(item.key()) and is_spares_booking(account, item) and item.slot() == slot
  }
}
