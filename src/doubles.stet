// Combines two volunteers' items into one history, in which no shift counts twice.
import ./records { Item, Slot, VolunteerId }

// Of the items for one slot, the one with the most credit is kept.
fn credit(item: Item) -> Int {
  match item.content {
    :signup(signup) => if signup.attended { 1 } else { 0 }
    :hours(hours) => hours.minutes
    :certificate(_) => 0
  }
}

spec fn fills(item: Item, slot: Slot) -> Bool { not item.is_void and item.slot() == slot }

// Returns the position of the item to keep for each slot. The earliest wins a tie.
fn keepers(items: [Item]) -> Map<Slot, Size> {
  claim every slot, at in result { at < items.size and fills(items[at], slot) }
  claim every item in items {
    if not item.is_void and item.slot() is some(slot) {
      result.get(slot) is some(at) and credit(item) <= credit(items[at])
    }
  }

  var best = Map<Slot, Size>()
  for at, item in items {
    if item.is_void { continue }
    slot = item.slot() else continue
    if best.get(slot) is some(kept) and credit(items[kept]) >= credit(item) { continue }
    best[slot] = at
  }

  best
}

// Returns the items as they should be after a merge, in the same order. Put the survivor's own
// first, so that they're the ones kept in a tie.
pub fn combine(items: [Item], survivor: VolunteerId) -> List<Item> {
  // Every item goes to the survivor, and nothing else about it changes unless it's voided.
  claim result.size == items.size
  claim every at, item in items {
    result[at] == Item { ..item, volunteer: survivor, is_void: item.is_void or result[at].is_void }
  }

  // An item is only voided if it has a double.
  claim every at, item in items {
    if result[at].is_void and not item.is_void {
      any other_at, other in items { other_at != at and are_doubles(item, other) }
    }
  }

  // No shift counts twice.
  claim every i, first in result {
    every j, second in result { i == j or not are_doubles(first, second) }
  }

  // Nobody loses a shift that they booked, the mark that they attended it, or minutes on it.
  claim every item in items {
    if not item.is_void {
      any kept in result { not kept.is_void and covers(kept, item) }
    }
  }

  best = keepers(items)
  List.filled_by(items.size, at => {
    item = items[at]
    is_double = item.slot() is some(slot) and best.get(slot) != at
    Item { ..item, volunteer: survivor, is_void: item.is_void or is_double }
  })
}

pub spec fn are_doubles(first: Item, second: Item) -> Bool {
  not first.is_void and not second.is_void and match (first.content, second.content) {
    (:signup(a), :signup(b)) => a.shift == b.shift
    (:hours(a), :hours(b)) => a.shift is not none and a.shift == b.shift
    else => false
  }
}

// Whether a volunteer who has `kept` is no worse off without `other`.
spec fn covers(kept: Item, other: Item) -> Bool {
  match (kept.content, other.content) {
    (:signup(a), :signup(b)) => a.shift == b.shift and (a.attended or not b.attended)
    (:hours(a), :hours(b)) => a.shift == b.shift and a.minutes >= b.minutes
    (:certificate(a), :certificate(b)) => a == b
    else => false
  }
}
