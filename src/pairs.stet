// The two records of a merge, as they were last read from the server.
import ./records { Item, ItemKey, Record, Volunteer, has_only_its_own }

// The survivor's items come first.
pub type Pair {
  pub readonly survivor: Volunteer,
  pub readonly spare: Volunteer,
  pub readonly items: List<Item>,
}
  // An item that was listed twice would be taken for its own double, and voided.
  claim every i, first in @items {
    every j, second in @items { i == j or first.key() != second.key() }
  }
  // Nobody else's item is ever part of a pair.
  claim every item in @items {
    item.volunteer == @survivor.id or item.volunteer == @spare.id
  }

// An item that moved between the two reads is in both records, and its newer version is used.
pub fn Pair.new(survivor: Record, spare: Record) -> Pair {
  proved require has_only_its_own(survivor) and has_only_its_own(spare)

  var newest = Map<ItemKey, Item>()
  for item in survivor.items + spare.items {
    invariant every key, kept in newest { kept.key() == key }

    if newest.get(item.key()) is some(kept) and kept.version > item.version { continue }
    newest[item.key()] = item
  }

  Pair { survivor: survivor.volunteer, spare: spare.volunteer, items: newest.values() }
}

pub fn Pair.items_of(self, owner: Volunteer) -> List<Item> {
  @items.filter(item => item.volunteer == owner.id)
}
