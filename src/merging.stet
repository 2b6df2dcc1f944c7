// Works out what's left of a merge from what the server has now, so it can start at any point.
import ./accounts { Account }
import ./bookkeeping
import ./doubles
import ./pairs { Pair }
import ./records { Item }
import ./writes { ItemWrite, VolunteerWrite, Write }

// The survivor has every item, and no shift counts twice.
pub spec fn is_one_history(pair: Pair) -> Bool {
  every i, first in pair.items {
    first.volunteer == pair.survivor.id
      and every j, second in pair.items { i == j or not doubles.are_doubles(first, second) }
  }
}

pub spec fn is_planned(pair: Pair, change: ItemWrite) -> Bool {
  any at, item in pair.items {
    change.before == item and change.after == doubles.combine(pair.items, pair.survivor.id)[at]
  }
}

// Returns the writes to make next, in order. Read the pair again after them, until there are none.
pub fn next_batch(account: Account, pair: Pair) -> List<Write> {
  claim if result.is_empty() { pair.spare.is_retired and is_one_history(pair) }
  claim every write in result { writes.is_made_from(write, pair) }
  claim bookkeeping.only_merges(pair, result)

  // Only the spare is ever retired, and only once it has nothing left.
  claim every write in result {
    if write is :volunteer(change) and change.is_retired and not change.before.is_retired {
      change.before == pair.spare
        and every item in pair.items { item.volunteer == pair.survivor.id }
    }
  }

  // Late items bring no text fields with them.
  claim every write in result {
    if write is :volunteer(change) and account.reopenings > 0 { change.fields.is_empty() }
  }

  // The items that are written are just those that combining the two histories changes.
  claim every write in result {
    if write is :item(change) { is_planned(pair, change) }
  }

  claim every at, before in pair.items {
    after = doubles.combine(pair.items, pair.survivor.id)[at]
    after == before or result.has(:item(ItemWrite { before, after }))
  }

  changes = item_writes(pair)
  if not changes.is_empty() {
    // Doubles go first, since a server may not let one person have a shift twice.
    voids = changes.filter(change => change.after.is_void)
    moves = changes.filter(change => not change.after.is_void)
    return (voids + moves).map(change => Write.item(change))
  }

  if not pair.spare.is_retired {
    return [:volunteer(VolunteerWrite { before: pair.spare, is_retired: true })]
  }

  // The fields were dealt with when the merge first ended, so any that's as it was has been put
  // back.
  if account.reopenings > 0 { return [] }

  // These go last, since a server may not let two active volunteers have the same email. A field
  // that someone has edited since the merge was approved is left as they set it.
  fields = account.fields.filter(change => pair.survivor.get(change.field) == change.before)
  if fields.is_empty() { return [] }
  [
    :volunteer(VolunteerWrite {
      before: pair.survivor,
      is_retired: pair.survivor.is_retired,
      fields,
    }),
  ]
}

pub fn item_writes(pair: Pair) -> List<ItemWrite> {
  claim if result.is_empty() { is_one_history(pair) }
  claim every change in result { is_planned(pair, change) }
  claim every at, before in pair.items {
    after = doubles.combine(pair.items, pair.survivor.id)[at]
    after == before or result.has(ItemWrite { before, after })
  }

  combined = doubles.combine(pair.items, pair.survivor.id)
  var changes = List<ItemWrite>()
  for at, before in pair.items {
    invariant if changes.is_empty() {
      every done in 0..at { combined[done] == pair.items[done] }
    }

    if combined[at] != before { changes.push(ItemWrite { before, after: combined[at] }) }
  }

  changes
}

// Returns the doubles that the merge voided, and whose shift now has nothing that counts. Someone
// voided or removed the other item meanwhile, and only they know whether they meant to drop the
// shift.
pub fn uncovered_doubles(account: Account, pair: Pair) -> List<Item> {
  filled = Set.of(pair.items.filter(item => not item.is_void).filter_map(item => item.slot()))
  pair.items.filter(item => {
    account.voided.has(item.key()) and item.slot() is some(slot) and not filled.has(slot)
  })
}
