// Whose each item is once a merge has been undone, and which items the undo may change.
import ./accounts { Account }
import ./records { Item, ItemKey, VolunteerId }
import ./trades

// Who gets the item by staff's answers, if they bear on it.
pub fn given_to(account: Account, key: ItemKey) -> VolunteerId? {
  account.named_doer(key) else trades.traded_to(account, key) else account.named_owner(key)
}

// An item that's with the spare has been restored already, or was never merged. Only a trade takes
// it from there.
fn is_ours_to_change(account: Account, item: Item) -> Bool {
  (item.volunteer == account.survivor.id
      or trades.traded_to(account, item.key()) == account.survivor.id)
    and not account.left.has(item.key())
}

pub fn owner_afterward(account: Account, item: Item) -> VolunteerId {
  if not is_ours_to_change(account, item) { return item.volunteer }
  if given_to(account, item.key()) is some(owner) { return owner }
  if account.moved.has(item.key()) { account.spare.id } else { item.volunteer }
}

// Whether it's only void because of the merge or its undo, and may be brought back.
pub fn is_revivable(account: Account, item: Item) -> Bool {
  key = item.key()
  item.is_void
    and ((account.voided.has(key) and is_ours_to_change(account, item))
      or (account.superseded.has(key) and not account.left.has(key)))
}
