// What a merge writes in its account as it goes, so that it can be reversed from any point.
import ./accounts { Account }
import ./pairs { Pair }
import ./rebookings
import ./records { Item, ItemKey }
import ./trades
import ./writes { Revision, Write }

// Writes down what a merge is about to do to the items of `pair`.
pub fn note(edit account: Account, pair: Pair, batch: [Write]) {
  claim every write in batch {
    if write is :item(_) { can_reverse(account, write) }
  }

  claim if (old account).is_about(pair) and only_merges(pair, batch) {
    keeps_track(old account, account, pair, batch)
  }

  // It doesn't record a move or a void that isn't in the batch.
  claim every key in account.moved {
    (old account).moved.has(key) or any write in batch {
      write is :item(change)
        and change.before.key() == key
        and change.after.volunteer != change.before.volunteer
    }
  }

  claim every key in account.voided {
    (old account).voided.has(key) or any write in batch {
      write is :item(change)
        and change.before.key() == key
        and change.after.is_void != change.before.is_void
    }
  }

  rebookings.note(edit account, pair)

  // An earlier batch may have stopped before it voided these. If someone else voids one later, an
  // undo mustn't take that for the merge's doing. The write that voids a double also files it under
  // the survivor, so one that's still with the spare wasn't voided by the merge either.
  for item in pair.items {
    invariant still_explains(old account, account, pair)

    if not item.is_void or item.volunteer == account.spare.id {
      _ = account.voided.swap_remove(item.key())
      _ = account.kept_for.swap_remove(item.key())
    }
  }

  for at, write in batch {
    invariant if (old account).is_about(pair) and only_merges(pair, batch) {
      still_explains(old account, account, pair)
    }

    invariant every done in 0..at {
      if batch[done] is :item(_) { can_reverse(account, batch[done]) }
    }

    :item(change) = write else continue
    key = change.before.key()
    if not account.items.has(key) {
      account.items[key] = change.before
      if change.before.volunteer == account.survivor.id { account.added.add(key) }
    }

    if change.after.volunteer != change.before.volunteer { account.moved.add(key) }
    if change.after.is_void != change.before.is_void { account.voided.add(key) }
  }

  for double, kept in trades.unattended_keepers(pair.items, account.voided) {
    account.kept_for[double] = kept
  }
}

// Reopens a merge that had ended, for the items that the spare of `pair` has gained since.
pub fn reopen(edit account: Account, pair: Pair) {
  claim account.has_plan_of(old account)
    and account.stage is :merging
    and account.reopenings == (old account).reopenings + 1
  claim identical(account.owners, (old account).owners)
    and identical(account.doers, (old account).doers)
    and account.edits == (old account).edits

  account.stage = :merging
  account.reopenings += 1
  rebookings.note(edit account, pair)
  for item in pair.items_of(pair.survivor) {
    if not item.is_void and item.slot() is some(slot) {
      account.counted_at_reopening[item.key()] = slot
    }
  }

  // Whatever a late item was before, an undo is to give it back as it is now. A void one keeps its
  // past, so that staff are told if it's a double that someone gave back by hand.
  for item in pair.items_of(pair.spare).filter(late => not late.is_void) {
    account.items[item.key()] = item
    _ = account.added.swap_remove(item.key())
  }
}

// Takes back the voids that were noted for these writes of a merge, which never landed. If one of
// those items is void all the same, that's someone else's doing, and an undo mustn't revive it.
pub fn retract_voids(edit account: Account, unmade: [Revision]) {
  claim identical(account, Account { ..old account, voided: account.voided })
  claim every key: ItemKey {
    account.voided.has(key)
      == ((old account).voided.has(key)
        and not unmade.any(revision => revision.subject == :item(key)))
  }

  for revision in unmade {
    if revision.subject is :item(key) { _ = account.voided.swap_remove(key) }
  }
}

// ## What the claims mean

// Whether the account says enough to reverse this write of a merge.
pub spec fn can_reverse(account: Account, write: Write) -> Bool {
  match write {
    :item(change) => {
      key = change.before.key()
      account.items.has(key)
        and (change.after.volunteer == change.before.volunteer or account.moved.has(key))
        and (change.after.is_void == change.before.is_void or account.voided.has(key))
    }
    :volunteer(change) => every field in change.fields { account.fields.has(field) }
  }
}

// Whether the account has the item as it began, and notes all that has happened to it since, except
// for its version. That's so for as long as only this merge and its undo write to it.
pub spec fn explains(account: Account, item: Item) -> Bool {
  key = item.key()
  account.items.get(key) is some(was)
    and not account.added.has(key)
    and account.involves(was.volunteer)
    and item.id == was.id
    and item.content == was.content
    and (not account.moved.has(key) or was.volunteer == account.spare.id)
    and (not account.voided.has(key) or not was.is_void)
    and (item.volunteer == was.volunteer
      or (item.volunteer == account.survivor.id and account.moved.has(key)))
    and (item.is_void == was.is_void
      or (item.volunteer == account.survivor.id and account.voided.has(key)))
}

// Whether each item that `was` explained is explained by `now`, from the same beginning.
spec fn still_explains(was: Account, now: Account, pair: Pair) -> Bool {
  every item in pair.items {
    if explains(was, item) {
      explains(now, item) and now.items.get(item.key()) == was.items.get(item.key())
    }
  }
}

// The same, whichever of the batch's writes land.
pub spec fn keeps_track(was: Account, now: Account, pair: Pair, batch: [Write]) -> Bool {
  still_explains(was, now, pair) and every write in batch {
    if write is :item(change) and explains(was, change.before) { explains(now, change.after) }
  }
}

// Whether all that the batch does to the pair's items is to give them to the survivor and void
// them.
pub spec fn only_merges(pair: Pair, batch: [Write]) -> Bool {
  every write in batch {
    if write is :item(change) {
      pair.items.has(change.before)
        and change.after == Item {
          ..change.before,
          volunteer: pair.survivor.id,
          is_void: change.before.is_void or change.after.is_void,
        }
    }
  }
}
