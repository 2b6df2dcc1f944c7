// The rules that an undo's steps are proved to keep, and the lemmas that show it.
part of undoing

// ## Asking

// Staff are asked about each added item, changed sign-up and edited field, and about nothing else.
spec fn asks_what_it_must(account: Account, pair: Pair, step: Step) -> Bool {
  questions: [Question] = if step is :ask(asked) { asked } else { [] }
  (step is :ask(_)) == (questions.size > 0) and are_the_due_questions(account, pair, questions)
}

spec fn are_the_due_questions(account: Account, pair: Pair, questions: [Question]) -> Bool {
  (every item in pair.items { needs_owner(account, item) == questions.has(:item(item)) })
    and (every item in pair.items {
      needs_doer(account, item) == questions.has(:changed_signup(item))
    })
    and (every field in Field.all {
      needs_author(account, field, pair.survivor.get(field)) == questions.has(:field(field))
    })
    and every question in questions {
      if question is :item(item) | :changed_signup(item) { pair.items.has(item) }
    }
}

// Whether the survivor has the item, though it wasn't its own at the approval, the merge didn't
// move it there, and nobody has said whose it is.
spec fn needs_owner(account: Account, item: Item) -> Bool {
  key = item.key()
  first_owner = account.items.get(key)?.volunteer
  item.volunteer == account.survivor.id
    and not (first_owner == account.survivor.id and not account.added.has(key))
    and not (first_owner is not none and account.moved.has(key))
    and account.owners.get(key) != account.survivor.id
    and account.owners.get(key) != account.spare.id
}

// Whether the survivor has a sign-up that was kept for both, someone has since marked it attended
// or canceled it, and nobody has said whose doing that was.
spec fn needs_doer(account: Account, item: Item) -> Bool {
  key = item.key()
  item.volunteer == account.survivor.id
    and trades.was_kept_for_both(account, key)
    and (item.is_attended() or (item.is_void and not account.voided.has(key)))
    and account.doers.get(key) != account.survivor.id
    and account.doers.get(key) != account.spare.id
}

// Whether a value of the survivor's is neither its old one nor the merge's, and nobody has said
// whose it is.
spec fn needs_author(account: Account, field: Field, value: Text?) -> Bool {
  value != account.survivor.get(field)
    and not was_merged_in(account, field, value)
    and not was_named(account, field, value, account.survivor.id)
    and not was_named(account, field, value, account.spare.id)
}

spec fn was_merged_in(account: Account, field: Field, value: Text?) -> Bool {
  any change in account.fields { change.field == field and change.after == value }
}

spec fn was_named(account: Account, field: Field, value: Text?, owner: VolunteerId) -> Bool {
  any answer in account.edits {
    answer.field == field and answer.value == value and answer.owner == owner
  }
}

// ## Owners

// An item only changes hands as staff's answers say, or else goes back to the spare because the
// merge took it.
spec fn moves_only_to_owners(account: Account, batch: [Write]) -> Bool {
  every write in batch {
    if write is :item(change) and change.after.volunteer != change.before.volunteer {
      key = change.before.key()
      is_spares = account.moved.has(key) or account.owners.get(key) == account.spare.id
      (is_spares and change.after.volunteer == account.spare.id)
        or account.doers.get(key) == change.after.volunteer
        or trades.traded_to(account, key) == change.after.volunteer
    }
  }
}

// The spare has each item that staff said is its own, unless it was then traded, or they agreed to
// leave it.
spec fn spare_has_its_items(account: Account, pair: Pair) -> Bool {
  every item in pair.items {
    key = item.key()
    if account.owners.get(key) == account.spare.id and owner_by_trade(account, key) is none {
      item.volunteer == account.spare.id or account.left.has(key)
    }
  }
}

// The spare has each kept sign-up that it attended or canceled, and whoever gave one up has its
// double, unless staff agreed to leave it.
spec fn trades_are_made(account: Account, pair: Pair) -> Bool {
  every item in pair.items {
    key = item.key()
    if owner_by_trade(account, key) is some(owner)
        and account.doers.get(key) != account.survivor.id {
      item.volunteer == owner or account.left.has(key)
    }
  }
}

spec fn owner_by_trade(account: Account, key: ItemKey) -> VolunteerId? {
  account.named_doer(key) else trades.traded_to(account, key)
}

// ## Fields

// Each of the survivor's fields is as it was, or has an edit that staff said is its own.
spec fn survivor_has_its_fields(account: Account, pair: Pair) -> Bool {
  every field in Field.all {
    value = pair.survivor.get(field)
    value == account.survivor.get(field) or was_named(account, field, value, account.survivor.id)
  }
}

// The spare has the last edit of each field that staff said is its own, unless that field has
// changed since they did.
spec fn spare_has_its_edits(account: Account, pair: Pair) -> Bool {
  every at, answer in account.edits {
    value = pair.spare.get(answer.field)
    if is_last_for_spare(account, at) { value == answer.value or value != answer.spare_had }
  }
}

spec fn is_last_for_spare(account: Account, at: Int) -> Bool {
  account.edits.get(at) is some(answer)
    and answer.owner == account.spare.id
    and every i, later in account.edits {
      i <= at or later.field != answer.field or later.owner != account.spare.id
    }
}

// An undo retires nobody. The survivor only loses a value that's the merge's or that staff said is
// the spare's, and gets its old one back. The spare only gets a value that staff said is its own.
spec fn is_fair_to(account: Account, write: VolunteerWrite) -> Bool {
  (write.before.is_retired or not write.is_retired) and every change in write.fields {
    field = change.field
    held = write.before.get(field)
    if write.before.id == account.survivor.id {
      change.after == account.survivor.get(field)
        and (was_merged_in(account, field, held)
          or was_named(account, field, held, account.spare.id))
    } else {
      was_named(account, field, change.after, account.spare.id)
    }
  }
}

// ## Doubles

// Whatever counted before a batch still counts after it, except for a sign-up of the spare's for a
// shift that it booked again. The spare is then left with another, which is attended if that was.
spec fn voids_only_for_rebooking(account: Account, pair: Pair, batch: [Write]) -> Bool {
  every write in batch {
    if write is :item(change) and change.after.is_void and not change.before.is_void {
      change.after.volunteer == account.spare.id
        and is_rebooked(account, pair, change.before)
        and any kept: Item {
          is_left_by(batch, pair, kept) and replaces(account, kept, change.before)
        }
    }
  }
}

spec fn is_rebooked(account: Account, pair: Pair, item: Item) -> Bool {
  item.kind() is :signup and any newer in pair.items {
    account.rebooked.has(newer.key()) and newer.slot() == item.slot()
  }
}

spec fn replaces(account: Account, kept: Item, other: Item) -> Bool {
  kept.volunteer == account.spare.id
    and not kept.is_void
    and kept.slot() == other.slot()
    and (kept.is_attended() or not other.is_attended())
}

// A sign-up with which the spare booked a shift again never counts beside another, unless staff
// agreed to leave one for that shift.
spec fn rebookings_count_once(account: Account, pair: Pair) -> Bool {
  every newer in pair.items {
    every other in pair.items {
      if newer.kind() is :signup
          and account.rebooked.has(newer.key())
          and newer.volunteer == account.spare.id
          and other.volunteer == account.spare.id
          and doubles.are_doubles(newer, other) {
        other == newer or any stuck in pair.items {
          account.left.has(stuck.key()) and stuck.slot() == newer.slot()
        }
      }
    }
  }
}

// A revived item only shares its shift with another if their owner had both before the merge, or
// both counted on the survivor when the merge was reopened.
spec fn doubles_nothing(account: Account, pair: Pair, batch: [Write]) -> Bool {
  every write in batch {
    if write is :item(change) and change.before.is_void and not change.after.is_void {
      every other: Item {
        if is_left_by(batch, pair, other) { is_no_new_double(account, change.after, other) }
      }
    }
  }
}

// A double that the merge voided is only still void on the survivor if the shift counts for them by
// another item, or staff agreed to leave it.
spec fn loses_no_shift(account: Account, pair: Pair) -> Bool {
  every item in pair.items {
    if item.is_void and account.voided.has(item.key()) and item.volunteer == account.survivor.id {
      account.left.has(item.key()) or any other in pair.items {
        other.volunteer == item.volunteer
          and doubles.are_doubles(Item { ..item, is_void: false }, other)
      }
    }
  }
}

// Whether the pair has this item once the batch has been written.
spec fn is_left_by(batch: [Write], pair: Pair, item: Item) -> Bool {
  (any write in batch { write is :item(change) and change.after == item })
    or (pair.items.has(item)
      and every write in batch { not (write is :item(change) and change.before == item) })
}

spec fn is_no_new_double(account: Account, first: Item, second: Item) -> Bool {
  first.key() == second.key()
    or first.volunteer != second.volunteer
    or not doubles.are_doubles(first, second)
    or (counts_as_before(account, first) and counts_as_before(account, second))
    or (account.counted_at_reopening.get(first.key()) == first.slot()
      and account.counted_at_reopening.get(second.key()) == second.slot())
}

spec fn counts_as_before(account: Account, item: Item) -> Bool {
  account.items.get(item.key()) is some(was)
    and not account.added.has(item.key())
    and was.volunteer == item.volunteer
    and doubles.are_doubles(was, item)
}

// ## Reversing a merge

// Nobody else has changed or added an item since the merge was approved.
spec fn is_undisturbed(account: Account, pair: Pair) -> Bool {
  account.owners.is_empty()
    and account.doers.is_empty()
    and account.left.is_empty()
    and account.rebooked.is_empty()
    and account.superseded.is_empty()
    and (every item in pair.items { bookkeeping.explains(account, item) })
    and every _, kept in account.kept_for {
      account.items.get(kept) is some(was) and not was.is_void and not was.is_attended()
    }
}

// Nothing is asked about items, and each is exactly as it began once the step has been taken.
spec fn reverses_merge(account: Account, pair: Pair, step: Step) -> Bool {
  match step {
    :ask(questions) => every question in questions { question is :field(_) }
    :send(batch) => every item: Item {
      if is_left_by(batch, pair, item) { is_as_it_began(account, item) }
    }
    :done => every item in pair.items { is_as_it_began(account, item) }
  }
}

// The account still explains it, so an undo that's cut off can go on.
spec fn is_as_it_began(account: Account, item: Item) -> Bool {
  account.items.get(item.key()) is some(was)
    and item == Item { ..was, version: item.version }
    and bookkeeping.explains(account, item)
}

// ## Lemmas
// Unlike the rules above, these speak of the code's own helpers.

// The batch writes just the items that aren't yet as they should be.
spec fn restores_all(account: Account, pair: Pair, recount: Recount, batch: [Write]) -> Bool {
  (every write in batch {
    if write is :item(change) {
      pair.items.has(change.before) and change.after == restored(account, change.before, recount)
    }
  })
    and every before in pair.items {
      after = restored(account, before, recount)
      after == before or batch.has(:item(ItemWrite { before, after }))
    }
}

proof fn voids_are_replaced(account: Account, pair: Pair, recount: Recount, batch: [Write]) {
  require restores_all(account, pair, recount, batch)
  require recount.is_right(account, pair)
  claim voids_only_for_rebooking(account, pair, batch)

  // The one that's kept has no rival left to displace it.
  prove every kept in pair.items {
    if rebookings.is_spares_booking(account, kept)
        and rebookings.is_contested(account, pair, kept.slot())
        and not recount.superseded.has(kept.key()) {
      recount.will_count(kept)
    }
  }

  prove every item in pair.items { is_left_by(batch, pair, restored(account, item, recount)) }
}

proof fn batch_doubles_nothing(account: Account, pair: Pair, recount: Recount, batch: [Write]) {
  require recount.is_right(account, pair)
  require restores_all(account, pair, recount, batch)
  claim doubles_nothing(account, pair, batch)

  prove every item in pair.items {
    every other in pair.items {
      if recount.revived.has(item.key()) {
        is_no_new_double(
          account,
          restored(account, item, recount),
          restored(account, other, recount),
        )
      }
    }
  }
}

proof fn no_shift_is_lost(account: Account, pair: Pair, recount: Recount) {
  require recount.is_right(account, pair)
  require every item in pair.items { restored(account, item, recount) == item }
  claim loses_no_shift(account, pair)
}

proof fn no_item_is_in_doubt(account: Account, pair: Pair) {
  require is_undisturbed(account, pair)
  claim every item in pair.items { not needs_owner(account, item) }
  claim every item in pair.items { not needs_doer(account, item) }
}

proof fn restoring_reverses(account: Account, pair: Pair, recount: Recount) {
  require account.is_about(pair) and is_undisturbed(account, pair)
  require recount.is_right(account, pair)
  claim every item in pair.items { is_as_it_began(account, restored(account, item, recount)) }
}
