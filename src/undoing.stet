// Works out what's left of an undo from what the server has now, so it can start at any point.
import ./accounts { Account }
import ./choices { FieldChange }
import ./doubles
import ./merging
import ./pairs { Pair }
import ./records { Field, Item, ItemKey, Slot, VolunteerId }
import ./writes { ItemWrite, VolunteerWrite, Write }

// Something that the survivor has gained since the merge, which could belong to either person.
pub type Question = item(Item) | field(Field)

pub type Step = ask(List<Question>) | send(List<Write>) | done

// Whether the survivor has the item, though it wasn't its own at the approval, the merge didn't
// move it there, and nobody has said whose it is.
spec fn needs_owner(account: Account, item: Item) -> Bool {
  key = item.key()
  first_owner = account.items.get(key)?.volunteer
  item.volunteer == account.survivor.id
    and not (first_owner == account.survivor.id and not account.added.has(key))
    and not (first_owner is not none and account.moved.has(key))
    and account.owners.get(key) != account.survivor.id
    and account.owners.get(key) != account.spare.id
}

// Whether a value of the survivor's is neither its old one nor the merge's, and nobody has said
// whose it is.
spec fn needs_author(account: Account, field: Field, value: Text?) -> Bool {
  value != account.survivor.get(field)
    and not was_merged_in(account, field, value)
    and not was_named(account, field, value, account.survivor.id)
    and not was_named(account, field, value, account.spare.id)
}

spec fn was_merged_in(account: Account, field: Field, value: Text?) -> Bool {
  any change in account.fields { change.field == field and change.after == value }
}

spec fn was_named(account: Account, field: Field, value: Text?, owner: VolunteerId) -> Bool {
  any answer in account.edits {
    answer.field == field and answer.value == value and answer.owner == owner
  }
}

// An undo retires nobody. The survivor only loses a value that's the merge's or that staff said is
// the spare's, and gets its old one back. The spare only gets a value that staff said is its own.
spec fn is_fair_to(account: Account, write: VolunteerWrite) -> Bool {
  (write.before.is_retired or not write.is_retired) and every change in write.fields {
    field = change.field
    held = write.before.get(field)
    if write.before.id == account.survivor.id {
      change.after == account.survivor.get(field)
        and (was_merged_in(account, field, held)
          or was_named(account, field, held, account.spare.id))
    } else {
      was_named(account, field, change.after, account.spare.id)
    }
  }
}

// Whether the pair has this item once the batch has been written.
spec fn is_left_by(batch: [Write], pair: Pair, item: Item) -> Bool {
  (any write in batch { write is :item(change) and change.after == item })
    or (pair.items.has(item)
      and every write in batch { not (write is :item(change) and change.before == item) })
}

spec fn is_no_new_double(account: Account, first: Item, second: Item) -> Bool {
  first.key() == second.key()
    or first.volunteer != second.volunteer
    or not doubles.are_doubles(first, second)
    or (counts_as_before(account, first) and counts_as_before(account, second))
}

spec fn counts_as_before(account: Account, item: Item) -> Bool {
  account.items.get(item.key()) is some(was)
    and not account.added.has(item.key())
    and was.volunteer == item.volunteer
    and doubles.are_doubles(was, item)
}

// Read the pair again after each step, until it's done.
pub fn next_step(account: Account, pair: Pair) -> Step {
  proved require account.is_about(pair)
  claim if result is :send(batch) {
    every write in batch { writes.is_made_from(write, pair) }
  }

  // The undo neither writes nor ends while there's an added item that nobody was asked about.
  claim result is :ask(_) or every item in pair.items {
    item.volunteer != account.survivor.id
      or account.items.has(item.key())
      or account.owners.has(item.key())
  }

  // In the end the spare is back, and the survivor has nothing that the merge took from it, unless
  // staff agreed to leave it.
  claim if result is :done {
    not pair.spare.is_retired and every item in pair.items {
      item.volunteer != account.survivor.id
        or not account.moved.has(item.key())
        or account.left.has(item.key())
    }
  }

  // Staff are asked about each added item and each edited field, and about nothing else.
  claim every item in pair.items {
    needs_owner(account, item) == (result is :ask(questions) and questions.has(:item(item)))
  }

  claim every field in Field.all {
    needs_author(account, field, pair.survivor.get(field))
      == (result is :ask(questions) and questions.has(:field(field)))
  }

  claim if result is :ask(questions) {
    not questions.is_empty() and every question in questions {
      if question is :item(item) { pair.items.has(item) }
    }
  }

  // An item only changes hands if the merge took it from the spare, or staff said it's the spare's.
  claim if result is :send(batch) {
    every write in batch {
      if write is :item(change) and change.after.volunteer != change.before.volunteer {
        key = change.before.key()
        change.after.volunteer == account.spare.id
          and (account.moved.has(key) or account.owners.get(key) == account.spare.id)
      }
    }
  }

  // In the end the survivor has no item that staff said is the spare's, unless they agreed to leave
  // it.
  claim if result is :done {
    every item in pair.items {
      if account.owners.get(item.key()) == account.spare.id {
        item.volunteer == account.spare.id or account.left.has(item.key())
      }
    }
  }

  // In the end each of the survivor's fields is as it was, or has an edit that staff said is its
  // own.
  claim if result is :done {
    every field in Field.all {
      value = pair.survivor.get(field)
      value == account.survivor.get(field) or was_named(account, field, value, account.survivor.id)
    }
  }

  // In the end the spare has the last edit of each field that staff said is its own, unless that
  // field has changed since they did.
  claim if result is :done {
    every at, answer in account.edits {
      is_last = every later_at, later in account.edits {
        later_at <= at or later.field != answer.field or later.owner != account.spare.id
      }

      if answer.owner == account.spare.id and is_last {
        pair.spare.get(answer.field) == answer.value
          or pair.spare.get(answer.field) != answer.spare_had
      }
    }
  }

  claim if result is :send(batch) {
    every write in batch {
      if write is :volunteer(change) { is_fair_to(account, change) }
    }
  }

  // A revived item only shares its shift with another if their owner had both before the merge.
  claim if result is :send(batch) {
    every write in batch {
      if write is :item(change) and change.before.is_void and not change.after.is_void {
        every other: Item {
          if is_left_by(batch, pair, other) { is_no_new_double(account, change.after, other) }
        }
      }
    }
  }

  // In the end a double that the merge voided is only still void on the survivor if the shift
  // counts for them by another item, or staff agreed to leave it.
  claim if result is :done {
    every item in pair.items {
      if item.is_void and account.voided.has(item.key()) and item.volunteer == account.survivor.id {
        account.left.has(item.key()) or any other in pair.items {
          other.volunteer == item.volunteer
            and doubles.are_doubles(Item { ..item, is_void: false }, other)
        }
      }
    }
  }

  added = pair.items.filter(item => is_unexplained(account, item))
  edited = Field.all.filter(field => is_edited(account, field, pair.survivor.get(field)))
  if not added.is_empty() or not edited.is_empty() {
    return :ask(edited.map(field => Question.field(field)) + added.map(item => Question.item(item)))
  }

  batch = next_batch(account, pair)
  if batch.is_empty() { :done } else { :send(batch) }
}

// This is the reverse of a merge's order, and for the same reasons.
fn next_batch(account: Account, pair: Pair) -> List<Write> {
  claim every write in result {
    match write {
      :item(change) => item_writes(account, pair).has(change)
      :volunteer(change) => volunteer_writes(account, pair).has(change)
    }
  }

  claim every change in item_writes(account, pair) { result.has(:item(change)) }
  claim every change in volunteer_writes(account, pair) { result.has(:volunteer(change)) }

  changes = item_writes(account, pair)
  moves = changes.filter(change => change.after.is_void == change.before.is_void)
  revived = changes.filter(change => change.after.is_void != change.before.is_void)
  volunteer_writes(account, pair).map(change => Write.volunteer(change))
    + (moves + revived).map(change => Write.item(change))
}

// ## Items

fn is_unexplained(account: Account, item: Item) -> Bool {
  item.volunteer == account.survivor.id
    and not is_on_record(account, item.key())
    and account.named_owner(item.key()) is none
}

// Whether the account says how the survivor came by the item: it was its own, or the merge moved
// it.
fn is_on_record(account: Account, key: ItemKey) -> Bool {
  was = account.items.get(key) else return false
  account.moved.has(key) or (was.volunteer == account.survivor.id and not account.added.has(key))
}

fn item_writes(account: Account, pair: Pair) -> List<ItemWrite> {
  claim every change in result {
    pair.items.has(change.before)
      and change.after == restored(account, change.before, revivals(account, pair))
  }

  claim every before in pair.items {
    after = restored(account, before, revivals(account, pair))
    after == before or result.has(ItemWrite { before, after })
  }

  revived = revivals(account, pair)
  pair.items
    .map(before => ItemWrite { before, after: restored(account, before, revived) })
    .filter(change => change.after != change.before)
}

// Returns the item as it should be after the undo. What the merge didn't change is left as it is.
fn restored(account: Account, item: Item, revived: Set<ItemKey>) -> Item {
  Item {
    ..item,
    volunteer: owner_afterward(account, item),
    is_void: item.is_void and not revived.has(item.key()),
  }
}

// If nothing happens between a merge and its undo, each item ends up exactly as it began.
pub proof fn undo_reverses_merge(fresh: Account, pair: Pair, at: Size) {
  require fresh.survivor == pair.survivor and fresh.spare == pair.spare
  require fresh.moved.is_empty()
    and fresh.voided.is_empty()
    and fresh.owners.is_empty()
    and fresh.left.is_empty()
  require at < pair.items.size
  require pair.items[at].volunteer == pair.survivor.id or pair.items[at].volunteer == pair.spare.id

  spec account = noted(fresh, pair)
  claim restored(account, doubles.combine(pair.items, pair.survivor.id)[at], account.voided)
    == pair.items[at]
}

// The account as a merge saves it with its first batch.
fn noted(fresh: Account, pair: Pair) -> Account {
  var account = fresh
  account.note(pair, merging.next_batch(fresh, pair))
  account
}

// An item that's with the spare has been restored already, or was never merged.
fn is_ours_to_change(account: Account, item: Item) -> Bool {
  item.volunteer == account.survivor.id and not account.left.has(item.key())
}

fn owner_afterward(account: Account, item: Item) -> VolunteerId {
  if not is_ours_to_change(account, item) { return item.volunteer }
  if account.moved.has(item.key()) { return account.spare.id }
  account.named_owner(item.key()) else item.volunteer
}

// One person's slot for a shift.
data Seat { owner: VolunteerId, slot: Slot }

fn seat_afterward(account: Account, item: Item) -> Seat? {
  Seat { owner: owner_afterward(account, item), slot: try item.slot() }
}

fn is_voided_by_merge(account: Account, item: Item) -> Bool {
  item.is_void and account.voided.has(item.key()) and is_ours_to_change(account, item)
}

spec fn will_count(revived: Set<ItemKey>, item: Item) -> Bool {
  not item.is_void or revived.has(item.key())
}

spec fn share_seat(account: Account, first: Item, second: Item) -> Bool {
  seat_afterward(account, first) is some(seat) and seat_afterward(account, second) == seat
}

spec fn shares_only_as_before(account: Account, pair: Pair, revived: Set<ItemKey>) -> Bool {
  every i, item in pair.items {
    every j, other in pair.items {
      if i != j
          and revived.has(item.key())
          and will_count(revived, other)
          and share_seat(account, item, other) {
        counted_before(account, item) and counted_before(account, other)
      }
    }
  }
}

spec fn is_displaced(account: Account, pair: Pair, revived: Set<ItemKey>, item: Item) -> Bool {
  any other in pair.items {
    will_count(revived, other)
      and share_seat(account, item, other)
      and not (counted_before(account, item) and counted_before(account, other))
  }
}

// Returns the doubles to bring back. Two items may only share a seat if both had it before.
fn revivals(account: Account, pair: Pair) -> Set<ItemKey> {
  claim every item in pair.items {
    if result.has(item.key()) { is_voided_by_merge(account, item) }
  }

  claim shares_only_as_before(account, pair, result)
  claim every item in pair.items {
    if is_voided_by_merge(account, item) and not result.has(item.key()) {
      is_displaced(account, pair, result, item)
    }
  }

  counting = pair.items.filter(item => not item.is_void)
  newcomers = counting.filter(item => not counted_before(account, item))
  var filled = Set.of(counting.filter_map(item => seat_afterward(account, item)))
  var taken = Set.of(newcomers.filter_map(item => seat_afterward(account, item)))
  var revived = Set<ItemKey>()
  for at, item in pair.items {
    invariant every i, other in pair.items {
      if revived.has(other.key()) { i < at and is_voided_by_merge(account, other) }
    }

    invariant every other in pair.items {
      if will_count(revived, other) and seat_afterward(account, other) is some(seat) {
        filled.has(seat) and (counted_before(account, other) or taken.has(seat))
      }
    }

    invariant every seat in filled {
      any other in pair.items {
        will_count(revived, other) and seat_afterward(account, other) == seat
      }
    }

    invariant every seat in taken {
      any other in pair.items {
        will_count(revived, other)
          and seat_afterward(account, other) == seat
          and not counted_before(account, other)
      }
    }

    invariant shares_only_as_before(account, pair, revived)
    invariant every i in 0..at {
      if is_voided_by_merge(account, pair.items[i]) and not revived.has(pair.items[i].key()) {
        is_displaced(account, pair, revived, pair.items[i])
      }
    }

    if not is_voided_by_merge(account, item) { continue }
    if seat_afterward(account, item) is some(seat) {
      is_newcomer = not counted_before(account, item)
      if taken.has(seat) or (is_newcomer and filled.has(seat)) { continue }
      filled.add(seat)
      if is_newcomer { taken.add(seat) }
    }

    revived.add(item.key())
  }

  revived
}

// Whether the item counted before the merge for the same person and shift as it will afterward.
fn counted_before(account: Account, item: Item) -> Bool {
  was = account.items.get(item.key()) else return false
  not was.is_void
    and not account.added.has(item.key())
    and was.volunteer == owner_afterward(account, item)
    and was.slot() == item.slot()
}

// ## Fields

fn is_from_merge(account: Account, field: Field, value: Text?) -> Bool {
  account.fields.any(change => change.field == field and change.after == value)
}

fn owner_of_edit(account: Account, field: Field, value: Text?) -> VolunteerId? {
  account.edits.last_where(answer => {
    answer.field == field and answer.value == value and account.involves(answer.owner)
  })?.owner
}

fn is_edited(account: Account, field: Field, value: Text?) -> Bool {
  value != account.survivor.get(field)
    and not is_from_merge(account, field, value)
    and owner_of_edit(account, field, value) is none
}

fn volunteer_writes(account: Account, pair: Pair) -> List<VolunteerWrite> {
  var batch = List<VolunteerWrite>()
  taken_back =
    Field.all.filter_map(field => survivor_change(account, field, pair.survivor.get(field)))
  if not taken_back.is_empty() {
    batch.push(VolunteerWrite {
      before: pair.survivor,
      is_retired: pair.survivor.is_retired,
      fields: taken_back,
    })
  }

  handed_over = Field.all.filter_map(field => spare_change(account, field, pair.spare.get(field)))
  if pair.spare.is_retired or not handed_over.is_empty() {
    batch.push(VolunteerWrite { before: pair.spare, is_retired: false, fields: handed_over })
  }

  batch
}

// The survivor gets its old value back if the one that it has now is the spare's.
fn survivor_change(account: Account, field: Field, value: Text?) -> FieldChange? {
  original = account.survivor.get(field)
  is_spares =
    is_from_merge(account, field, value) or owner_of_edit(account, field, value) == account.spare.id
  if is_spares and value != original {
    FieldChange { field, before: value, after: original }
  } else {
    none
  }
}

// The spare gets an edit that staff said was its own, unless its field has changed since they did.
fn spare_change(account: Account, field: Field, value: Text?) -> FieldChange? {
  answer = try account.edits.last_where(
    answer => answer.field == field and answer.owner == account.spare.id
  )
  if value != answer.spare_had or value == answer.value { return none }
  FieldChange { field, before: value, after: answer.value }
}
