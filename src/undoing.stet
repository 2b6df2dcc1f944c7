// Works out what's left of an undo from what the server has now, so it can start at any point.
part undo_rules

import ./accounts { Account }
import ./bookkeeping
import ./choices { FieldChange }
import ./doubles
import ./owners
import ./pairs { Pair }
import ./rebookings
import ./records { Field, Item, ItemKey, VolunteerId }
import ./recounts { Recount }
import ./trades
import ./writes { ItemWrite, VolunteerWrite, Write }

// Something that has been added or changed since the merge, which could belong to either person.
pub type Question = item(Item) | changed_signup(Item) | field(Field)

pub type Step = ask(List<Question>) | send(List<Write>) | done

// Read the pair again after each step, until it's done. Its rules are in undo_rules.stet.
pub fn next_step(account: Account, pair: Pair) -> Step {
  proved require account.is_about(pair)
  claim if result is :send(batch) {
    every write in batch { writes.is_made_from(write, pair) }
  }

  // In the end the spare is back, and the survivor has nothing that the merge took from it, unless
  // staff gave it to the survivor in a trade, or agreed to leave it.
  claim if result is :done {
    not pair.spare.is_retired and every item in pair.items {
      item.volunteer != account.survivor.id
        or not account.moved.has(item.key())
        or owners.given_to(account, item.key()) == account.survivor.id
        or account.left.has(item.key())
    }
  }

  claim asks_what_it_must(account, pair, result)
  claim if result is :send(batch) { moves_only_to_owners(account, batch) }
  claim if result is :send(batch) { voids_only_for_rebooking(account, pair, batch) }
  claim if result is :send(batch) { doubles_nothing(account, pair, batch) }
  claim if result is :send(batch) {
    every write in batch {
      if write is :volunteer(change) { is_fair_to(account, change) }
    }
  }

  claim if result is :done { spare_has_its_items(account, pair) }
  claim if result is :done { trades_are_made(account, pair) }
  claim if result is :done { survivor_has_its_fields(account, pair) }
  claim if result is :done { spare_has_its_edits(account, pair) }
  claim if result is :done { loses_no_shift(account, pair) }
  claim if result is :done { rebookings_count_once(account, pair) }
  claim if is_undisturbed(account, pair) { reverses_merge(account, pair, result) }

  questions = open_questions(account, pair)
  proof if is_undisturbed(account, pair) { no_item_is_in_doubt(account, pair) }
  if not questions.is_empty() { return :ask(questions) }

  recount = recounts.decide(account, pair)
  batch =
    in_order(pair.spare.id, volunteer_writes(account, pair), item_writes(account, pair, recount))
  proof batch_doubles_nothing(account, pair, recount, batch)
  proof voids_are_replaced(account, pair, recount, batch)
  proof if batch.is_empty() { no_shift_is_lost(account, pair, recount) }
  proof if is_undisturbed(account, pair) { restoring_reverses(account, pair, recount) }
  if batch.is_empty() { :done } else { :send(batch) }
}

fn open_questions(account: Account, pair: Pair) -> List<Question> {
  claim are_the_due_questions(account, pair, result)

  edited = Field.all.filter(field => is_edited(account, field, pair.survivor.get(field)))
  added = pair.items.filter(item => is_unexplained(account, item))
  changed = trades.in_doubt(account, pair)
  edited.map(field => Question.field(field))
    + added.map(item => Question.item(item))
    + changed.map(item => Question.changed_signup(item))
}

// This is the reverse of a merge's order, and for the same reasons.
fn in_order(spare: VolunteerId, volunteers: [VolunteerWrite], items: [ItemWrite]) -> List<Write> {
  claim every write in result {
    match write {
      :item(change) => items.has(change)
      :volunteer(change) => volunteers.has(change)
    }
  }

  claim every change in items { result.has(:item(change)) }
  claim result.is_empty() == (volunteers.is_empty() and items.is_empty())

  volunteers.map(change => Write.volunteer(change))
    + items.sorted_by(change => Int(turn_of(spare, change))).map(change => Write.item(change))
}

// In this order nobody has a shift twice, and a sign-up's replacement counts as early as it can.
type Turn = void_on_spare | move | revive_for_spare | void_on_survivor | revive_for_survivor

fn turn_of(spare: VolunteerId, change: ItemWrite) -> Turn {
  if change.after.is_void == change.before.is_void { return :move }
  if change.after.is_void {
    if change.before.volunteer == spare { :void_on_spare } else { :void_on_survivor }
  } else {
    if change.after.volunteer == spare { :revive_for_spare } else { :revive_for_survivor }
  }
}

// ## Items

fn is_unexplained(account: Account, item: Item) -> Bool {
  item.volunteer == account.survivor.id and account.first_owner(item.key()) is none
}

fn item_writes(account: Account, pair: Pair, recount: Recount) -> List<ItemWrite> {
  claim every change in result {
    pair.items.has(change.before) and change.after == restored(account, change.before, recount)
  }

  claim every before in pair.items {
    after = restored(account, before, recount)
    after == before or result.has(ItemWrite { before, after })
  }

  pair.items
    .map(before => ItemWrite { before, after: restored(account, before, recount) })
    .filter(change => change.after != change.before)
}

// Returns the item as it should be after the undo. What the merge didn't change is left as it is.
fn restored(account: Account, item: Item, recount: Recount) -> Item {
  Item {
    ..item,
    volunteer: owners.owner_afterward(account, item),
    is_void: recount.leaves_void(item),
  }
}

// ## Fields

fn is_from_merge(account: Account, field: Field, value: Text?) -> Bool {
  account.fields.any(change => change.field == field and change.after == value)
}

fn owner_of_edit(account: Account, field: Field, value: Text?) -> VolunteerId? {
  account.edits.last_where(answer => {
    answer.field == field and answer.value == value and account.involves(answer.owner)
  })?.owner
}

fn is_edited(account: Account, field: Field, value: Text?) -> Bool {
  value != account.survivor.get(field)
    and not is_from_merge(account, field, value)
    and owner_of_edit(account, field, value) is none
}

fn volunteer_writes(account: Account, pair: Pair) -> List<VolunteerWrite> {
  claim every change in result {
    change.before == pair.survivor or change.before == pair.spare
  }

  claim if account.is_about(pair) {
    every change in result { is_fair_to(account, change) }
  }

  claim if result.is_empty() {
    not pair.spare.is_retired and spare_has_its_edits(account, pair)
  }

  claim if result.is_empty()
      and every field in Field.all { not needs_author(account, field, pair.survivor.get(field)) } {
    survivor_has_its_fields(account, pair)
  }

  var batch = List<VolunteerWrite>()
  taken_back =
    Field.all.filter_map(field => survivor_change(account, field, pair.survivor.get(field)))
  if not taken_back.is_empty() {
    batch.push(VolunteerWrite {
      before: pair.survivor,
      is_retired: pair.survivor.is_retired,
      fields: taken_back,
    })
  }

  handed_over = Field.all.filter_map(field => spare_change(account, field, pair.spare.get(field)))
  if pair.spare.is_retired or not handed_over.is_empty() {
    batch.push(VolunteerWrite { before: pair.spare, is_retired: false, fields: handed_over })
  }

  batch
}

// The survivor gets its old value back if the one that it has now is the spare's.
fn survivor_change(account: Account, field: Field, value: Text?) -> FieldChange? {
  original = account.survivor.get(field)
  is_spares =
    is_from_merge(account, field, value) or owner_of_edit(account, field, value) == account.spare.id
  if is_spares and value != original {
    FieldChange { field, before: value, after: original }
  } else {
    none
  }
}

// The spare gets an edit that staff said was its own, unless its field has changed since they did.
fn spare_change(account: Account, field: Field, value: Text?) -> FieldChange? {
  claim every at, answer in account.edits {
    if answer.field == field and is_last_for_spare(account, at) and value == answer.spare_had {
      value == answer.value or result is not none
    }
  }

  answer = try account.edits.last_where(
    answer => answer.field == field and answer.owner == account.spare.id
  )
  if value != answer.spare_had or value == answer.value { return none }
  FieldChange { field, before: value, after: answer.value }
}
