// The account of one merge, which has all that's needed to finish it or to reverse it.
part old_accounts

import json { Json }
import ./bookkeeping
import ./choices { FieldChange }
import ./pairs { Pair }
import ./records { Field, Item, ItemKey, Slot, Volunteer, VolunteerId }
import ./trades
import ./writes { Revision }

pub type Stage = merging | merged | undoing | undone

pub data Account {
  number: Int,
  server: Text,
  started: Moment,
  stage: Stage = :merging,
  // Both volunteers, as they were when the merge was approved.
  survivor: Volunteer,
  spare: Volunteer,
  // The changes to the survivor that were approved.
  fields: List<FieldChange>,
  // How many times staff have approved more items, which reached the spare after the merge ended.
  reopenings: Size = 0,
  // The items that the two began with, and any later ones that the merge changed, as first seen.
  items: Map<ItemKey, Item>,
  // The later ones that were first seen on the survivor, and so may be either person's.
  added: Set<ItemKey> = Set(),
  // The items that counted on the survivor when the merge was reopened, and what each was for.
  counted_at_reopening: Map<ItemKey, Slot> = Map(),
  // The items that the merge took from the spare, and those that it voided, or was about to.
  moved: Set<ItemKey> = Set(),
  voided: Set<ItemKey> = Set(),
  // For each sign-up that it voided in favor of an unattended one, the one that it kept.
  kept_for: Map<ItemKey, ItemKey> = Map(),
  // What came in place of each kept sign-up that a later merge's undo traded away.
  stand_ins: Map<ItemKey, ItemKey> = Map(),
  // The sign-ups with which the spare booked a shift again after the merge had taken one for it.
  // They're numbered from 1, in the order they were seen.
  rebooked: Map<ItemKey, Size> = Map(),
  // The sign-ups that another superseded for that reason, so that an undo voided them or kept them
  // void, or was about to.
  superseded: Set<ItemKey> = Set(),
  // The latest batch of writes, any of which may still be on its way to the server.
  in_flight: List<Revision> = [],
  // What staff answered during an undo: whose each added item is, who attended or canceled each
  // kept sign-up, whose each edit is, and which items to leave because the server won't restore
  // them.
  owners: Map<ItemKey, VolunteerId> = Map(),
  doers: Map<ItemKey, VolunteerId> = Map(),
  edits: List<Edit> = [],
  left: Set<ItemKey> = Set(),
  // The number of the latest merge when this one was undone. Older accounts don't have it.
  undone_after: Int? = none,
  // If so, all that's left is what `forgotten` keeps.
  is_forgotten: Bool = false,
} where survivor.id != spare.id and (undone_after else number) >= number

// A value that one of the survivor's fields was given after the merge.
pub data Edit { field: Field, value: Text?, owner: VolunteerId, spare_had: Text? }

pub Account is Json {
  is_saved = true
  version = 2
  superseded as "dropped"
  fn upgrade(take old: AccountV1) -> Account { old.upgraded() }
}

pub fn Account.new(
  number: Int,
  server: Str,
  started: Moment,
  pair: Pair,
  fields: [FieldChange],
) -> Account {
  claim result.survivor == pair.survivor and result.spare == pair.spare
  claim result.fields == fields
  claim every item in pair.items {
    bookkeeping.explains(result, item) and result.items.get(item.key()) == item
  }

  claim result.owners.is_empty() and result.edits.is_empty() and result.left.is_empty()
  claim result.doers.is_empty() and result.rebooked.is_empty() and result.superseded.is_empty()

  Account {
    number,
    server,
    started,
    survivor: pair.survivor,
    spare: pair.spare,
    fields,
    items: Map.of(pair.items, item => (item.key(), item)),
  }
}

// Returns the account without anyone's details. It still says which id went into which and how that
// ended, since marks, stranded bookings and triage all follow chains of merges through it. It also
// keeps its number from being given out again.
pub fn Account.forgotten(self) -> Account {
  claim result.is_forgotten and result.has_no_details()
  claim result.number == @number and result.reopenings == @reopenings and result.has_link_of(self)

  Account {
    number: @number,
    server: @server,
    started: @started,
    stage: @stage,
    survivor: nameless(@survivor.id),
    spare: nameless(@spare.id),
    fields: [],
    reopenings: @reopenings,
    items: Map(),
    is_forgotten: true,
  }
}

pub spec fn Account.has_no_details(self) -> Bool {
  (every field: Field { @survivor.get(field) is none and @spare.get(field) is none })
    and @fields.is_empty()
    and @edits.is_empty()
    and @items.is_empty()
    and @added.is_empty()
    and @counted_at_reopening.is_empty()
    and @moved.is_empty()
    and @voided.is_empty()
    and @kept_for.is_empty()
    and @stand_ins.is_empty()
    and @rebooked.is_empty()
    and @superseded.is_empty()
    and @in_flight.is_empty()
    and @owners.is_empty()
    and @doers.is_empty()
    and @left.is_empty()
}

// Whether the two agree about which id went into which, and how that stands.
pub spec fn Account.has_link_of(self, other: Account) -> Bool {
  @survivor.id == other.survivor.id and @spare.id == other.spare.id and @stage == other.stage
}

// Only its id means anything.
fn nameless(id: VolunteerId) -> Volunteer {
  Volunteer {
    id,
    version: 0,
    is_retired: false,
    registered: Moment.epoch(),
    updated: Moment.epoch(),
  }
}

pub fn Account.involves(self, id: VolunteerId) -> Bool { @survivor.id == id or @spare.id == id }

pub spec fn Account.is_about(self, pair: Pair) -> Bool {
  @survivor.id == pair.survivor.id and @spare.id == pair.spare.id
}

// Whether the two are accounts of one approval, though either may have got further.
pub spec fn Account.has_plan_of(self, other: Account) -> Bool {
  @number == other.number
    and @survivor == other.survivor
    and @spare == other.spare
    and @fields == other.fields
}

// Whether they also agree about all that the merge did.
pub spec fn Account.has_record_of(self, other: Account) -> Bool {
  @has_plan_of(other)
    and identical(@items, other.items)
    and identical(@added, other.added)
    and identical(@counted_at_reopening, other.counted_at_reopening)
    and identical(@moved, other.moved)
    and identical(@voided, other.voided)
    and identical(@kept_for, other.kept_for)
}

// Whose staff said an item is. A file that names anyone else has been damaged, so that's no answer.
pub fn Account.named_owner(self, key: ItemKey) -> VolunteerId? {
  owner = try @owners.get(key)
  if @involves(owner) { owner } else { none }
}

pub fn Account.named_doer(self, key: ItemKey) -> VolunteerId? {
  doer = try @doers.get(key)
  if @involves(doer) { doer } else { none }
}

// Whose the item was at first. Only staff can say, unless it was the survivor's own or the merge
// moved it.
pub fn Account.first_owner(self, key: ItemKey) -> VolunteerId? {
  was = @items.get(key) else return @named_owner(key)
  if @moved.has(key) { return @spare.id }
  if was.volunteer == @survivor.id and not @added.has(key) {
    @survivor.id
  } else {
    @named_owner(key)
  }
}

// Whether the merge took the item from the spare, and nobody else has voided it.
pub fn Account.took(self, item: Item) -> Bool {
  @moved.has(item.key()) and (not item.is_void or @voided.has(item.key()))
}

pub fn Account.is_unfinished(self) -> Bool { @stage is :merging | :undoing }

pub fn Account.command_to_finish(self) -> Text {
  if @stage is :undoing { return "volunteer-merge undo {@number}" }
  "volunteer-merge merge {@survivor.id} {@spare.id}"
}
