// Reads the accounts that were saved before a merge noted its kept sign-ups and its rebookings.
part of accounts

data AccountV1 {
  number: Int,
  server: Text,
  started: Moment,
  stage: Stage = :merging,
  survivor: Volunteer,
  spare: Volunteer,
  fields: List<FieldChange>,
  reopenings: Size = 0,
  items: Map<ItemKey, Item>,
  added: Set<ItemKey> = Set(),
  counted_at_reopening: Map<ItemKey, Slot> = Map(),
  moved: Set<ItemKey> = Set(),
  voided: Set<ItemKey> = Set(),
  in_flight: List<Revision> = [],
  owners: Map<ItemKey, VolunteerId> = Map(),
  edits: List<Edit> = [],
  left: Set<ItemKey> = Set(),
  undone_after: Int? = none,
  is_forgotten: Bool = false,
} where survivor.id != spare.id and (undone_after else number) >= number

pub AccountV1 is Json

// Works out both from the items, which are as they were first seen, and in that order.
fn AccountV1.upgraded(take self) -> Account {
  kept_for = unattended_keepers(@items.values(), @voided)
  rebooked = @likely_rebookings()
  Account {
    number: @number,
    server: @server,
    started: @started,
    stage: @stage,
    survivor: @survivor,
    spare: @spare,
    fields: @fields,
    reopenings: @reopenings,
    items: @items,
    added: @added,
    counted_at_reopening: @counted_at_reopening,
    moved: @moved,
    voided: @voided,
    kept_for,
    rebooked,
    in_flight: @in_flight,
    owners: @owners,
    edits: @edits,
    left: @left,
    undone_after: @undone_after,
    is_forgotten: @is_forgotten,
  }
}

// It doesn't say which items were late. So a sign-up is taken for a late one if it comes after
// another for its shift, which the merge had moved by the time that it was reopened.
fn AccountV1.likely_rebookings(self) -> Map<ItemKey, Size> {
  var rebooked = Map<ItemKey, Size>(), taken = Set<Slot?>()
  for key, item in @items {
    if item.kind() is not :signup or item.is_void or not @moved.has(key) { continue }
    if taken.has(item.slot()) { rebooked[key] = rebooked.size + 1 }
    if @counted_at_reopening.get(key) is some(slot) { taken.add(slot) }
  }

  rebooked
}
