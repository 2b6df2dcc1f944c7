// Reads the accounts that were saved before a merge noted its kept sign-ups and its rebookings.
part of accounts

data AccountV1 {
  number: Int,
  server: Text,
  started: Moment,
  stage: Stage = :merging,
  survivor: Volunteer,
  spare: Volunteer,
  fields: List<FieldChange>,
  reopenings: Size = 0,
  items: Map<ItemKey, Item>,
  added: Set<ItemKey> = Set(),
  counted_at_reopening: Map<ItemKey, Slot> = Map(),
  moved: Set<ItemKey> = Set(),
  voided: Set<ItemKey> = Set(),
  in_flight: List<Revision> = [],
  owners: Map<ItemKey, VolunteerId> = Map(),
  edits: List<Edit> = [],
  left: Set<ItemKey> = Set(),
  undone_after: Int? = none,
  is_forgotten: Bool = false,
} where survivor.id != spare.id and (undone_after else number) >= number

pub AccountV1 is Json

// Works out both from the items, which are as they were first seen, and in that order.
fn AccountV1.upgraded(take self) -> Account {
  (rebooked, struck_off) = @likely_rebookings()
  kept_for = trades.unattended_keepers(@items.values(), @voided)
  Account {
    number: @number,
    server: @server,
    started: @started,
    stage: @stage,
    survivor: @survivor,
    spare: @spare,
    fields: @fields,
    reopenings: @reopenings,
    items: @items,
    added: @added,
    counted_at_reopening: @counted_at_reopening,
    moved: @moved,
    voided: @voided.union(struck_off),
    kept_for,
    rebooked,
    in_flight: @in_flight,
    owners: @owners,
    edits: @edits,
    left: @left,
    undone_after: @undone_after,
    is_forgotten: @is_forgotten,
  }
}

// It doesn't say which items were late. So a sign-up is taken for a late one if it comes after
// another for its shift, which the merge had taken by the time that it was reopened. Reopening
// struck that other one off `voided`, so this also returns those that an undo needs for their
// attendance.
fn AccountV1.likely_rebookings(self) -> (Map<ItemKey, Size>, Set<ItemKey>) {
  var rebooked = Map<ItemKey, Size>(), struck_off = Set<ItemKey>()
  var taken = Set<Slot?>(), attended = Set<Slot?>(), unlisted_doubles = Map<Slot?, ItemKey>()
  for key, item in @items {
    if item.kind() is not :signup or item.is_void { continue }
    slot = item.slot()
    is_attended_double = item.is_attended() and attended.has(slot)
    if item.is_attended() { attended.add(slot) }
    if not @moved.has(key) { continue }

    if unlisted_doubles.get(slot) is some(older) { struck_off.add(older) }
    if taken.has(slot) or unlisted_doubles.has(slot) { rebooked[key] = rebooked.size + 1 }
    if @counted_at_reopening.get(key) is some(counted) {
      taken.add(counted)
    } else if is_attended_double and not @voided.has(key) and @reopenings > 0 {
      unlisted_doubles[slot] = key
    }
  }

  (rebooked, struck_off)
}
