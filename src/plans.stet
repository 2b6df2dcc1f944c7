// What a merge would do, as staff see it before they approve it.
import ./accounts { Account }
import ./ages { Ages }
import ./choices { FieldChange }
import ./clashes
import ./dialog { say }
import ./lost_hours { Drop }
import ./marks { Mark }
import ./merging
import ./pairs { Pair }
import ./picks { Pick, picked_owner }
import ./records { Field, Item, Signup }
import ./wording
import ./writes { ItemWrite }

pub type Plan {
  pub readonly pair: Pair,
  // The marks that hold the pair apart.
  pub readonly marks: List<Mark>,
  // Only a new merge changes text fields, or looks at the sign-ups that are still on the retired
  // records that were merged into each of the two.
  pub readonly fields: List<FieldChange> = [],
  picks: List<Pick> = [],
  pub readonly survivors_stranded: List<Item> = [],
  pub readonly spares_stranded: List<Item> = [],
  // Only a plan for late items reopens a merge, or has the spare's earlier entries for the shifts
  // that it has late hours for.
  reopens: Int? = none,
  pub readonly taken_hours: List<Item> = [],
}

pub fn for_new_merge(
  pair: Pair,
  picks: [Pick],
  earlier: [Account],
  all_marks: [Mark],
  survivors_stranded: [Item],
  spares_stranded: [Item],
) -> Plan {
  claim result.pair == pair and result.taken_hours.is_empty()
  claim result.marks == marks.between(all_marks, earlier, pair.survivor.id, pair.spare.id)
  claim result.survivors_stranded == survivors_stranded
    and result.spares_stranded == spares_stranded
  claim result.fields == choices.chosen_fields(pair.survivor, pair.spare, Ages(earlier), picks)

  Plan {
    pair,
    marks: marks.between(all_marks, earlier, pair.survivor.id, pair.spare.id),
    fields: choices.chosen_fields(pair.survivor, pair.spare, Ages(earlier), picks),
    picks,
    survivors_stranded,
    spares_stranded,
  }
}

// Plans for the items that the spare has gained since the merge in `done` ended.
pub fn for_late_items(pair: Pair, done: Account, earlier: [Account], all_marks: [Mark]) -> Plan {
  Plan {
    pair,
    marks: marks.between(all_marks, earlier, pair.survivor.id, pair.spare.id),
    reopens: done.number,
    taken_hours: lost_hours.taken_earlier(done, pair),
  }
}

pub spec fn Plan.has_clash(self) -> Bool {
  clashes.have_clash(
    @pair.items_of(@pair.survivor) + @survivors_stranded,
    @pair.items_of(@pair.spare) + @spares_stranded,
  )
}

pub fn Plan.clash(self) -> (Signup, Signup)? {
  clashes.find_clash(
    @pair.items_of(@pair.survivor) + @survivors_stranded,
    @pair.items_of(@pair.spare) + @spares_stranded,
  )
}

pub fn Plan.drops(self) -> List<Drop> { lost_hours.drops(@pair, @taken_hours) }

// ## Showing a plan

pub fn show(lines: [Text]) {
  claim every line in lines { say(line) called }

  for line in lines { say(line) }
}

pub fn Plan.lines(self) -> List<Text> {
  // Staff see who's kept, and every change to a field or an item.
  claim result.has(@heading())
  claim every change in @fields { result.has(field_line(change)) }
  claim every change in merging.item_writes(@pair) { result.has(item_line(change)) }

  var lines: List<Text> = [@heading()]
  for at, field in Field.all {
    invariant every change in @fields {
      if Int(change.field) < at { lines.has(field_line(change)) }
    }

    changes = @fields.filter(change => change.field == field)
    lines += changes.map(change => field_line(change))
    if changes.is_empty() and @kept_line(field) is some(line) { lines.push(line) }
  }

  lines + merging.item_writes(@pair).map(change => item_line(change)) + @warnings()
}

fn Plan.heading(self) -> Text {
  (survivor, spare) = (wording.volunteer(@pair.survivor), wording.volunteer(@pair.spare))
  match @reopens {
    none => "Keep {survivor} and retire {spare}."
    some(number) => "Since merge {number}, {spare} has gained items. Give them to {survivor}."
  }
}

// A field that stays as it is gets a line if staff picked it, or if the spare has another value.
fn Plan.kept_line(self, field: Field) -> Text? {
  if @reopens is not none { return none }
  held = @pair.survivor.get(field)
  offered = @pair.spare.get(field)
  if picked_owner(@picks, field) is none and (offered is none or offered == held) { return none }
  line = "  {field.label}: keep {wording.value(held)}"
  if offered == held { line } else { "{line}, not {wording.value(offered)}" }
}

// Returns a line for each thing that stands in the merge's way.
fn Plan.warnings(self) -> List<Text> {
  var lines = @drops()
    .map(drop => "Shift {drop.shift} would drop from {drop.before} to {drop.after} minutes.")
  if @clash() is some((a, b)) {
    lines.push(
      "These may be two people: one is booked at {wording.booking(a)}, and the other at {wording.booking(b)}."
    )
  }

  lines + @marks.map(mark => "{mark} are marked as two people.")
}

fn field_line(change: FieldChange) -> Text { "  {wording.field_change(change)}" }

fn item_line(change: ItemWrite) -> Text {
  action = if change.after.is_void == change.before.is_void { "move" } else { "void as a double" }
  "  {action}: {wording.item(change.before)}"
}
