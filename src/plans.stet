// What a merge would do, as staff see it before they approve it.
import ./choices { FieldChange }
import ./clashes
import ./dialog { say }
import ./lost_hours
import ./marks { Mark }
import ./merging
import ./pairs { Pair }
import ./picks { Pick, picked_owner }
import ./records { Field, Item, Signup }
import ./wording
import ./writes { ItemWrite }

pub data Plan { pair: Pair, fields: List<FieldChange>, picks: List<Pick>, background: Background }

// What may stand in the way of a merge, and isn't shown by the two records themselves.
pub data Background {
  // The marks that hold the pair apart.
  marks: List<Mark>,
  // The spare's earlier entries for the shifts that it has late hours for.
  taken_hours: List<Item> = [],
  // The sign-ups that are still on the retired records that were merged into each.
  survivors_stranded: List<Item> = [],
  spares_stranded: List<Item> = [],
}

pub fn show(lines: [Text]) {
  claim every line in lines { say(line) called }

  for line in lines { say(line) }
}

pub fn Plan.lines(self) -> List<Text> {
  // Staff see who's kept, and every change to a field or an item.
  claim result.has(heading(@pair))
  claim every change in @fields { result.has(field_line(change)) }
  claim every change in merging.item_writes(@pair) { result.has(item_line(change)) }

  var lines: List<Text> = [heading(@pair)]
  for field in Field.all {
    changes = @fields.filter(change => change.field == field)
    lines += changes.map(change => field_line(change))
    if changes.is_empty() and @kept_line(field) is some(line) { lines.push(line) }
  }

  lines + item_lines(@pair, @background)
}

// A field that stays as it is gets a line if staff picked it, or if the spare has another value.
fn Plan.kept_line(self, field: Field) -> Text? {
  held = @pair.survivor.get(field)
  offered = @pair.spare.get(field)
  if picked_owner(@picks, field) is none and (offered is none or offered == held) { return none }
  line = "  {field.label}: keep {wording.value(held)}"
  if offered == held { line } else { "{line}, not {wording.value(offered)}" }
}

pub fn item_lines(pair: Pair, background: Background) -> List<Text> {
  claim every change in merging.item_writes(pair) { result.has(item_line(change)) }

  var lines = merging.item_writes(pair).map(change => item_line(change))
  for drop in lost_hours.drops(pair, background.taken_hours) {
    lines.push("Shift {drop.shift} would drop from {drop.before} to {drop.after} minutes.")
  }

  if clash(pair, background) is some((a, b)) {
    lines.push(
      "These may be two people: one is booked at {wording.booking(a)}, and the other at {wording.booking(b)}."
    )
  }

  lines + background.marks.map(mark => "{mark} are marked as two people.")
}

pub spec fn has_clash(pair: Pair, background: Background) -> Bool {
  clashes.have_clash(
    pair.items_of(pair.survivor) + background.survivors_stranded,
    pair.items_of(pair.spare) + background.spares_stranded,
  )
}

pub fn clash(pair: Pair, background: Background) -> (Signup, Signup)? {
  clashes.find_clash(
    pair.items_of(pair.survivor) + background.survivors_stranded,
    pair.items_of(pair.spare) + background.spares_stranded,
  )
}

fn heading(pair: Pair) -> Text {
  "Keep {wording.volunteer(pair.survivor)} and retire {wording.volunteer(pair.spare)}."
}

fn field_line(change: FieldChange) -> Text { "  {wording.field_change(change)}" }

fn item_line(change: ItemWrite) -> Text {
  action = if change.after.is_void == change.before.is_void { "move" } else { "void as a double" }
  "  {action}: {wording.item(change.before)}"
}
