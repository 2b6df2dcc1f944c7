// The `preview` command.
import ./center { Center }
import ./choices
import ./clashes
import ./dialog { refuse, say }
import ./merging
import ./pairs { Pair }
import ./records { Field, VolunteerId }
import ./wording

// The two volunteers that staff named, and the one that they want to survive, if they said.
pub data Request { first: VolunteerId, second: VolunteerId, keep: VolunteerId? }

pub fn preview(server: Center, request: Request) { show_plan(choose_survivor(server, request)) }

fn choose_survivor(server: Center, request: Request) -> Pair {
  if request.first == request.second { fail refuse("a volunteer can't be merged with themselves") }
  if request.keep is some(kept) and kept != request.first and kept != request.second {
    fail refuse("--keep has to be one of the two volunteers")
  }

  first = server.record(request.first)
  second = server.record(request.second)
  if first.volunteer.is_retired { fail refuse("volunteer {request.first} is retired") }
  if second.volunteer.is_retired { fail refuse("volunteer {request.second} is retired") }

  first_survives = if request.keep is some(kept) {
    kept == request.first
  } else {
    choices.should_survive(first, second)
  }

  if first_survives { Pair(first, second) } else { Pair(second, first) }
}

fn show_plan(pair: Pair) {
  say("Keep {wording.volunteer(pair.survivor)} and retire {wording.volunteer(pair.spare)}.")

  changes = choices.best_fields(pair.survivor, pair.spare)
  for field in Field.all {
    held = pair.survivor.get(field)
    offered = pair.spare.get(field)
    if changes.first_where(change => change.field == field) is some(change) {
      say("  {wording.field_change(change)}")
    } else if offered is not none and offered != held {
      say("  {field.label}: keep {wording.value(held)}, not {wording.value(offered)}")
    }
  }

  for change in merging.item_writes(pair) {
    action = if change.after.is_void == change.before.is_void { "move" } else { "void as a double" }
    say("  {action}: {wording.item(change.before)}")
  }

  if clashes.find_clash(pair.items_of(pair.survivor), pair.items_of(pair.spare)) is some((a, b)) {
    say(
      "These may be two people: one is booked at {wording.booking(a)}, and the other at {wording.booking(b)}."
    )
  }
}
