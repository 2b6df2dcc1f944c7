// The `triage` command, which asks staff what to do about each suggested pair.
import io
import ./accounts { Account }
import ./archive { Archive }
import ./center { Center }
import ./dialog { say }
import ./likeness { Candidate }
import ./merge { Request }
import ./plans { Plan }
import ./records { VolunteerId }
import ./suggest { Suggestion }

type Outcome = merged | marked | skipped | passed_over | quit

pub fn run(server: Center, store: Archive) {
  claim Center.volunteers.calls.size <= 1

  found = suggest.find(server, store)
  var progress = Progress { merges_before: found.accounts.last()?.number else 0 }
  var merged = 0, marked = 0, skipped = 0
  for pair in found.pairs {
    match take_turn(server, store, edit progress, pair) {
      :merged => merged += 1
      :marked => marked += 1
      :skipped => skipped += 1
      :passed_over => {}
      :quit => break
    }
  }

  say("Merged {merged}, marked {marked}, skipped {skipped}.")
}

type Progress {
  // The number of the latest merge when the pairs were listed.
  merges_before: Int,
  shown: Set<(VolunteerId, VolunteerId)> = Set(),
}

// Returns the records that stand for the listed pair now, with the lower id first. It's none if
// they've become one.
fn Progress.current_ids(self, listed: Candidate, merges: [Account]) -> (VolunteerId, VolunteerId)? {
  var first = listed.first, second = listed.second
  for account in merges {
    if account.number <= @merges_before or account.stage is :undone { continue }
    if first == account.spare.id { first = account.survivor.id }
    if second == account.spare.id { second = account.survivor.id }
  }

  if first == second { return none }
  if Int(first) < Int(second) { (first, second) } else { (second, first) }
}

fn take_turn(
  server: Center,
  store: Archive,
  edit progress: Progress,
  listed: Candidate,
) -> Outcome {
  earlier = store.accounts()
  (first, second) = progress.current_ids(listed, earlier) else return :passed_over
  if progress.shown.has((first, second)) { return :passed_over }
  suggestion = suggest.judge(server, store, earlier, first, second) else return :passed_over
  progress.shown.add((first, second))
  suggestion.show()
  plans.show(plan_for(suggestion, Request { first, second }).lines())
  match ask() {
    :skip => :skipped
    :quit => :quit
  }
}

fn plan_for(suggestion: Suggestion, request: Request) -> Plan {
  pair = request.pair_of(suggestion.first, suggestion.second)
  merge.make_plan(pair, request.picks, suggestion.accounts, suggestion.marks)
}

type Answer = skip | quit

fn ask() -> Answer {
  loop {
    say("What now? [skip/quit]")
    line = io.read_stdin_line(dialog.max_answer_bytes) catch io.Error { reason: :too_large, .. } {
      continue
    }

    if parse_answer(dialog.as_answer(line else return :quit)) is some(answer) { return answer }
  }
}

fn parse_answer(typed: Str) -> Answer? {
  match typed.words().list() {
    ["skip"] => :skip
    ["quit"] => :quit
    else => none
  }
}
