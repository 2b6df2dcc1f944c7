// The `triage` command, which asks staff what to do about each suggested pair.
import io
import ./accounts { Account }
import ./archive { Archive }
import ./carrying_out
import ./center { Center }
import ./dialog { Refusal, say }
import ./likeness { Candidate }
import ./mark_commands
import ./merge
import ./picks { Pick }
import ./plans { Plan }
import ./records { VolunteerId }
import ./requests { Request }
import ./suggest { Suggestion }

type Outcome = merged | marked | skipped | passed_over | quit

pub fn run(server: Center, store: Archive) {
  claim Center.volunteers.calls.size <= 1

  // Nothing changes on the server, except by a plan that staff approved.
  claim never uses Center.patch except [merge_as_shown]
  claim never uses merge_as_shown except [decide]
  claim never uses mark_commands.add except [decide]

  found = suggest.find(server, store)
  var progress = Progress { merges_before: found.accounts.last()?.number else 0 }
  var merged = 0, marked = 0, skipped = 0
  for pair in found.pairs {
    match take_turn(server, store, edit progress, pair) {
      :merged => merged += 1
      :marked => marked += 1
      :skipped => skipped += 1
      :passed_over => {}
      :quit => break
    }
  }

  say("Merged {merged}, marked {marked}, skipped {skipped}.")
}

type Progress {
  // The number of the latest merge when the pairs were listed.
  merges_before: Int,
  shown: Set<(VolunteerId, VolunteerId)> = Set(),
}

// Returns the records that stand for the listed pair now, with the lower id first. It's none if
// they've become one.
fn Progress.current_ids(self, listed: Candidate, merges: [Account]) -> (VolunteerId, VolunteerId)? {
  var first = listed.first, second = listed.second
  for account in merges {
    if account.number <= @merges_before or account.stage is :undone { continue }
    if first == account.spare.id { first = account.survivor.id }
    if second == account.spare.id { second = account.survivor.id }
  }

  if first == second { none } else { records.lower_first(first, second) }
}

fn take_turn(
  server: Center,
  store: Archive,
  edit progress: Progress,
  listed: Candidate,
) -> Outcome {
  // Staff are only asked about a pair that has just been judged.
  claim before decide(_, _, suggestion, request) {
    last suggest.judge(_, _, _, first, second) returned some(judged)
      and identical(suggestion, judged)
      and request.first == first
      and request.second == second
  }

  var previous: Request? = none
  loop {
    earlier = store.accounts()
    (first, second) = progress.current_ids(listed, earlier) else return :passed_over

    // What staff chose for a pair still stands if it's shown again.
    var request = Request { first, second }
    if previous is some(chosen) and chosen.first == first and chosen.second == second {
      request = chosen
    } else if progress.shown.has((first, second)) {
      return :passed_over
    }

    suggestion = suggest.judge(server, store, earlier, first, second) else return :passed_over
    progress.shown.add((first, second))
    suggestion.show()
    if decide(server, store, suggestion, edit request) is some(outcome) { return outcome }
    previous = request
  }
}

// Shows the plan, and does what staff answer. Returns none if the pair has to be judged afresh.
fn decide(
  server: Center,
  store: Archive,
  suggestion: Suggestion,
  edit request: Request,
) -> Outcome? {
  // A pair is only merged or marked on that answer, and the plan that's approved was shown last.
  claim before merge_as_shown(_, _, _, approved) {
    was_typed("merge") and last plans.show(lines) returned _ and lines == approved
  }

  claim before mark_commands.add(_, _, first, second) {
    was_typed("mark") and first == (old request).first and second == (old request).second
  }

  var shown = show_plan(suggestion, request)
  loop {
    match ask() {
      :merge => {
        is_merged = merge_as_shown(server, store, request, shown) catch Refusal(refusal) {
          say("`volunteer-merge merge` would decline this: {refusal.reason}.")
          continue
        }

        if is_merged { return :merged }
        say("The plan has changed since it was shown, so nothing was merged.")
        return none
      }
      :mark => {
        mark_commands.add(server, store, request.first, request.second) catch Refusal(refusal) {
          say("Nothing was marked, as {refusal.reason}.")
          return none
        }

        return :marked
      }
      :keep(id) | :pick(Pick { owner: id, .. }) if not request.involves(id) =>
        say("Volunteer {id} isn't one of these two.")
      :keep(id) => {
        request.keep = id
        shown = show_plan(suggestion, request)
      }
      :pick(pick) => {
        request.picks.push(pick)
        shown = show_plan(suggestion, request)
      }
      :skip => return :skipped
      :quit => return :quit
    }
  }
}

// Nothing was locked while staff made up their minds, so this judges the pair again under the lock.
// Returns false if its plan is no longer the one that was shown.
fn merge_as_shown(server: Center, store: Archive, request: Request, shown: [Text]) -> Bool {
  claim before Archive.accounts(_) { Archive.lock returned _ }
  claim before merge.begin_as_shown(_, earlier, plan) {
    plan.lines() == shown
      and last suggest.judge(_, _, _, request.first, request.second) returned some(fresh)
      and identical(earlier, fresh.accounts)
      and plan == plan_for(fresh, request)
  }

  claim before merge.begin_as_shown(_, _, plan) {
    ids = (plan.pair.survivor.id, plan.pair.spare.id)
    ids == (request.first, request.second) or ids == (request.second, request.first)
  }

  // That's the merge which is carried out.
  claim never uses Center.patch except [carrying_out.carry_out]
  claim before carrying_out.carry_out(_, _, account) {
    last merge.begin_as_shown returned approved and identical(account, approved)
  }

  carrying_out.attempt(server, store, earlier => {
    fresh = try suggest.judge(server, store, earlier, request.first, request.second)
    plan = plan_for(fresh, request)
    if plan.lines() != shown { return none }
    merge.begin_as_shown(store, fresh.accounts, plan)
  })
}

fn show_plan(suggestion: Suggestion, request: Request) -> List<Text> {
  lines = plan_for(suggestion, request).lines()
  plans.show(lines)
  lines
}

fn plan_for(suggestion: Suggestion, request: Request) -> Plan {
  pair = request.pair_of(suggestion.first, suggestion.second)
  plans.for_new_merge(
    pair,
    request.picks,
    suggestion.accounts,
    suggestion.marks,
    survivors_stranded: suggestion.stranded_of(pair.survivor.id),
    spares_stranded: suggestion.stranded_of(pair.spare.id),
  )
}

type Answer = merge | mark | keep(VolunteerId) | pick(Pick) | skip | quit

spec fn was_typed(word: Str) -> Bool {
  last io.read_stdin_line returned some(line) and dialog.as_answer(line) == word
}

fn ask() -> Answer {
  claim if succeeds and result is :merge { was_typed("merge") }
  claim if succeeds and result is :mark { was_typed("mark") }

  loop {
    say("What now? [merge/mark/keep ID/take FIELD=ID/skip/quit]")
    line = io.read_stdin_line(dialog.max_answer_bytes) catch io.Error { reason: :too_large, .. } {
      continue
    }

    if parse_answer(dialog.as_answer(line else return :quit)) is some(answer) { return answer }
  }
}

fn parse_answer(typed: Str) -> Answer? {
  match typed {
    "merge" => :merge
    "mark" => :mark
    "skip" => :skip
    "quit" => :quit
    else => match typed.words().list() {
      ["keep", id] => :keep(VolunteerId(try id.to_int()))
      ["take", pick] => :pick(try Pick.read(pick))
      else => none
    }
  }
}
