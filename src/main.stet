// volunteer-merge: merges duplicate volunteers on a volunteer center's server.
import cli
import error
import io
import system
import time
import web
import ./accounts { Account }
import ./approvals { Approval }
import ./archive { Archive }
import ./batches { Rejected }
import ./bookkeeping
import ./center { Center, OddRecord }
import ./dialog { Refusal }
import ./forget
import ./history
import ./mark_commands
import ./marks
import ./merge
import ./picks { Pick }
import ./planning
import ./preview
import ./records { VolunteerId }
import ./requests { Request }
import ./suggest
import ./triage
import ./undo
import ./writes

// Merges duplicate volunteers on the server at CENTER_URL.
type Command =
  | suggest  // list likely duplicates
  | triage  // go through them, and ask what to do about each
  | preview(first: Int, second: Int, PreviewOptions)  // show what merging two volunteers would do
  | merge(first: Int, second: Int, MergeOptions)  // merge two volunteers
  | undo(merge: Int)  // reverse a merge
  | history  // list past merges
  | forget(ForgetOptions)  // erase the personal details of old merges, which can't be undone then
  | mark(first: Int, second: Int)  // record that two volunteers are different people
  | unmark(first: Int, second: Int)  // remove that mark
  | marks  // list the marks

data PreviewOptions {
  keep: Int?,    // the volunteer whose record survives
  picks: Picks,  // give the survivor this volunteer's value of a field
}

data MergeOptions {
  keep: Int?,              // the volunteer whose record survives
  picks: Picks,            // give the survivor this volunteer's value of a field
  yes: Bool,               // don't ask for approval
  allow_clash: Bool,       // merge them even if they were booked at different places at once
  allow_lost_hours: Bool,  // merge them even if a shift would be left with fewer minutes
}

data ForgetOptions {
  before: time.Date,  // forget the merges that began before this day, in UTC, as in 2026-03-02
  yes: Bool,          // don't ask for approval
}

type Picks = List<Pick>
  where Set.of(it.map(pick => pick.field)).size == it.size, "can't name a field twice"

Command is cli.Cli
ForgetOptions is cli.Cli { before as "--before DATE" }
MergeOptions is cli.Cli { keep as "--keep ID", picks as "--take FIELD=ID" }
PreviewOptions is cli.Cli { keep as "--keep ID", picks as "--take FIELD=ID" }

// The only calls are reads, and PATCHes that name a version.
claim never uses network except [web.Client.get_json, Center.patch]
claim never uses Center.patch except [Center.apply, Center.outdate]
claim never uses Center.outdate except [batches.cancel_in_flight]

// Every write goes through the one function that saves the account first.
claim never uses Center.apply except [batches.send]

// Nothing else changes the marks, so a merge or an undo never does.
claim never uses Archive.save_marks except [mark_commands.add, mark_commands.remove]

// Only `forget` forgets a merge.
claim never uses Account.forgotten except [forget.run]

// Each write is made from the latest read, which was of the two volunteers in the saved account.
claim before Center.apply(_, write) {
  last Center.pair returned pair
    and writes.is_made_from(write, pair)
    and last Archive.save(_, saved) returned _
    and saved.is_about(pair)
}

// No new plan is made for anyone whose earlier merge or undo is unfinished.
claim before planning.choose_survivor(_, asked) {
  last Archive.accounts returned saved and every account in saved {
    account.stage is :merged | :undone
      or not (account.involves(asked.first) or account.involves(asked.second))
  }
}

claim before Account.new(_, _, _, pair, _) {
  last Archive.accounts returned saved and every account in saved {
    account.stage is :merged | :undone
      or not (account.involves(pair.survivor.id) or account.involves(pair.spare.id))
  }
}

// No merge is begun, or reopened for late items, while a mark holds its two volunteers apart.
spec fn is_free_to_merge(first: VolunteerId, second: VolunteerId) -> Bool {
  last Archive.accounts returned merges
    and last Archive.marks returned all
    and not marks.are_held_apart(all, merges, first, second)
}

claim before Account.new(_, _, _, pair, _) { is_free_to_merge(pair.survivor.id, pair.spare.id) }
claim before bookkeeping.reopen(_, pair) { is_free_to_merge(pair.survivor.id, pair.spare.id) }

const exit_refused: u8 = 1
const exit_bad_usage: u8 = 2
const exit_failed: u8 = 3

fn request(first: Int, second: Int, keep: Int?, picks: [Pick]) -> Request {
  Request {
    first: VolunteerId(first),
    second: VolunteerId(second),
    keep: keep.map(id => VolunteerId(id)),
    picks,
  }
}

fn run(command: Command, server: Center, store: Archive) {
  // A merge is of the volunteers that staff named, and only --yes approves it in advance.
  claim before merge.run(_, _, asked, approval) {
    command is :merge(first, second, options)
      and Int(asked.first) == first
      and Int(asked.second) == second
      and asked.keep.map(id => Int(id)) == options.keep
      and asked.picks == options.picks
      and approval.is_given == options.yes
      and approval.allows_clash == options.allow_clash
      and approval.allows_lost_hours == options.allow_lost_hours
  }

  claim before undo.run(_, _, number) { command == :undo(number) }

  // Looking changes nothing on the server.
  claim if command is :suggest | :preview(_, _, _) | :history { Center.patch never called }

  // Nor does marking, and a mark is only made or removed when staff ask for that.
  claim if command is :mark(_, _) | :unmark(_, _) | :marks { Center.patch never called }
  claim before mark_commands.add(_, _, first, second) {
    command is :triage or command == :mark(Int(first), Int(second))
  }

  claim before mark_commands.remove(_, first, second) {
    command == :unmark(Int(first), Int(second))
  }

  // Forgetting takes the date that staff gave, and makes no call to the server.
  claim before forget.run(_, cutoff, is_approved) {
    command is :forget(options)
      and cutoff == options.before.start_of_day()
      and is_approved == options.yes
  }

  claim if command is :forget(_) {
    Center.patch never called and web.Client.get_json never called
  }

  match command {
    :suggest => suggest.run(server, store)
    :triage => triage.run(server, store)
    :preview(first, second, options) =>
      preview.run(server, store, request(first, second, options.keep, options.picks))
    :merge(first, second, options) => {
      approval = Approval {
        is_given: options.yes,
        allows_clash: options.allow_clash,
        allows_lost_hours: options.allow_lost_hours,
      }

      merge.run(server, store, request(first, second, options.keep, options.picks), approval)
    }
    :undo(number) => undo.run(server, store, number)
    :history => history.run(store)
    :forget(options) => forget.run(store, options.before.start_of_day(), options.yes)
    :mark(first, second) =>
      mark_commands.add(server, store, VolunteerId(first), VolunteerId(second))
    :unmark(first, second) => mark_commands.remove(store, VolunteerId(first), VolunteerId(second))
    :marks => mark_commands.list(store)
  }
}

fn report(exit_code: u8, message: Str) -> u8 {
  io.report(exit_code, "volunteer-merge: {system.unquoted_line(message)}")
}

fn main() -> u8 {
  command = cli.read<Command>("volunteer-merge") catch e { return cli.report(e) }
  server = center.from_env() catch e { return io.report(exit_bad_usage, "volunteer-merge: {e}") }
  store = archive.from_env() catch e { return io.report(exit_bad_usage, "volunteer-merge: {e}") }
  run(command, server, store) catch e {
    return match e {
      Refusal(refusal) => report(exit_refused, refusal.reason)
      error.Error(failure) => report(exit_failed, failure.operator_message())
      OddRecord(odd) => report(exit_failed, odd.message)
      Rejected(rejected) => report(exit_failed, rejected.reason())
      io.Error(failure) => report(exit_failed, "{failure}")
    }
  }

  0
}
