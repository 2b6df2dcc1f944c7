// The steps that tests in this folder share, and their ways to look at the server.
import server/scenarios {
  Behavior, CommandResult, Peers, run_command, set_peer, set_peer_behavior, start_command, wait,
}
import ../fake_center { FakeCenter }
import ../main { with_center }
import ../records { Item, Volunteer }
import ../samples { at_hour, volunteer }
import ./fixtures { anns, history, people }
import ./outputs { pairs_in, what_now }

with scenarios
with Peers = FakeCenter {}

// ## Starting a story

pub fn after_merge(story: fn()) {
  with_center(people(), history(), () => {
    expect run_command("merge 1 2 --yes").exit_code == 0
    story()
  })
}

pub fn after_merging_anns(items: [Item], story: fn()) {
  with_center(anns(2) + [volunteer(3, "Ann Lee")], items, () => {
    expect run_command("merge 1 2 --yes --keep 1").exit_code == 0
    story()
  })
}

// On this server, every PATCH of a volunteer sets its `updated`.
pub fn with_stamping_center(volunteers: [Volunteer], story: fn()) {
  Peers.set_updated_from(at_hour(0))
  with_center(volunteers, [], story)
}

// ## Running commands

pub const forget_all = "forget --before 9999-12-31 --yes"

pub fn suggested_pairs() -> List<(Int, Int)> { pairs_in(run_command("suggest").stdout) }

// The server stops taking writes after this many, unless the command finishes first.
pub fn run_until_cut_off(arguments: Str, input: Str, patches: Int) {
  Peers.cut_off_after(patches)
  run = run_command(arguments, input: input)
  Peers.cut_off_after(none)
  expect run.exit_code == if run.stderr.contains("status 403") { 3 } else { 0 }
}

// Leaves merge 1 with its doubles voided, sign-ups 20 and 21 moved, and the rest still to do.
pub fn cut_off_merge(response: scenarios.PeerResponse = :status(500)) {
  set_peer_behavior("center", Behavior { path: "/hours/20", response })
  run = run_command("merge 1 2 --yes")
  expect run.exit_code == 3
  expect run.stderr.contains(
    "Merge 1 isn't finished. To finish it, run `volunteer-merge merge 1 2`."
  )
  set_peer("center", :ok)
}

// Undoes merge 1, with a cut-off after this many writes. Returns all that was printed.
pub fn undo_in_two_runs(answers: Str, patches: Int) -> Text {
  Peers.cut_off_after(patches)
  first = run_command("undo 1", input: answers)
  Peers.cut_off_after(none)
  second = run_command("undo 1")
  expect second.exit_code == 0
  first.stdout + second.stdout
}

// Runs triage, and does something else while it waits for its first answer.
pub fn triage_with_pause(answers: Str, meanwhile: fn()) -> CommandResult {
  triage = start_command("triage")
  wait(5s)
  expect triage.stdout().ends_with(what_now)
  meanwhile()
  triage.type_text(answers)
  triage.close_input()
  exit_code = triage.wait_for_exit(5m) else panic("its input has ended")
  CommandResult { exit_code, stdout: triage.stdout(), stderr: triage.stderr() }
}

// ## The server

pub fn set_retired(id: Int, is_retired: Bool) {
  Peers.put_volunteer(Volunteer { ..Peers.volunteer(id), is_retired })
}

pub fn counting() -> List<Item> { Peers.state().items.filter(item => not item.is_void) }

// Each volunteer has a certificate with their own id, which shows what record they're on.
pub fn record_of(id: Int) -> Int { Int(Peers.items[id - 1].volunteer) }

// What counts for these volunteers in the center's reports.
pub data Tally { minutes: List<Int> = [], attendance: List<Bool> = [], certificates: Int = 0 }

pub fn tally(items: [Item], owners: [Int], shift: Int?) -> Tally {
  var found = Tally {}
  for item in items {
    if item.is_void or not owners.has(Int(item.volunteer)) { continue }
    match item.content {
      :hours(logged) => if logged.shift.map(id => Int(id)) == shift {
        found.minutes.push(logged.minutes)
      }
      :signup(booked) => if Int(booked.shift) == shift { found.attendance.push(booked.attended) }
      :certificate(_) => if shift is none { found.certificates += 1 }
    }
  }

  found
}
