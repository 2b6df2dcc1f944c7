// How a test runs the real main against a fake center, on a simulated machine, and the tests of its
// options and settings. Those of what each command does are in end_to_end/.
import tasks
import time
import server/scenarios {
  Behavior, CommandResult, Peers, check_all_or_nothing, check_concurrent, move_clock, peer_address,
  power_loss, read_file, run_command, set_peer, set_peer_behavior, write_file,
}
import ./fake_center { FakeCenter, State }
import ./records { Item, Volunteer, VolunteerId }
import ./samples { certificate, hours, signup, voided, volunteer }
import ./end_to_end/drawn { Choice, in_order }
import ./end_to_end/fixtures {
  anns, history, merged, people, registered_thrice, three_addresses, two_pairs, updated_in,
}
import ./end_to_end/outputs {
  anns_line, counts, merge_done, no_duplicates, nothing_merged, other_pair_line, pairs_in, plan,
  plan_changed, stopped, what_now,
}
import ./end_to_end/steps {
  after_merging_anns, counting, forget_all, record_of, run_until_cut_off, set_retired,
  suggested_pairs, triage_with_pause, with_stamping_center,
}

with scenarios
with Peers = FakeCenter {}

pub fn with_center(volunteers: [Volunteer], items: [Item], story: fn()) {
  Peers.load(volunteers, items)
  settings: [Str] = [
    "CENTER_URL={peer_address("center")}",
    "CENTER_TOKEN=test-token",
    "MERGE_ACCOUNTS=merges",
  ]
  scenarios.run(main, autostart: false, settings: settings, story)
}

// Runs the command with no settings, so one whose options are right complains of CENTER_URL.
fn expect_usage_error(arguments: Str, complaint: Str, input: Str = "") {
  scenarios.run(main, autostart: false, () => {
    run = run_command(arguments, input: input)
    expect run.exit_code == 2 and run.stdout == "" and run.stderr.contains(complaint)
  })
}

// ## Options and settings

test "a missing setting or a wrong token is reported" {
  with_center(people(), [], () => {
    expect run_command("CENTER_URL= suggest").exit_code == 2
    run = run_command("CENTER_TOKEN=wrong suggest")
    expect run.exit_code == 3 and run.stderr.contains("401")
  })
}

test "only a merge takes --allow-lost-hours" {
  (arguments, complaint) = each(
    ("merge 1 2 --allow-lost-hours", "CENTER_URL"),
    ("merge 1 2 --keep 2 --yes --allow-clash --allow-lost-hours", "CENTER_URL"),
    ("preview 1 2 --allow-lost-hours", "unknown"),
    ("undo 1 --allow-lost-hours", "unknown"),
  )
  expect_usage_error(arguments, complaint)
}

test "an undo needs the settings, and it, suggest and triage take none of a merge's options" {
  (arguments, complaint) = each(
    ("undo 1", "CENTER_URL"),
    ("undo 1 --yes", "unknown"),
    ("suggest --allow-clash", "unknown"),
    ("triage --allow-lost-hours", "unknown"),
  )
  expect_usage_error(arguments, complaint, input: "2\n")
}

test "a --take that's malformed, or whose field is unknown or repeated, is a wrong option" {
  (arguments, complaint) = each(
    ("merge 1 2 --take address=1 --take birth_date=2", "CENTER_URL"),
    ("merge 1 2 --take shoe_size=1", "--take"),
    ("merge 1 2 --take address", "--take"),
    ("merge 1 2 --take address=", "--take"),
    ("merge 1 2 --take address=1=2", "--take"),
    ("merge 1 2 --take phone=1 --take phone=1", "--take"),
    ("preview 1 2 --take phone=1 --take phone=2", "--take"),
  )
  expect_usage_error(arguments, complaint)
}

// ## Marks

test "marks are made, listed in order and removed, with the lower id first" {
  with_center(anns(10), [], () => {
    expect run_command("marks") == CommandResult { stdout: "No marks.\n" }
    for command in ["mark 2 10", "mark 9 2", "mark 1 2"] {
      expect run_command(command).exit_code == 0
    }

    expect run_command("mark 2 1") == CommandResult { stdout: "Marked 1 and 2 as two people.\n" }
    expect run_command("marks") == CommandResult { stdout: "1 and 2\n2 and 9\n2 and 10\n" }

    expect run_command("unmark 9 2") == CommandResult { stdout: "Removed the mark on 2 and 9.\n" }
    expect run_command("unmark 9 2") == stopped(1, "there's no mark on 2 and 9")
    expect run_command("unmark 2 2").exit_code == 1
    expect run_command("marks").stdout == "1 and 2\n2 and 10\n"
    expect Peers.patches == 0 and run_command("history").stdout == "No merges yet.\n"
  })
}

test "a mark is refused for anyone whom a merge would be refused for" {
  with_center(anns(5), [], () => {
    expect run_command("merge 1 2 --yes").exit_code == 0
    if each(false, true) {
      run_until_cut_off("merge 3 4 --yes", "", 0)
    } else {
      expect run_command("merge 3 4 --yes").exit_code == 0
      run_until_cut_off("undo 2", "", 0)
    }

    expect run_command("mark 1 1") == stopped(1, "a volunteer can't be marked as two people")
    for ids in ["1 2", "2 5", "5 3", "4 5", "5 9"] {
      refused = run_command("mark {ids}")
      expect refused.exit_code == if ids == "5 9" { 3 } else { 1 }
      stderr = "{if refused.exit_code == 3 { nothing_merged } else { "" }}{refused.stderr}"
      if ids != "1 2" {
        expect run_command("merge {ids}") == CommandResult { ..refused, stderr }
      }
    }

    expect run_command("marks").stdout == "No marks.\n"
  })
}

test "marks only belong to one server" {
  with_center(anns(2), [], () => {
    expect run_command("mark 1 2").exit_code == 0
    run = run_command(
      "CENTER_URL={peer_address("other")} {each("marks", "unmark 1 2", "mark 1 2")}"
    )
    expect run.exit_code == 3 and run.stderr.contains("set MERGE_ACCOUNTS to another folder")
  })
}

test "a change to the marks happens completely or not at all" {
  with_center(anns(3), [], () => {
    expect run_command("mark 1 2").exit_code == 0
    check_all_or_nothing(each("mark 1 3", "unmark 1 2"), reads: ["marks"])
  })
}

test "no mark is lost when two runs change them at once" {
  with_center(anns(3), [], () => {
    expect run_command("mark 1 2").exit_code == 0
    (first, second) = each(("mark 1 3", "mark 2 3"), ("unmark 1 2", "mark 2 3"))
    check_concurrent(first, second, reads: ["marks"], busy: ["still running"])
  })
}

const marked_line = "1 and 2 are marked as two people.\n"

test "a mark holds apart the records that its two have been merged into, until that's undone" {
  with_center(anns(4), [], () => {
    expect run_command("mark 2 1").stdout == "Marked 1 and 2 as two people.\n"
    expect run_command("merge 2 3 --keep 3 --yes").exit_code == 0
    expect run_command("merge 1 4 --keep 4 --yes").exit_code == 0
    expect run_command("suggest") == CommandResult { stdout: no_duplicates }
    expect run_command("marks").stdout == "1 and 2\n"

    shown = "Keep 3 (Ann Lee) and retire 4 (Ann Lee).\n" + marked_line
    expect run_command("preview 3 4") == CommandResult { stdout: shown }
    patches = Peers.patches
    declined =
      run_command("merge 3 4 {each("", "--yes --allow-clash --allow-lost-hours")}", input: "y\n")
    expect declined.exit_code == 1 and declined.stdout == shown
    expect declined.stderr.contains("`volunteer-merge unmark 1 2`")
    expect Peers.patches == patches and read_file("merges/3.json") is none

    expect run_command("undo 1").stdout.lines().size == 1
    expect suggested_pairs() == [(2, 3), (3, 4)]
    expect run_command("unmark 1 2").exit_code == 0
    expect suggested_pairs() == [(2, 3), (2, 4), (3, 4)]
    expect run_command("unmark 1 2").exit_code == 1
  })
}

test "late items aren't merged across a mark" {
  after_merging_anns([], () => {
    set_retired(2, false)
    expect run_command("mark 1 2").exit_code == 0
    Peers.put_item(certificate(1, 2, "CPR"))
    set_retired(2, each(false, true))
    run = run_command("merge 1 2 --yes --keep 1")
    expect run.exit_code == 1 and run.stdout.ends_with(marked_line)
    expect counting() == [certificate(1, 2, "CPR")]
  })
}

test "a spare that was brought back by hand can't be marked while its survivor is being merged" {
  with_center(anns(4), [], () => {
    for command in ["merge 1 2 --yes", "merge 3 4 --yes"] {
      expect run_command(command).exit_code == 0
    }

    for id in [2, 4] { set_retired(id, false) }
    run_until_cut_off("merge 1 3 --yes", "", 0)
    expect run_command("mark 2 4")
      == stopped(1, "merge 3 isn't finished, so first run `volunteer-merge merge 1 3`")
  })
}

test "nothing is suggested or merged while the marks can't be read" {
  with_center(anns(2), [], () => {
    write_file("merges/marks.json", "\{")
    run = run_command(each("suggest", "preview 1 2", "merge 1 2 --yes", "mark 1 2", "marks"))
    expect run.exit_code == 3 and run.stdout == "" and Peers.patches == 0
    expect read_file("merges/marks.json") == "\{"
  })
}

test "of a mark and a merge of one pair at once, only one happens" {
  with_center(anns(2), [], () => {
    commands: [Str] = ["mark 1 2", "merge 1 2 --yes"]
    runs = simulate(only: [], () => tasks.map(commands, command => run_command(command)))
    expect runs.map(run => run.exit_code).sorted() == [0, 1]
    expect Peers.volunteer(2).is_retired == (run_command("marks").stdout == "No marks.\n")
  })
}

// ## Triage

test "triage and the marks need the settings" {
  expect_usage_error(each("triage", "mark 1 2", "unmark 1 2", "marks"), "CENTER_URL")
}

test "triage shows each suggestion with its plan, and a skip isn't remembered" {
  with_center(people(), history(), () => {
    shown = run_command("suggest").stdout + plan
    expect run_command("triage", input: "\nskip it\n{"x".repeat(2000)}\n Skip \n")
      == CommandResult { stdout: shown + what_now.repeat(4) + counts(0, 0, 1) }
    expect run_command("triage", input: each("quit\nskip\n", ""))
      == CommandResult { stdout: shown + what_now + counts(0, 0, 0) }
    expect Peers.patches == 0
  })
}

test "triage goes in the order of the suggestions, and lists the volunteers once" {
  with_center(people() + [Volunteer { ..people()[2], id: VolunteerId(5) }], [], () => {
    run = triage_with_pause("skip\nskip\n", () => Peers.refuse_listings())
    expect pairs_in(run.stdout) == [(3, 5), (1, 2)] and run.stdout.ends_with(counts(0, 0, 2))
  })
}

type Hindrance = mark | clash | unlike | retired | odd | unfinished_merge

// Makes sure that `suggest` no longer lists 3 and 4.
fn hinder(hindrance: Hindrance) {
  match hindrance {
    :mark => expect run_command("mark 3 4").exit_code == 0
    :clash => for item in [signup(1, 3, 9), signup(2, 4, 9, place: "Park")] { Peers.put_item(item) }
    :unlike => Peers.put_volunteer(Volunteer { ..Peers.volunteer(4), email: none })
    :retired => set_retired(4, true)
    :odd => Peers.send_as("/volunteers/4", "updated", "null")
    :unfinished_merge => run_until_cut_off("merge 3 9 --yes", "", 0)
  }

  expect not suggested_pairs().has((3, 4))
}

test "triage passes over a pair that wouldn't be suggested by its turn" {
  hindrance = each(Hindrance.all)
  with_center(two_pairs() + [volunteer(9, "Cy")], [], () => {
    run = triage_with_pause("skip\nskip\n", () => hinder(hindrance))
    expect run.exit_code == 0 and pairs_in(run.stdout) == [(1, 2)]
    expect run.stdout.ends_with(counts(0, 0, 1)) and run.stderr == run_command("suggest").stderr
  })
}

test "triage replaces a record that was merged meanwhile by its survivor, unless that's undone" {
  is_undone = each(false, true)
  namesakes = [8, 9].map(id => volunteer(id, "Bo Li"))
  with_center(two_pairs() + namesakes, [], () => {
    run = triage_with_pause("skip\nskip\n", () => {
      expect run_command("merge 3 8 --yes --keep 8 --take email=8").exit_code == 0
      expect run_command("merge 8 9 --yes --keep 9").exit_code == 0
      if is_undone { expect run_command("undo 2").exit_code == 0 }
      Peers.put_volunteer(Volunteer {
        ..Peers.volunteer(if is_undone { 8 } else { 9 }),
        email: "bo@example.org",
      })
    })

    expect pairs_in(run.stdout) == [(1, 2), (4, if is_undone { 8 } else { 9 })]
  })
}

test "triage doesn't replace a spare that was brought back by hand before it began" {
  after_merging_anns([], () => {
    set_retired(2, false)
    expect pairs_in(run_command("triage").stdout) == [(1, 2)]
  })
}

test "each of triage's merges has its own number, and is undone like any other" {
  with_center(anns(3), [], () => {
    run = run_command("triage", input: "merge\nmerge\n")
    expect run.exit_code == 0 and pairs_in(run.stdout) == [(1, 2), (1, 3)]
    expect run.stdout.ends_with("Merged 3 into 1. This is merge 2.\n" + counts(2, 0, 0))
    for command in ["undo 2", "undo 1"] { expect run_command(command).exit_code == 0 }
    expect Peers.state().volunteers == anns(3)
  })
}

test "triage carries out the same merge as the command" {
  with_center(people(), history(), () => {
    expect run_command("triage", input: "merge\n").stdout
      .ends_with(plan + what_now + merge_done + counts(1, 0, 0))
    expect Peers.state() == merged()
  })
}

test "triage gives no pair two turns" {
  (answers, ending, retired, listed) = each(
    ("merge\nskip\n", counts(1, 0, 1), 2, "No marks.\n"),
    ("skip\nmerge\n", counts(1, 0, 1), 3, "No marks.\n"),
    ("mark\nmerge\n", counts(1, 1, 0), 3, "1 and 2\n"),
  )
  with_center(anns(3), [], () => {
    run = run_command("triage", input: answers)
    expect run.exit_code == 0 and run.stdout.count(what_now) == 2 and run.stdout.ends_with(ending)
    expect Peers.volunteers.filter(person => person.is_retired) == [Peers.volunteer(retired)]
    expect run_command("marks").stdout == listed
  })
}

test "triage says why it can't merge a pair that would lose hours, and asks again" {
  with_center(anns(2), [hours(1, 1, 7, 180), hours(2, 1, 7, 150)], () => {
    run = run_command("triage", input: "merge\nmaybe\n")
    expect run.exit_code == 0 and run.stdout.ends_with(counts(0, 0, 0))
    expect run.stdout.contains("Shift 7 would drop from 330 to 180 minutes.\n")
    expect run.stdout.count(what_now) == 3 and run.stdout.contains("--allow-lost-hours")
    expect Peers.patches == 0 and read_file("merges/1.json") is none
  })
}

test "triage doesn't merge a pair that stopped being a suggestion while it waited" {
  hindrance = each(Hindrance.all)
  with_center(two_pairs()[2..] + [volunteer(9, "Cy")], [], () => {
    run = triage_with_pause("merge\n", () => hinder(hindrance))
    expect run.exit_code == 0 and run.stdout.ends_with(what_now + plan_changed + counts(0, 0, 0))
    expect Peers.patches == 0
  })
}

test "a plan that changed while triage waited is shown again, and needs another answer" {
  with_center(anns(2), [], () => {
    run = triage_with_pause("merge\nmerge\n", () => Peers.put_item(certificate(1, 2, "CPR")))
    expect run == CommandResult {
      stdout: anns_line
        + "Keep 1 (Ann Lee) and retire 2 (Ann Lee).\n"
        + what_now
        + plan_changed
        + anns_line
        + "Keep 2 (Ann Lee) and retire 1 (Ann Lee).\n"
        + what_now
        + "Merged 1 into 2. This is merge 1.\n"
        + counts(1, 0, 0),
    }
  })
}

test "what leaves the plan as it was doesn't stop triage's merge, and isn't lost" {
  with_center(two_pairs(), [], () => {
    run = triage_with_pause("merge\n", () => {
      Peers.put_item(certificate(1, 1, "CPR"))
      expect run_command("merge 3 4 --yes").exit_code == 0
    })

    expect run.stdout.ends_with(what_now + "Merged 2 into 1. This is merge 2.\n" + counts(1, 0, 0))
    for command in ["undo 1", "undo 2"] { expect run_command(command).exit_code == 0 }
    expect Peers.state() == State { volunteers: two_pairs(), items: [certificate(1, 1, "CPR")] }
  })
}

test "an answer about a record that was merged while triage waited isn't used for its survivor" {
  with_center(anns(3), [], () => {
    run = triage_with_pause(each("merge\nskip\n", "mark\nskip\n"), () => {
      expect run_command("merge 2 3 --yes --keep 3").exit_code == 0
    })

    expect pairs_in(run.stdout) == [(1, 2), (1, 3)] and run.stdout.ends_with(counts(0, 0, 1))
    expect run_command("marks").stdout == "No marks.\n" and not Peers.volunteer(3).is_retired
  })
}

test "triage doesn't show a pair whose clash came from one of its own merges" {
  with_center(anns(3), [signup(1, 2, 9), signup(2, 3, 9, place: "Park")], () => {
    expect suggested_pairs() == [(1, 2), (1, 3)]
    run = run_command("triage", input: "keep 1\nmerge\n")
    expect pairs_in(run.stdout) == [(1, 2)] and run.stdout.ends_with(merge_done + counts(1, 0, 0))
  })
}

test "triage's keep and take change the plan as merge's options do, and the latest choice wins" {
  steps: [(Str, Str)] = [
    ("take address=2", "--take address=2"),
    ("keep 2", "--take address=2 --keep 2"),
    ("take phone=2", "--take address=2 --keep 2 --take phone=2"),
    ("take address=1", "--take address=1 --keep 2 --take phone=2"),
    ("Keep  1", "--take address=1 --keep 1 --take phone=2"),
  ]
  with_center(three_addresses(), [], () => {
    previews = steps.map(step => run_command("preview 1 2 {step.1}").stdout + what_now)
    run = run_command("triage", input: steps.map(step => "{step.0}\n").join("") + "merge\nmerge\n")
    expect run.stdout.contains(what_now + previews.join("") + merge_done)

    // The next pair begins with no choices.
    expect run.stdout.ends_with(counts(2, 0, 0))
    expect Peers.volunteer(1).phone is none and Peers.volunteer(1).address == "3 Oak Rd"
  })
}

test "a keep or a take that doesn't fit the pair changes nothing, and asks again" {
  wrong = each("keep 3", "take address=3", "take shoe_size=1", "keep", "keep 1 2", "take phone")
  with_center(three_addresses(), [], () => {
    run = run_command("triage", input: "take address=1\n{wrong}\nmerge\nquit\n")
    expect run.stdout.ends_with(counts(1, 0, 0)) and run.stdout.count(what_now) == 4
    expect Peers.state().volunteers[0] == three_addresses()[0]
  })
}

test "what staff chose still stands when a plan that has changed is shown again" {
  with_center(three_addresses()[..2], [], () => {
    run = triage_with_pause(
      "keep 1\ntake address=1\nmerge\nmerge\n",
      () => Peers.put_item(certificate(1, 2, "CPR")),
    )
    expect run.stdout.contains(plan_changed) and run.stdout.ends_with(merge_done + counts(1, 0, 0))
    expect Peers.state().volunteers[0] == three_addresses()[0]
  })
}

test "if the server fails during triage, what's done stays done, and the rest can be finished" {
  with_center(anns(3), [], () => {
    Peers.cut_off_after(1)
    expect run_command("triage", input: "merge\nmerge\n").exit_code == 3
    Peers.cut_off_after(none)
    expect Peers.volunteer(2).is_retired and run_command("mark 1 3").exit_code == 1
    expect run_command("merge 1 3").stdout
      == "Finishing merge 2.\nMerged 3 into 1. This is merge 2.\n"
  })
}

test "whatever fails in triage, its merge can be finished or undone" {
  before = State { volunteers: people()[..2], items: [hours(1, 1, 7, 60), hours(2, 2, 7, 90)] }
  with_center(before.volunteers, before.items, () => {
    _ = simulate(() => run_command("triage", input: "merge\n"))
    if each(false, true) {
      expect run_command("merge 1 2 --yes").exit_code == 0
      expect Peers.state() == State {
        volunteers: merged().volunteers[..2],
        items: [voided(hours(1, 1, 7, 60)), hours(2, 1, 7, 90)],
      }
    }

    expect run_command("undo 1").exit_code == if read_file("merges/1.json") is none { 1 } else { 0 }
    expect Peers.state() == before
  })
}

test "of a mark and triage's merge of one pair at once, only one happens" {
  with_center(anns(2), [], () => {
    commands: [Str] = ["mark 1 2", "triage"]
    runs = simulate(
      only: [],
      () => tasks.map(commands, command => run_command(command, input: "merge\n")),
    )
    is_merged = Peers.volunteer(2).is_retired
    expect runs[0].exit_code == if is_merged { 1 } else { 0 }
    expect runs[1].stdout.ends_with(counts(if is_merged { 1 } else { 0 }, 0, 0))
  })
}

test "triages that run at once don't merge across each other's marks, or share a number" {
  items = [1, 2, 3].map(id => certificate(id, id, "CPR"))
  with_center(anns(3), items, () => {
    inputs: [Str] = ["merge\n".repeat(6), "mark\nmerge\nmerge\n", "skip\nmerge\nmerge\n"]
    runs = simulate(only: [], () => tasks.map(inputs, input => run_command("triage", input: input)))
    expect runs.all(run => run.exit_code == 0)
    for line in run_command("marks").stdout.lines() {
      ids = line.words().filter_map(word => word.to_int())
      expect ids.is_empty() or record_of(ids[0]) != record_of(ids[1])
    }

    merges = runs.sum(run => run.stdout.count("This is merge"))
    for number in reverse 1..merges + 1 { expect run_command("undo {number}").exit_code == 0 }
    expect Peers.state() == State { volunteers: anns(3), items }
  })
}

// ## Forgetting

// The next command begins at this time.
fn set_clock(to: Str) {
  move_clock((time.parse(to) else panic("the test wrote it")) - Clock.now())
}

fn run_at(moment: Str, arguments: Str) {
  set_clock(moment)
  expect run_command(arguments).exit_code == 0
}

fn two_pairs_with_address() -> List<Volunteer> {
  [two_pairs()[0], Volunteer { ..two_pairs()[1], address: "12 Elm St" }] + two_pairs()[2..]
}

// Merge 1 puts 2 into 1 in the last minute of March 1, and merge 2 puts 4 into 3 in the next.
fn after_two_merges(story: fn()) {
  with_center(two_pairs_with_address(), [1, 2].map(id => certificate(id, id, "CPR")), () => {
    run_at("2026-03-01T23:59:00Z", "merge 1 2 --yes")
    run_at("2026-03-02T00:00:00Z", "merge 3 4 --yes")
    story()
  })
}

const first_listed =
  "Merge 1, 2026-03-01 23:59 UTC: 2 (Ann Lee) into 1 (Ann Lee), 1 moved, 0 voided\n"

const second_listed = "Merge 2, 2026-03-02 00:00 UTC: 4 (Bo Li) into 3 (Bo Li), 0 moved, 0 voided\n"

const forget_first = "forget --before 2026-03-02 --yes"

const anns_details: List<Text> = ["Ann Lee", "ann@example.org", "12 Elm St", "CPR"]

// Returns the contents of every file in the folder of accounts, even a hidden one.
fn saved_files() -> List<Text> {
  var found = List<Text>()
  scenarios.main_host().edit_disk(disk => {
    for path, contents in disk.files {
      if path.starts_with("merges/") { found.push(contents.utf8_lossy()) }
    }
  })

  found
}

fn is_saved(detail: Str) -> Bool { saved_files().any(contents => contents.contains(detail)) }

test "an old merge is forgotten with all its details, and a newer one can still be undone" {
  after_two_merges(() => {
    expect run_command("history").stdout == first_listed + second_listed
    expect anns_details.all(detail => is_saved(detail))
    (patches, newer) = (Peers.patches, read_file("merges/2.json"))

    expect run_command(forget_first) == CommandResult { stdout: first_listed + "Forgot 1 merge.\n" }
    expect not anns_details.any(detail => is_saved(detail)) and read_file("merges/2.json") == newer
    expect run_command("history").stdout == second_listed
    expect run_command("undo 1") == stopped(1, "merge 1 was forgotten, so it can't be undone")
    expect Peers.patches == patches

    expect run_command("undo 2").exit_code == 0 and not Peers.volunteer(4).is_retired
    expect run_command(forget_first) == CommandResult { stdout: "Nothing to forget.\n" }
  })
}

test "nothing is forgotten without approval, or if no merge is old enough" {
  after_two_merges(() => {
    (input, complaint) =
      each(("n\n", "nothing was forgotten"), ("", "the question wasn't answered"))
    saved = saved_files()
    expect run_command("forget --before 2026-03-03", input: input) == CommandResult {
      ..stopped(1, complaint),
      stdout: first_listed + second_listed + "Forget them? [y/n]\n",
    }

    expect run_command("forget --before 2026-03-01")
      == CommandResult { stdout: "Nothing to forget.\n" }
    expect saved_files() == saved
    for command in ["undo 1", "undo 2"] { expect run_command(command).exit_code == 0 }
    expect Peers.state().volunteers == two_pairs_with_address()
  })
}

test "a forgotten merge isn't warned of, and its number isn't given out again" {
  after_two_merges(() => {
    expect run_command("undo 2").exit_code == 0
    expect run_command("suggest").stdout.ends_with("same email (but merge 2 was undone)\n")

    set_peer("center", :drop, optional: true)
    run = run_command("forget --before 2026-03-03", input: "y\n")
    expect run.exit_code == 0 and run.stdout.ends_with("[y/n]\nForgot 2 merges.\n")
    expect run_command("history").stdout == "No merges yet.\n" and not is_saved("Bo Li")
    expect run_command("undo 2") == stopped(1, "merge 2 was forgotten, so it can't be undone")

    set_peer("center", :ok)
    expect run_command("suggest").stdout == other_pair_line
    expect run_command("triage").stdout.starts_with(other_pair_line)
    expect run_command("merge 3 4 --yes").stdout.ends_with("This is merge 3.\n")
  })
}

test "a forgotten merge dates no value, so each is as new as its record" {
  with_stamping_center(registered_thrice(), () => {
    expect run_command("merge 1 2 --yes").exit_code == 0
    if each(false, true) { expect run_command("undo 1").exit_code == 0 }
    expect run_command("preview 1 3").stdout.contains(`phone: change "555-010-1111"`)
    expect run_command(forget_all).exit_code == 0
    expect run_command("preview 1 3").stdout.contains(`phone: keep "555-010-1111"`)
  })
}

test "a merge that's kept still dates its values" {
  with_stamping_center(
    registered_thrice() + [updated_in(1, 4, none), updated_in(1, 5, none)],
    () => {
      run_at("2026-03-01T12:00:00Z", "merge 4 5 --yes")
      run_at("2026-03-02T12:00:00Z", "merge 1 2 --yes")
      for command in ["undo 1", forget_first] { expect run_command(command).exit_code == 0 }
      expect run_command("preview 1 3").stdout.contains(`phone: change "555-010-1111"`)
    },
  )
}

test "a forgotten merge takes no late items" {
  after_two_merges(() => {
    expect run_command(forget_first).exit_code == 0
    if each(false, true) { Peers.put_item(hours(1, 2, 7, 60)) }
    (patches, saved) = (Peers.patches, saved_files())
    expect run_command("merge 1 2 --yes") == stopped(1, "volunteer 2 is retired")
    expect Peers.patches == patches and saved_files() == saved

    set_retired(2, false)
    expect run_command("merge 1 2 --yes").stdout.ends_with("This is merge 3.\n")
  })
}

test "a mark still holds through a forgotten merge, unless that was undone" {
  is_undone = each(false, true)
  with_center(anns(3), [], () => {
    for command in ["mark 1 2", "merge 2 3 --keep 3 --yes"] {
      expect run_command(command).exit_code == 0
    }

    if is_undone { expect run_command("undo 1").exit_code == 0 }
    expect run_command(forget_all).stdout.ends_with("Forgot 1 merge.\n") and not is_saved("Ann")
    expect suggested_pairs().has((1, 3)) == is_undone
    expect run_command("merge 1 3 --yes").exit_code == if is_undone { 0 } else { 1 }
  })
}

test "an unfinished merge or undo isn't forgotten until it has ended, but the others are" {
  (unfinished, ending) =
    each(("merge 1 2", "merge 1 2"), ("merge 1 2", "undo 1"), ("undo 1", "undo 1"))
  with_center(two_pairs(), [1, 2].map(id => certificate(id, id, "CPR")), () => {
    if unfinished == "undo 1" { expect run_command("merge 1 2 --yes").exit_code == 0 }
    run_until_cut_off(unfinished, "y\n", 1)
    expect run_command("merge 3 4 --yes").exit_code == 0
    listed = run_command("history").stdout.lines()[1] + "\n"

    stderr = "Merge 1 is kept, as it isn't finished. First run `volunteer-merge {unfinished}`.\n"
    expect run_command(forget_all) == CommandResult { stdout: listed + "Forgot 1 merge.\n", stderr }
    expect run_command(forget_all) == CommandResult { stdout: "Nothing to forget.\n", stderr }

    expect run_command(ending).exit_code == 0
    expect record_of(2) == if ending == "undo 1" { 2 } else { 1 }
    expect run_command(forget_all).stdout.ends_with("Forgot 1 merge.\n") and not is_saved("Ann")
  })
}

test "a newer merge can still be undone if the clock was put back for those that built on it" {
  with_center(anns(6), [], () => {
    run_at("2026-03-02T12:00:00Z", "merge 1 2 --yes")
    for ids in ["1 3 --keep 3", "3 4", "5 6"] {
      run_at("2026-03-01T12:00:00Z", "merge {ids} --yes")
    }

    run = run_command(forget_first)
    expect run.stdout.starts_with("Merge 4, ") and run.stdout.ends_with("Forgot 1 merge.\n")
    expect run.stderr == """
      Merge 2 is kept, as merge 1 couldn't be undone without undoing it first.
      Merge 3 is kept, as merge 2 couldn't be undone without undoing it first.

      """
    for number in [3, 2, 1] { expect run_command("undo {number}").exit_code == 0 }
    expect Peers.state().volunteers[..4] == anns(4)
    expect run_command(forget_first).stdout.ends_with("Forgot 2 merges.\n")
  })
}

test "a merge is forgotten completely or not at all" {
  after_two_merges(() => check_all_or_nothing(forget_first, reads: ["history"]))
}

test "whatever fails, each merge is whole or forgotten, and running it again does the rest" {
  with_center(anns(3), [1, 2, 3].map(id => certificate(id, id, "CPR")), () => {
    for id in [2, 3] { expect run_command("merge 1 {id} --yes").exit_code == 0 }
    listed = run_command("history").stdout
    _ = simulate(() => run_command(forget_all))

    left = run_command("history").stdout
    whole = [2, 1].filter(number => left.contains("Merge {number}, "))
    expect if whole.is_empty() { left == "No merges yet.\n" } else { listed.ends_with(left) }
    if each(false, true) {
      for number in whole { expect run_command("undo {number}").exit_code == 0 }
      for number in 1..=2 { expect (record_of(number + 1) != 1) == whole.has(number) }
    }

    expect run_command(forget_all).exit_code == 0
    power_loss()
    expect not anns_details.any(detail => is_saved(detail))
  })
}

test "nothing is left of an account that a run was saving when it failed" {
  with_center(anns(2), [], () => {
    command = each("merge 1 2 --yes", "undo 1")
    if command == "undo 1" { expect run_command("merge 1 2 --yes").exit_code == 0 }
    _ = simulate(() => run_command(command))
    run = run_command(forget_all)
    expect run.exit_code == 0
    if run.stderr.contains("isn't finished") {
      for next in [command, forget_all] { expect run_command(next).exit_code == 0 }
    }

    power_loss()
    expect not anns_details.any(detail => is_saved(detail))
  })
}

test "a merge that's undone or given late items as it's forgotten gets all of that or none" {
  (rival, owners) = each(("undo 1", [2, 2]), ("merge 1 2 --yes", [1, 1]))
  with_center(anns(2), [certificate(1, 2, "CPR")], () => {
    expect run_command("merge 1 2 --yes --keep 1").exit_code == 0
    Peers.put_item(certificate(2, 2, "CPR"))
    commands: [Str] = [rival, forget_all, forget_all]
    runs = simulate(only: [], () => tasks.map(commands, command => run_command(command)))

    is_first = runs[0].exit_code == 0
    expect is_first or runs[0].exit_code == 1
    expect [record_of(1), record_of(2)] == if is_first { owners } else { [1, 2] }
    expect runs.count(run => run.stdout.ends_with("Forgot 1 merge.\n")) == 1
    expect runs.count(run => run == CommandResult { stdout: "Nothing to forget.\n" }) == 1
    expect not anns_details.any(detail => is_saved(detail))
  })
}

test "a merge that's forgotten while suggest reads only counts as under way if it was" {
  is_merged_meanwhile = each(false, true)
  with_center(anns(3), [signup(1, 2, 9), signup(2, 3, 9, place: "Park")], () => {
    command = "merge 1 2 --yes --keep 1"
    if not is_merged_meanwhile { expect run_command(command).exit_code == 0 }
    set_peer_behavior("center", Behavior { path: "/volunteers/3/signups", response: :slow(8s) })
    (run, _) = tasks.all(
      () => run_command("suggest"),
      () => {
        _ = tasks.sleep(1s)
        for next in [command, forget_all] { expect run_command(next).exit_code == 0 }
      },
    )
    expect run.stdout == no_duplicates
    expect run.stderr.contains("merge 1 was under way") == is_merged_meanwhile
  })
}

test "triage follows a record through a merge that was forgotten while it waited" {
  with_center(anns(3), [], () => {
    run = triage_with_pause("merge\nmerge\n", () => {
      for command in ["merge 2 3 --yes --keep 3", forget_all] {
        expect run_command(command).exit_code == 0
      }
    })

    expect pairs_in(run.stdout) == [(1, 2), (1, 3)]
    expect run.stdout.ends_with("Merged 3 into 1. This is merge 2.\n" + counts(1, 0, 0))
  })
}

test "a merge that began at the very start of the day is kept, even from an older account" {
  (started, printed) = each(
    ("2026-03-01T23:59:59.999Z", "Forgot 1 merge.\n"),
    ("2026-03-02T00:00:00Z", "Nothing to forget.\n"),
  )
  after_merging_anns([], () => {
    saved = read_file("merges/1.json") else panic("the merge saved it")
    start_line =
      saved.lines().first_where(line => line.contains(`"started"`)) else panic("it has one")
    expect saved.contains(",\n  \"is_forgotten\": false")
    older = saved.replace(",\n  \"is_forgotten\": false", "")
    write_file("merges/1.json", older.replace(start_line, "\"started\": \"{started}\","))
    expect run_command(forget_first).stdout.ends_with(printed)
  })
}

test "forget needs a real date, and the settings" {
  (arguments, complaint) = each(
    ("forget --before 2026-03-02 --yes", "CENTER_URL"),
    ("forget --yes", "--before"),
    ("forget --before", "--before"),
    ("forget --before 2026-02-30", "--before"),
    ("forget --before March", "--before"),
    ("forget --before 2026-3-2", "--before"),
    ("forget --before 2026-03-02T12:00:00Z", "--before"),
  )
  expect_usage_error(arguments, complaint)
}

// ## Generated marks

type Ruling =
  | merged(Choice, Choice)
  | undid_latest
  | marked(Choice, Choice)
  | unmarked(Choice)
  | forgot_all

test "after any merges, undos and marks, just the records with two marked people are held apart" (
  rulings: [Ruling; 12],
) {
  var marked = Set<(Int, Int)>(), past = List<Int>(), merges = 0
  with_center(anns(6), List.filled_by(6, at => certificate(at + 1, at + 1, "CPR")), () => {
    for ruling in rulings {
      active =
        Peers.volunteers.filter(person => not person.is_retired).map(person => Int(person.id))
      pairs = active.flat_map(a => active.filter(b => a < b).map(b => (a, b)))
      apart = marked.keys().map(((a, b)) => in_order(record_of(a), record_of(b)))
      expect suggested_pairs() == pairs.filter(pair => not apart.has(pair))

      match ruling {
        :merged(first, second) => {
          (a, b) = (active[first % active.size], active[second % active.size])
          is_allowed = a != b and not apart.has(in_order(a, b))
          expect run_command("merge {a} {b} --keep {a} --yes").exit_code
            == if is_allowed { 0 } else { 1 }
          if is_allowed {
            merges += 1
            past.push(merges)
          }
        }
        :undid_latest => if past.pop() is some(number) {
          expect run_command("undo {number}").exit_code == 0
        }
        :marked(first, second) => {
          (a, b) = (active[first % active.size], active[second % active.size])
          expect run_command("mark {a} {b}").exit_code == if a == b { 1 } else { 0 }
          if a != b { marked.add(in_order(a, b)) }
        }
        :unmarked(choice) => if not marked.is_empty() {
          (a, b) = marked.keys()[choice % marked.size]
          expect run_command("unmark {b} {a}").exit_code == 0
          _ = marked.swap_remove((a, b))
        }
        :forgot_all => {
          expect run_command(forget_all).exit_code == 0
          past.clear()
        }
      }

      expect marked.all(((a, b)) => record_of(a) != record_of(b))
    }
  })
}

type Reply = merge | merge_into_higher | mark | skip

// The model goes by where each volunteer's certificate is, and asks nothing of the program's code.
test "for any answers and clashes, triage asks about just the pairs that are due" (
  replies: [Reply; 15],
  places: [Bool?; 6],
) {
  bookings = List.filled_by(6, at => at).filter_map(at => {
    signup(at + 1, at + 1, 9, place: if try places[at] { "Pantry" } else { "Park" })
  })

  items = List.filled_by(6, at => certificate(at + 1, at + 1, "CPR")) + bookings
  with_center(anns(6), items, () => {
    var records = List.filled_by(7, id => Int(id)), apart = List<(Int, Int)>()
    for first in 1..=6 {
      for second in 1..=6 {
        if places[first - 1] == true and places[second - 1] == false { apart.push((first, second)) }
      }
    }

    var due = List<(Int, Int)>(), input = "", merged = 0, marked = 0, skipped = 0
    for (first, second) in suggested_pairs() {
      (a, b) = in_order(records[first], records[second])
      is_apart = apart.any(((x, y)) => in_order(records[x], records[y]) == (a, b))
      if a == b or is_apart or due.has((a, b)) { continue }
      match replies[due.size] {
        :merge | :merge_into_higher => {
          kept = if replies[due.size] is :merge { a } else { b }
          input += "keep {kept}\nmerge\n"
          records = records.map(id => if id == a or id == b { kept } else { id })
          merged += 1
        }
        :mark => {
          input += "mark\n"
          apart.push((a, b))
          marked += 1
        }
        :skip => {
          input += "skip\n"
          skipped += 1
        }
      }

      due.push((a, b))
    }

    run = run_command("triage", input: input)
    expect pairs_in(run.stdout) == due and run.stdout.ends_with(counts(merged, marked, skipped))
    for id in 1..=6 { expect record_of(id) == records[id] }
    expect apart.all(((a, b)) => record_of(a) != record_of(b))

    for number in reverse 1..merged + 1 { expect run_command("undo {number}").exit_code == 0 }
    expect Peers.state() == State { volunteers: anns(6), items }
  })
}

// ## Generated dates

// The clock may show any of a few days at each merge, and so may go backward.
type Day = Int where 1 <= it <= 4
type Act = merged(Choice, Choice, Day) | undid(Choice) | forgot(Day)
data Modeled { number: Int, ids: [Int; 2], day: Day, is_undone: Bool = false }

fn Modeled.waits_for(self, later: Modeled) -> Bool {
  later.number > @number
    and not (@is_undone or later.is_undone)
    and later.ids.any(id => @ids.has(id))
}

// Returns the merges that are new enough, and all that have to be undone before one of those.
fn still_needed(whole: [Modeled], day: Day) -> List<Modeled> {
  var needed = whole.filter(past => past.day >= day)
  for _ in whole {
    needed = whole.filter(past => needed.any(other => other == past or other.waits_for(past)))
  }

  needed
}

test "for any merges, undos and dates, just the details that are still needed are kept" (
  acts: [Act; 12],
) {
  var whole = List<Modeled>(), merges = 0
  with_center(anns(6), List.filled_by(6, at => certificate(at + 1, at + 1, "CPR")), () => {
    for act in acts {
      match act {
        :merged(first, second, day) => {
          active = Peers.volunteers.filter(person => not person.is_retired)
          ids = [Int(active[first % active.size].id), Int(active[second % active.size].id)]
          if ids[0] == ids[1] { continue }

          // The spare is given an address that only this merge saves.
          merges += 1
          Peers.put_volunteer(Volunteer { ..Peers.volunteer(ids[1]), address: "Flat {merges}." })
          set_clock("2026-03-0{day}T12:00:00Z")
          run = run_command("merge {ids[0]} {ids[1]} --yes --keep {ids[0]} --take address={ids[0]}")
          expect run.stdout.ends_with("This is merge {merges}.\n")
          Peers.put_volunteer(Volunteer { ..Peers.volunteer(ids[1]), address: none })
          whole.push(Modeled { number: merges, ids, day })
        }
        :undid(choice) => if merges > 0 {
          number = choice % merges + 1
          at = whole.find_where(past => past.number == number)
          can_undo = at is some(found) and not whole.any(later => whole[found].waits_for(later))
          expect run_command("undo {number}").exit_code == if can_undo { 0 } else { 1 }
          if can_undo and at is some(found) { whole[found].is_undone = true }
        }
        :forgot(day) => {
          expect run_command("forget --before 2026-03-0{day} --yes").exit_code == 0
          whole = still_needed(whole, day)
        }
      }

      for number in 1..merges + 1 {
        expect is_saved("Flat {number}.") == whole.any(past => past.number == number)
      }
    }

    for past in reverse whole { expect run_command("undo {past.number}").exit_code == 0 }
  })
}
