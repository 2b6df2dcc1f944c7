// Forgetting old merges.
import tasks
import time
import server/scenarios {
  Behavior, CommandResult, Peers, check_all_or_nothing, move_clock, power_loss, read_file,
  run_command, set_peer, set_peer_behavior, write_file,
}
import ../fake_center { FakeCenter }
import ../main { with_center }
import ../records { Volunteer }
import ../samples { certificate, hours, signup }
import ./drawn { Choice }
import ./fixtures { anns, registered_thrice, two_pairs, updated_in }
import ./outputs { counts, no_duplicates, other_pair_line, pairs_in, stopped }
import ./steps {
  after_merging_anns, forget_all, record_of, run_until_cut_off, set_retired, suggested_pairs,
  triage_with_pause, with_stamping_center,
}

with scenarios
with Peers = FakeCenter {}

// The next command begins at this time.
fn set_clock(to: Str) {
  move_clock((time.parse(to) else panic("the test wrote it")) - Clock.now())
}

fn run_at(moment: Str, arguments: Str) {
  set_clock(moment)
  expect run_command(arguments).exit_code == 0
}

fn two_pairs_with_address() -> List<Volunteer> {
  [two_pairs()[0], Volunteer { ..two_pairs()[1], address: "12 Elm St" }] + two_pairs()[2..]
}

// Merge 1 puts 2 into 1 in the last minute of March 1, and merge 2 puts 4 into 3 in the next.
fn after_two_merges(story: fn()) {
  with_center(two_pairs_with_address(), [1, 2].map(id => certificate(id, id, "CPR")), () => {
    run_at("2026-03-01T23:59:00Z", "merge 1 2 --yes")
    run_at("2026-03-02T00:00:00Z", "merge 3 4 --yes")
    story()
  })
}

const first_listed =
  "Merge 1, 2026-03-01 23:59 UTC: 2 (Ann Lee) into 1 (Ann Lee), 1 moved, 0 voided\n"

const second_listed = "Merge 2, 2026-03-02 00:00 UTC: 4 (Bo Li) into 3 (Bo Li), 0 moved, 0 voided\n"

const forget_first = "forget --before 2026-03-02 --yes"

const anns_details: List<Text> = ["Ann Lee", "ann@example.org", "12 Elm St", "CPR"]

// Returns the contents of every file in the folder of accounts, even a hidden one.
fn saved_files() -> List<Text> {
  var found = List<Text>()
  scenarios.main_host().edit_disk(disk => {
    for path, contents in disk.files {
      if path.starts_with("merges/") { found.push(contents.utf8_lossy()) }
    }
  })

  found
}

fn is_saved(detail: Str) -> Bool { saved_files().any(contents => contents.contains(detail)) }

test "an old merge is forgotten with all its details, and a newer one can still be undone" {
  after_two_merges(() => {
    expect run_command("history").stdout == first_listed + second_listed
    expect anns_details.all(detail => is_saved(detail))
    (patches, newer) = (Peers.patches, read_file("merges/2.json"))

    expect run_command(forget_first) == CommandResult { stdout: first_listed + "Forgot 1 merge.\n" }
    expect not anns_details.any(detail => is_saved(detail)) and read_file("merges/2.json") == newer
    expect run_command("history").stdout == second_listed
    expect run_command("undo 1") == stopped(1, "merge 1 was forgotten, so it can't be undone")
    expect Peers.patches == patches

    expect run_command("undo 2").exit_code == 0 and not Peers.volunteer(4).is_retired
    expect run_command(forget_first) == CommandResult { stdout: "Nothing to forget.\n" }
  })
}

test "nothing is forgotten without approval, or if no merge is old enough" {
  after_two_merges(() => {
    (input, complaint) =
      each(("n\n", "nothing was forgotten"), ("", "the question wasn't answered"))
    saved = saved_files()
    expect run_command("forget --before 2026-03-03", input: input) == CommandResult {
      ..stopped(1, complaint),
      stdout: first_listed + second_listed + "Forget them? [y/n]\n",
    }

    expect run_command("forget --before 2026-03-01")
      == CommandResult { stdout: "Nothing to forget.\n" }
    expect saved_files() == saved
    for command in ["undo 1", "undo 2"] { expect run_command(command).exit_code == 0 }
    expect Peers.state().volunteers == two_pairs_with_address()
  })
}

test "a forgotten merge isn't warned of, and its number isn't given out again" {
  after_two_merges(() => {
    expect run_command("undo 2").exit_code == 0
    expect run_command("suggest").stdout.ends_with("same email (but merge 2 was undone)\n")

    set_peer("center", :drop, optional: true)
    run = run_command("forget --before 2026-03-03", input: "y\n")
    expect run.exit_code == 0 and run.stdout.ends_with("[y/n]\nForgot 2 merges.\n")
    expect run_command("history").stdout == "No merges yet.\n" and not is_saved("Bo Li")
    expect run_command("undo 2") == stopped(1, "merge 2 was forgotten, so it can't be undone")

    set_peer("center", :ok)
    expect run_command("suggest").stdout == other_pair_line
    expect run_command("triage").stdout.starts_with(other_pair_line)
    expect run_command("merge 3 4 --yes").stdout.ends_with("This is merge 3.\n")
  })
}

test "a forgotten merge dates no value, so each is as new as its record" {
  with_stamping_center(registered_thrice(), () => {
    expect run_command("merge 1 2 --yes").exit_code == 0
    if each(false, true) { expect run_command("undo 1").exit_code == 0 }
    expect run_command("preview 1 3").stdout.contains(`phone: change "555-010-1111"`)
    expect run_command(forget_all).exit_code == 0
    expect run_command("preview 1 3").stdout.contains(`phone: keep "555-010-1111"`)
  })
}

test "a merge that's kept still dates its values" {
  with_stamping_center(
    registered_thrice() + [updated_in(1, 4, none), updated_in(1, 5, none)],
    () => {
      run_at("2026-03-01T12:00:00Z", "merge 4 5 --yes")
      run_at("2026-03-02T12:00:00Z", "merge 1 2 --yes")
      for command in ["undo 1", forget_first] { expect run_command(command).exit_code == 0 }
      expect run_command("preview 1 3").stdout.contains(`phone: change "555-010-1111"`)
    },
  )
}

test "a forgotten merge takes no late items" {
  after_two_merges(() => {
    expect run_command(forget_first).exit_code == 0
    if each(false, true) { Peers.put_item(hours(1, 2, 7, 60)) }
    (patches, saved) = (Peers.patches, saved_files())
    expect run_command("merge 1 2 --yes") == stopped(1, "volunteer 2 is retired")
    expect Peers.patches == patches and saved_files() == saved

    set_retired(2, false)
    expect run_command("merge 1 2 --yes").stdout.ends_with("This is merge 3.\n")
  })
}

test "a mark still holds through a forgotten merge, unless that was undone" {
  is_undone = each(false, true)
  with_center(anns(3), [], () => {
    for command in ["mark 1 2", "merge 2 3 --keep 3 --yes"] {
      expect run_command(command).exit_code == 0
    }

    if is_undone { expect run_command("undo 1").exit_code == 0 }
    expect run_command(forget_all).stdout.ends_with("Forgot 1 merge.\n") and not is_saved("Ann")
    expect suggested_pairs().has((1, 3)) == is_undone
    expect run_command("merge 1 3 --yes").exit_code == if is_undone { 0 } else { 1 }
  })
}

test "an unfinished merge or undo isn't forgotten until it has ended, but the others are" {
  (unfinished, ending) =
    each(("merge 1 2", "merge 1 2"), ("merge 1 2", "undo 1"), ("undo 1", "undo 1"))
  with_center(two_pairs(), [1, 2].map(id => certificate(id, id, "CPR")), () => {
    if unfinished == "undo 1" { expect run_command("merge 1 2 --yes").exit_code == 0 }
    run_until_cut_off(unfinished, "y\n", 1)
    expect run_command("merge 3 4 --yes").exit_code == 0
    listed = run_command("history").stdout.lines()[1] + "\n"

    stderr = "Merge 1 is kept, as it isn't finished. First run `volunteer-merge {unfinished}`.\n"
    expect run_command(forget_all) == CommandResult { stdout: listed + "Forgot 1 merge.\n", stderr }
    expect run_command(forget_all) == CommandResult { stdout: "Nothing to forget.\n", stderr }

    expect run_command(ending).exit_code == 0
    expect record_of(2) == if ending == "undo 1" { 2 } else { 1 }
    expect run_command(forget_all).stdout.ends_with("Forgot 1 merge.\n") and not is_saved("Ann")
  })
}

test "a newer merge can still be undone if the clock was put back for those that built on it" {
  with_center(anns(6), [], () => {
    run_at("2026-03-02T12:00:00Z", "merge 1 2 --yes")
    for ids in ["1 3 --keep 3", "3 4", "5 6"] {
      run_at("2026-03-01T12:00:00Z", "merge {ids} --yes")
    }

    run = run_command(forget_first)
    expect run.stdout.starts_with("Merge 4, ") and run.stdout.ends_with("Forgot 1 merge.\n")
    expect run.stderr == """
      Merge 2 is kept, as merge 1 couldn't be undone without undoing it first.
      Merge 3 is kept, as merge 2 couldn't be undone without undoing it first.

      """
    for number in [3, 2, 1] { expect run_command("undo {number}").exit_code == 0 }
    expect Peers.state().volunteers[..4] == anns(4)
    expect run_command(forget_first).stdout.ends_with("Forgot 2 merges.\n")
  })
}

test "a merge is forgotten completely or not at all" {
  after_two_merges(() => check_all_or_nothing(forget_first, reads: ["history"]))
}

test "whatever fails, each merge is whole or forgotten, and running it again does the rest" {
  with_center(anns(3), [1, 2, 3].map(id => certificate(id, id, "CPR")), () => {
    for id in [2, 3] { expect run_command("merge 1 {id} --yes").exit_code == 0 }
    listed = run_command("history").stdout
    _ = simulate(() => run_command(forget_all))

    left = run_command("history").stdout
    whole = [2, 1].filter(number => left.contains("Merge {number}, "))
    expect if whole.is_empty() { left == "No merges yet.\n" } else { listed.ends_with(left) }
    if each(false, true) {
      for number in whole { expect run_command("undo {number}").exit_code == 0 }
      for number in 1..=2 { expect (record_of(number + 1) != 1) == whole.has(number) }
    }

    expect run_command(forget_all).exit_code == 0
    power_loss()
    expect not anns_details.any(detail => is_saved(detail))
  })
}

test "nothing is left of an account that a run was saving when it failed" {
  with_center(anns(2), [], () => {
    command = each("merge 1 2 --yes", "undo 1")
    if command == "undo 1" { expect run_command("merge 1 2 --yes").exit_code == 0 }
    _ = simulate(() => run_command(command))
    run = run_command(forget_all)
    expect run.exit_code == 0
    if run.stderr.contains("isn't finished") {
      for next in [command, forget_all] { expect run_command(next).exit_code == 0 }
    }

    power_loss()
    expect not anns_details.any(detail => is_saved(detail))
  })
}

test "a merge that's undone or given late items as it's forgotten gets all of that or none" {
  (rival, owners) = each(("undo 1", [2, 2]), ("merge 1 2 --yes", [1, 1]))
  with_center(anns(2), [certificate(1, 2, "CPR")], () => {
    expect run_command("merge 1 2 --yes --keep 1").exit_code == 0
    Peers.put_item(certificate(2, 2, "CPR"))
    commands: [Str] = [rival, forget_all, forget_all]
    runs = simulate(only: [], () => tasks.map(commands, command => run_command(command)))

    is_first = runs[0].exit_code == 0
    expect is_first or runs[0].exit_code == 1
    expect [record_of(1), record_of(2)] == if is_first { owners } else { [1, 2] }
    expect runs.count(run => run.stdout.ends_with("Forgot 1 merge.\n")) == 1
    expect runs.count(run => run == CommandResult { stdout: "Nothing to forget.\n" }) == 1
    expect not anns_details.any(detail => is_saved(detail))
  })
}

test "a merge that's forgotten while suggest reads only counts as under way if it was" {
  is_merged_meanwhile = each(false, true)
  with_center(anns(3), [signup(1, 2, 9), signup(2, 3, 9, place: "Park")], () => {
    command = "merge 1 2 --yes --keep 1"
    if not is_merged_meanwhile { expect run_command(command).exit_code == 0 }
    set_peer_behavior("center", Behavior { path: "/volunteers/3/signups", response: :slow(8s) })
    (run, _) = tasks.all(
      () => run_command("suggest"),
      () => {
        _ = tasks.sleep(1s)
        for next in [command, forget_all] { expect run_command(next).exit_code == 0 }
      },
    )
    expect run.stdout == no_duplicates
    expect run.stderr.contains("merge 1 was under way") == is_merged_meanwhile
  })
}

test "triage follows a record through a merge that was forgotten while it waited" {
  with_center(anns(3), [], () => {
    run = triage_with_pause("merge\nmerge\n", () => {
      for command in ["merge 2 3 --yes --keep 3", forget_all] {
        expect run_command(command).exit_code == 0
      }
    })

    expect pairs_in(run.stdout) == [(1, 2), (1, 3)]
    expect run.stdout.ends_with("Merged 3 into 1. This is merge 2.\n" + counts(1, 0, 0))
  })
}

test "a merge that began at the very start of the day is kept, even from an older account" {
  (started, printed) = each(
    ("2026-03-01T23:59:59.999Z", "Forgot 1 merge.\n"),
    ("2026-03-02T00:00:00Z", "Nothing to forget.\n"),
  )
  after_merging_anns([], () => {
    saved = read_file("merges/1.json") else panic("the merge saved it")
    start_line =
      saved.lines().first_where(line => line.contains(`"started"`)) else panic("it has one")
    expect saved.contains(",\n  \"is_forgotten\": false")
    older = saved.replace(",\n  \"is_forgotten\": false", "")
    write_file("merges/1.json", older.replace(start_line, "\"started\": \"{started}\","))
    expect run_command(forget_first).stdout.ends_with(printed)
  })
}

// ## Generated dates

// The clock may show any of a few days at each merge, and so may go backward.
type Day = Int where 1 <= it <= 4
type Act = merged(Choice, Choice, Day) | undid(Choice) | forgot(Day)
data Modeled { number: Int, ids: [Int; 2], day: Day, is_undone: Bool = false }

fn Modeled.waits_for(self, later: Modeled) -> Bool {
  later.number > @number
    and not (@is_undone or later.is_undone)
    and later.ids.any(id => @ids.has(id))
}

// Returns the merges that are new enough, and all that have to be undone before one of those.
fn still_needed(whole: [Modeled], day: Day) -> List<Modeled> {
  var needed = whole.filter(past => past.day >= day)
  for _ in whole {
    needed = whole.filter(past => needed.any(other => other == past or other.waits_for(past)))
  }

  needed
}

test "for any merges, undos and dates, just the details that are still needed are kept" (
  acts: [Act; 12],
) {
  var whole = List<Modeled>(), merges = 0
  with_center(anns(6), List.filled_by(6, at => certificate(at + 1, at + 1, "CPR")), () => {
    for act in acts {
      match act {
        :merged(first, second, day) => {
          active = Peers.volunteers.filter(person => not person.is_retired)
          ids = [Int(active[first % active.size].id), Int(active[second % active.size].id)]
          if ids[0] == ids[1] { continue }

          // The spare is given an address that only this merge saves.
          merges += 1
          Peers.put_volunteer(Volunteer { ..Peers.volunteer(ids[1]), address: "Flat {merges}." })
          set_clock("2026-03-0{day}T12:00:00Z")
          run = run_command("merge {ids[0]} {ids[1]} --yes --keep {ids[0]} --take address={ids[0]}")
          expect run.stdout.ends_with("This is merge {merges}.\n")
          Peers.put_volunteer(Volunteer { ..Peers.volunteer(ids[1]), address: none })
          whole.push(Modeled { number: merges, ids, day })
        }
        :undid(choice) => if merges > 0 {
          number = choice % merges + 1
          at = whole.find_where(past => past.number == number)
          can_undo = at is some(found) and not whole.any(later => whole[found].waits_for(later))
          expect run_command("undo {number}").exit_code == if can_undo { 0 } else { 1 }
          if can_undo and at is some(found) { whole[found].is_undone = true }
        }
        :forgot(day) => {
          expect run_command("forget --before 2026-03-0{day} --yes").exit_code == 0
          whole = still_needed(whole, day)
        }
      }

      for number in 1..merges + 1 {
        expect is_saved("Flat {number}.") == whole.any(past => past.number == number)
      }
    }

    for past in reverse whole { expect run_command("undo {past.number}").exit_code == 0 }
  })
}
