// Going through the suggestions with `triage`.
import tasks
import server/scenarios { CommandResult, Peers, read_file, run_command }
import ../fake_center { FakeCenter, State }
import ../main { with_center }
import ../records { Volunteer, VolunteerId }
import ../samples { certificate, hours, signup, voided, volunteer }
import ./drawn { in_order }
import ./fixtures { anns, history, merged, people, three_addresses, two_pairs }
import ./outputs { anns_line, counts, merge_done, pairs_in, plan, plan_changed, what_now }
import ./steps {
  after_merging_anns, record_of, run_until_cut_off, set_retired, suggested_pairs, triage_with_pause,
}

with scenarios
with Peers = FakeCenter {}

test "triage shows each suggestion with its plan, and a skip isn't remembered" {
  with_center(people(), history(), () => {
    shown = run_command("suggest").stdout + plan
    expect run_command("triage", input: "\nskip it\n{"x".repeat(2000)}\n Skip \n")
      == CommandResult { stdout: shown + what_now.repeat(4) + counts(0, 0, 1) }
    expect run_command("triage", input: each("quit\nskip\n", ""))
      == CommandResult { stdout: shown + what_now + counts(0, 0, 0) }
    expect Peers.patches == 0
  })
}

test "triage goes in the order of the suggestions, and lists the volunteers once" {
  with_center(people() + [Volunteer { ..people()[2], id: VolunteerId(5) }], [], () => {
    run = triage_with_pause("skip\nskip\n", () => Peers.refuse_listings())
    expect pairs_in(run.stdout) == [(3, 5), (1, 2)] and run.stdout.ends_with(counts(0, 0, 2))
  })
}

type Hindrance = mark | clash | unlike | retired | odd | unfinished_merge

// Makes sure that `suggest` no longer lists 3 and 4.
fn hinder(hindrance: Hindrance) {
  match hindrance {
    :mark => expect run_command("mark 3 4").exit_code == 0
    :clash => for item in [signup(1, 3, 9), signup(2, 4, 9, place: "Park")] { Peers.put_item(item) }
    :unlike => Peers.put_volunteer(Volunteer { ..Peers.volunteer(4), email: none })
    :retired => set_retired(4, true)
    :odd => Peers.send_as("/volunteers/4", "updated", "null")
    :unfinished_merge => run_until_cut_off("merge 3 9 --yes", "", 0)
  }

  expect not suggested_pairs().has((3, 4))
}

test "triage passes over a pair that wouldn't be suggested by its turn" {
  hindrance = each(Hindrance.all)
  with_center(two_pairs() + [volunteer(9, "Cy")], [], () => {
    run = triage_with_pause("skip\nskip\n", () => hinder(hindrance))
    expect run.exit_code == 0 and pairs_in(run.stdout) == [(1, 2)]
    expect run.stdout.ends_with(counts(0, 0, 1)) and run.stderr == run_command("suggest").stderr
  })
}

test "triage replaces a record that was merged meanwhile by its survivor, unless that's undone" {
  is_undone = each(false, true)
  namesakes = [8, 9].map(id => volunteer(id, "Bo Li"))
  with_center(two_pairs() + namesakes, [], () => {
    run = triage_with_pause("skip\nskip\n", () => {
      expect run_command("merge 3 8 --yes --keep 8 --take email=8").exit_code == 0
      expect run_command("merge 8 9 --yes --keep 9").exit_code == 0
      if is_undone { expect run_command("undo 2").exit_code == 0 }
      Peers.put_volunteer(Volunteer {
        ..Peers.volunteer(if is_undone { 8 } else { 9 }),
        email: "bo@example.org",
      })
    })

    expect pairs_in(run.stdout) == [(1, 2), (4, if is_undone { 8 } else { 9 })]
  })
}

test "triage doesn't replace a spare that was brought back by hand before it began" {
  after_merging_anns([], () => {
    set_retired(2, false)
    expect pairs_in(run_command("triage").stdout) == [(1, 2)]
  })
}

test "each of triage's merges has its own number, and is undone like any other" {
  with_center(anns(3), [], () => {
    run = run_command("triage", input: "merge\nmerge\n")
    expect run.exit_code == 0 and pairs_in(run.stdout) == [(1, 2), (1, 3)]
    expect run.stdout.ends_with("Merged 3 into 1. This is merge 2.\n" + counts(2, 0, 0))
    for command in ["undo 2", "undo 1"] { expect run_command(command).exit_code == 0 }
    expect Peers.state().volunteers == anns(3)
  })
}

test "triage carries out the same merge as the command" {
  with_center(people(), history(), () => {
    expect run_command("triage", input: "merge\n").stdout
      .ends_with(plan + what_now + merge_done + counts(1, 0, 0))
    expect Peers.state() == merged()
  })
}

test "triage gives no pair two turns" {
  (answers, ending, retired, listed) = each(
    ("merge\nskip\n", counts(1, 0, 1), 2, "No marks.\n"),
    ("skip\nmerge\n", counts(1, 0, 1), 3, "No marks.\n"),
    ("mark\nmerge\n", counts(1, 1, 0), 3, "1 and 2\n"),
  )
  with_center(anns(3), [], () => {
    run = run_command("triage", input: answers)
    expect run.exit_code == 0 and run.stdout.count(what_now) == 2 and run.stdout.ends_with(ending)
    expect Peers.volunteers.filter(person => person.is_retired) == [Peers.volunteer(retired)]
    expect run_command("marks").stdout == listed
  })
}

test "triage says why it can't merge a pair that would lose hours, and asks again" {
  with_center(anns(2), [hours(1, 1, 7, 180), hours(2, 1, 7, 150)], () => {
    run = run_command("triage", input: "merge\nmaybe\n")
    expect run.exit_code == 0 and run.stdout.ends_with(counts(0, 0, 0))
    expect run.stdout.contains("Shift 7 would drop from 330 to 180 minutes.\n")
    expect run.stdout.count(what_now) == 3 and run.stdout.contains("--allow-lost-hours")
    expect Peers.patches == 0 and read_file("merges/1.json") is none
  })
}

test "triage doesn't merge a pair that stopped being a suggestion while it waited" {
  hindrance = each(Hindrance.all)
  with_center(two_pairs()[2..] + [volunteer(9, "Cy")], [], () => {
    run = triage_with_pause("merge\n", () => hinder(hindrance))
    expect run.exit_code == 0 and run.stdout.ends_with(what_now + plan_changed + counts(0, 0, 0))
    expect Peers.patches == 0
  })
}

test "a plan that changed while triage waited is shown again, and needs another answer" {
  with_center(anns(2), [], () => {
    run = triage_with_pause("merge\nmerge\n", () => Peers.put_item(certificate(1, 2, "CPR")))
    expect run == CommandResult {
      stdout: anns_line
        + "Keep 1 (Ann Lee) and retire 2 (Ann Lee).\n"
        + what_now
        + plan_changed
        + anns_line
        + "Keep 2 (Ann Lee) and retire 1 (Ann Lee).\n"
        + what_now
        + "Merged 1 into 2. This is merge 1.\n"
        + counts(1, 0, 0),
    }
  })
}

test "what leaves the plan as it was doesn't stop triage's merge, and isn't lost" {
  with_center(two_pairs(), [], () => {
    run = triage_with_pause("merge\n", () => {
      Peers.put_item(certificate(1, 1, "CPR"))
      expect run_command("merge 3 4 --yes").exit_code == 0
    })

    expect run.stdout.ends_with(what_now + "Merged 2 into 1. This is merge 2.\n" + counts(1, 0, 0))
    for command in ["undo 1", "undo 2"] { expect run_command(command).exit_code == 0 }
    expect Peers.state() == State { volunteers: two_pairs(), items: [certificate(1, 1, "CPR")] }
  })
}

test "an answer about a record that was merged while triage waited isn't used for its survivor" {
  with_center(anns(3), [], () => {
    run = triage_with_pause(each("merge\nskip\n", "mark\nskip\n"), () => {
      expect run_command("merge 2 3 --yes --keep 3").exit_code == 0
    })

    expect pairs_in(run.stdout) == [(1, 2), (1, 3)] and run.stdout.ends_with(counts(0, 0, 1))
    expect run_command("marks").stdout == "No marks.\n" and not Peers.volunteer(3).is_retired
  })
}

test "triage doesn't show a pair whose clash came from one of its own merges" {
  with_center(anns(3), [signup(1, 2, 9), signup(2, 3, 9, place: "Park")], () => {
    expect suggested_pairs() == [(1, 2), (1, 3)]
    run = run_command("triage", input: "keep 1\nmerge\n")
    expect pairs_in(run.stdout) == [(1, 2)] and run.stdout.ends_with(merge_done + counts(1, 0, 0))
  })
}

test "triage's keep and take change the plan as merge's options do, and the latest choice wins" {
  steps: [(Str, Str)] = [
    ("take address=2", "--take address=2"),
    ("keep 2", "--take address=2 --keep 2"),
    ("take phone=2", "--take address=2 --keep 2 --take phone=2"),
    ("take address=1", "--take address=1 --keep 2 --take phone=2"),
    ("Keep  1", "--take address=1 --keep 1 --take phone=2"),
  ]
  with_center(three_addresses(), [], () => {
    previews = steps.map(step => run_command("preview 1 2 {step.1}").stdout + what_now)
    run = run_command("triage", input: steps.map(step => "{step.0}\n").join("") + "merge\nmerge\n")
    expect run.stdout.contains(what_now + previews.join("") + merge_done)

    // The next pair begins with no choices.
    expect run.stdout.ends_with(counts(2, 0, 0))
    expect Peers.volunteer(1).phone is none and Peers.volunteer(1).address == "3 Oak Rd"
  })
}

test "a keep or a take that doesn't fit the pair changes nothing, and asks again" {
  wrong = each("keep 3", "take address=3", "take shoe_size=1", "keep", "keep 1 2", "take phone")
  with_center(three_addresses(), [], () => {
    run = run_command("triage", input: "take address=1\n{wrong}\nmerge\nquit\n")
    expect run.stdout.ends_with(counts(1, 0, 0)) and run.stdout.count(what_now) == 4
    expect Peers.state().volunteers[0] == three_addresses()[0]
  })
}

test "what staff chose still stands when a plan that has changed is shown again" {
  with_center(three_addresses()[..2], [], () => {
    run = triage_with_pause(
      "keep 1\ntake address=1\nmerge\nmerge\n",
      () => Peers.put_item(certificate(1, 2, "CPR")),
    )
    expect run.stdout.contains(plan_changed) and run.stdout.ends_with(merge_done + counts(1, 0, 0))
    expect Peers.state().volunteers[0] == three_addresses()[0]
  })
}

test "if the server fails during triage, what's done stays done, and the rest can be finished" {
  with_center(anns(3), [], () => {
    Peers.cut_off_after(1)
    expect run_command("triage", input: "merge\nmerge\n").exit_code == 3
    Peers.cut_off_after(none)
    expect Peers.volunteer(2).is_retired and run_command("mark 1 3").exit_code == 1
    expect run_command("merge 1 3").stdout
      == "Finishing merge 2.\nMerged 3 into 1. This is merge 2.\n"
  })
}

test "whatever fails in triage, its merge can be finished or undone" {
  before = State { volunteers: people()[..2], items: [hours(1, 1, 7, 60), hours(2, 2, 7, 90)] }
  with_center(before.volunteers, before.items, () => {
    _ = simulate(() => run_command("triage", input: "merge\n"))
    if each(false, true) {
      expect run_command("merge 1 2 --yes").exit_code == 0
      expect Peers.state() == State {
        volunteers: merged().volunteers[..2],
        items: [voided(hours(1, 1, 7, 60)), hours(2, 1, 7, 90)],
      }
    }

    expect run_command("undo 1").exit_code == if read_file("merges/1.json") is none { 1 } else { 0 }
    expect Peers.state() == before
  })
}

test "of a mark and triage's merge of one pair at once, only one happens" {
  with_center(anns(2), [], () => {
    commands: [Str] = ["mark 1 2", "triage"]
    runs = simulate(
      only: [],
      () => tasks.map(commands, command => run_command(command, input: "merge\n")),
    )
    is_merged = Peers.volunteer(2).is_retired
    expect runs[0].exit_code == if is_merged { 1 } else { 0 }
    expect runs[1].stdout.ends_with(counts(if is_merged { 1 } else { 0 }, 0, 0))
  })
}

test "triages that run at once don't merge across each other's marks, or share a number" {
  items = [1, 2, 3].map(id => certificate(id, id, "CPR"))
  with_center(anns(3), items, () => {
    inputs: [Str] = ["merge\n".repeat(6), "mark\nmerge\nmerge\n", "skip\nmerge\nmerge\n"]
    runs = simulate(only: [], () => tasks.map(inputs, input => run_command("triage", input: input)))
    expect runs.all(run => run.exit_code == 0)
    for line in run_command("marks").stdout.lines() {
      ids = line.words().filter_map(word => word.to_int())
      expect ids.is_empty() or record_of(ids[0]) != record_of(ids[1])
    }

    merges = runs.sum(run => run.stdout.count("This is merge"))
    for number in reverse 1..merges + 1 { expect run_command("undo {number}").exit_code == 0 }
    expect Peers.state() == State { volunteers: anns(3), items }
  })
}

// ## Generated answers

type Reply = merge | merge_into_higher | mark | skip

// The model goes by where each volunteer's certificate is, and asks nothing of the program's code.
test "for any answers and clashes, triage asks about just the pairs that are due" (
  replies: [Reply; 15],
  places: [Bool?; 6],
) {
  bookings = List.filled_by(6, at => at).filter_map(at => {
    signup(at + 1, at + 1, 9, place: if try places[at] { "Pantry" } else { "Park" })
  })

  items = List.filled_by(6, at => certificate(at + 1, at + 1, "CPR")) + bookings
  with_center(anns(6), items, () => {
    var records = List.filled_by(7, id => Int(id)), apart = List<(Int, Int)>()
    for first in 1..=6 {
      for second in 1..=6 {
        if places[first - 1] == true and places[second - 1] == false { apart.push((first, second)) }
      }
    }

    var due = List<(Int, Int)>(), input = "", merged = 0, marked = 0, skipped = 0
    for (first, second) in suggested_pairs() {
      (a, b) = in_order(records[first], records[second])
      is_apart = apart.any(((x, y)) => in_order(records[x], records[y]) == (a, b))
      if a == b or is_apart or due.has((a, b)) { continue }
      match replies[due.size] {
        :merge | :merge_into_higher => {
          kept = if replies[due.size] is :merge { a } else { b }
          input += "keep {kept}\nmerge\n"
          records = records.map(id => if id == a or id == b { kept } else { id })
          merged += 1
        }
        :mark => {
          input += "mark\n"
          apart.push((a, b))
          marked += 1
        }
        :skip => {
          input += "skip\n"
          skipped += 1
        }
      }

      due.push((a, b))
    }

    run = run_command("triage", input: input)
    expect pairs_in(run.stdout) == due and run.stdout.ends_with(counts(merged, marked, skipped))
    for id in 1..=6 { expect record_of(id) == records[id] }
    expect apart.all(((a, b)) => record_of(a) != record_of(b))

    for number in reverse 1..merged + 1 { expect run_command("undo {number}").exit_code == 0 }
    expect Peers.state() == State { volunteers: anns(6), items }
  })
}
