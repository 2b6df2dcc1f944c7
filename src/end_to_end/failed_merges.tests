// Merges that fail, are cut off or meet another change, and what `history` then shows.
import tasks
import server/scenarios {
  Behavior, CommandResult, Peers, power_loss, run_command, set_peer, set_peer_behavior,
  start_command, wait,
}
import ../fake_center { FakeCenter }
import ../main { with_center }
import ../records { Volunteer }
import ../samples { certificate, hours, voided }
import ./fixtures { anns, history, merged, people }
import ./outputs { already_merged, merge_done, nothing_merged, stopped, what_now }
import ./steps { after_merging_anns, counting, cut_off_merge, run_until_cut_off }

with scenarios
with Peers = FakeCenter {}

// ## Finishing a merge that was cut off

test "a merge that was cut off is finished by running it again" {
  with_center(people(), history(), () => {
    cut_off_merge(each(:status(500), :status(409), :status(401), :drop, :stall))
    expect run_command("merge 2 1") == CommandResult { stdout: "Finishing merge 1.\n" + merge_done }
    expect Peers.state() == merged()
    expect run_command("merge 1 2") == CommandResult { stdout: already_merged }
  })
}

test "a merge gets further with each run, even if the server only takes a few writes at a time" {
  with_center(people(), history(), () => {
    for _ in 0..3 { run_until_cut_off("merge 1 2 --yes", "", 4) }
    expect Peers.state() == merged()
  })
}

test "an unfinished merge holds up other merges of its volunteers" {
  with_center(people(), history(), () => {
    cut_off_merge()
    expect run_command(each("merge 3 2 --yes", "merge 1 3 --yes", "merge 1 2 --keep 2 --yes"))
      == stopped(1, "merge 1 isn't finished, so first run `volunteer-merge merge 1 2`")
  })
}

test "a preview doesn't show a new plan while an unfinished merge stands in its way" {
  with_center(people(), history(), () => {
    run_until_cut_off("merge 1 2 --yes --keep 2", "", 0)
    expect run_command(each("preview 1 2", "preview 3 1"))
      == stopped(1, "merge 1 isn't finished, so first run `volunteer-merge merge 2 1`")
  })
}

test "what's added to the spare while a merge is cut off is merged when that's finished" {
  with_center(people(), history(), () => {
    cut_off_merge()
    Peers.put_item(hours(21, 2, 1, 30))
    Peers.put_item(certificate(21, 2, "CPR"))
    expect run_command("merge 1 2").exit_code == 0
    expect Peers.state().items
      == merged().items + [voided(hours(21, 1, 1, 30)), certificate(21, 1, "CPR")]
  })
}

test "an edit that's made between a read and a write isn't overwritten" {
  with_center(people(), history(), () => {
    set_peer_behavior("center", Behavior { path: "/signups/11", response: :slow(2s) })
    (run, _) = tasks.all(
      () => run_command("merge 1 2 --yes"),
      () => {
        _ = tasks.sleep(1s)
        Peers.put_item(voided(certificate(20, 2, "Food safety")))
      },
    )
    expect run.exit_code == 0
    expect Peers.state().items.has(voided(certificate(20, 1, "Food safety")))
  })
}

test "a field that's edited between a read and a write isn't overwritten" {
  with_center(people(), history(), () => {
    Peers.get_in_first(:volunteer(Volunteer { ..people()[0], email: "ann@own.example" }))
    expect run_command("merge 1 2 --yes").exit_code == 0
    expect Peers.state().volunteers[0]
      == Volunteer { ..merged().volunteers[0], email: "ann@own.example" }
  })
}

test "staff are told if someone voids the item that a double was voided for" {
  with_center(people(), history(), () => {
    cut_off_merge()
    Peers.put_item(voided(hours(20, 2, 9, 110)))
    expect run_command("merge 1 2").stdout
      == "Finishing merge 1.\n"
        + "Check this, as the item that was kept in its place no longer counts: "
        + "hours 11 (60 minutes on 2027-01-04, void)\n"
        + merge_done
  })
}

test "the spare isn't retired if the survivor has been" {
  with_center(people(), history(), () => {
    cut_off_merge()
    Peers.load([Volunteer { ..people()[0], is_retired: true }, people()[1]], history())
    expect run_command("merge 1 2").stderr.contains("volunteer 1 has been retired")
    expect not Peers.volunteers[1].is_retired
  })
}

test "whatever fails, running a merge again finishes it" {
  with_center(people(), history(), () => {
    _ = simulate(() => run_command("merge 1 2 --yes"))
    expect run_command("merge 1 2 --yes").exit_code == 0
    expect Peers.state() == merged()
  })
}

test "of two opposite merges at once, only one happens" {
  with_center(people(), history(), () => {
    runs = simulate(
      only: [],
      () => tasks.map([1, 2], kept => run_command("merge 1 2 --yes --keep {kept}")),
    )
    expect runs.map(run => run.exit_code).sorted() == [0, 1]
    expect Peers.volunteers.count(volunteer => volunteer.is_retired) == 1
  })
}

// ## A merge that fails before its approval is saved

// Runs the command, and has the server answer 503 from when it's given its answer.
fn approve_as_server_fails(command: Str, answer: Str) {
  waiting = start_command(command)
  wait(5s)
  set_peer("center", :status(503))
  waiting.type_text(answer)
  expect waiting.wait_for_exit(5m) == 3
  expect waiting.stderr().starts_with(nothing_merged)
  expect not waiting.stderr().lower_ascii().contains("merge 1")
  set_peer("center", :ok)
}

test "a merge that fails just after its approval says that nothing was merged" {
  (command, answer) = each(("merge 1 2 --keep 2", "y\n"), ("triage", "merge\n"))
  with_center(anns(2), [], () => {
    approve_as_server_fails(command, answer)
    expect run_command("history").stdout == "No merges yet.\n"
  })
}

test "a merge of late items that fails just after its approval merges nothing, and can be run again" {
  after_merging_anns([], () => {
    Peers.put_item(hours(1, 2, 7, 60))
    listed = run_command("history").stdout
    approve_as_server_fails("merge 1 2", "y\n")
    expect run_command("history").stdout == listed
    expect run_command("merge 1 2 --yes").stdout.ends_with(merge_done)
    expect counting() == [hours(1, 1, 7, 60)]
  })
}

test "whatever fails, what a merge or an undo says of itself agrees with the history" {
  (command, is_merged) = each(
    ("merge 1 2 --yes --keep 1", false),
    ("triage", false),
    ("merge 1 2 --yes", true),
    ("undo 1", true),
  )
  with_center(anns(2), [], () => {
    if is_merged { expect run_command("merge 1 2 --yes").exit_code == 0 }
    Peers.put_item(certificate(1, 2, "CPR"))
    patches = Peers.patches
    run = simulate(() => run_command(command, input: "merge\n"))
    if each(false, true) { power_loss() }

    listed = run_command("history").stdout
    if run.stderr.contains("isn't finished") { expect listed.contains("unfinished") }
    if run.stdout.contains("This is merge 1.") { expect listed.ends_with(" voided\n") }
    if run.stderr.contains(nothing_merged) { expect Peers.patches == patches }

    // A merge that fails before its first write says one or the other.
    has_answer = run.stdout.contains(what_now) and not run.stderr.contains("standard input")
    is_merge = command.starts_with("merge") or has_answer
    if is_merge and run.exit_code == 3 and Peers.patches == patches {
      expect run.stderr.contains(nothing_merged) != run.stderr.contains("Merge 1 isn't finished")
    }
  })
}

// ## Looking back

test "the history shows how each merge stands" {
  with_center(people(), history(), () => {
    expect run_command("history").stdout == "No merges yet.\n"
    listed = "Merge 1, 2027-03-01 09:00 UTC: 2 (A. Lee) into 1 (Ann Lee), "
    cut_off_merge()
    expect run_command("history").stdout
      == listed + "unfinished, so run `volunteer-merge merge 1 2`\n"
    expect run_command("merge 1 2").exit_code == 0
    expect run_command("history").stdout == listed + "5 moved, 3 voided\n"
    expect run_command("undo 1").exit_code == 0
    expect run_command("history").stdout == listed + "undone\n"
  })
}
