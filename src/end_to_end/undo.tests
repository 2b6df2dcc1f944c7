// Reversing a merge.
import tasks
import server/scenarios {
  Behavior, CommandResult, Peers, read_file, run_command, set_peer, set_peer_behavior,
  start_command, wait, write_file,
}
import ../fake_center { FakeCenter, State }
import ../main { with_center }
import ../records { Volunteer }
import ../samples { certificate, hours, signup, voided, volunteer }
import ./fixtures { history, merged, people, unmerged }
import ./outputs { stopped, undo_done, whose }
import ./steps { after_merge, cut_off_merge, run_until_cut_off, tally }

with scenarios
with Peers = FakeCenter {}

test "an undo puts everything back, and the pair can be merged again" {
  after_merge(() => {
    expect run_command("undo 1") == CommandResult { stdout: undo_done }
    expect Peers.state() == unmerged()
    expect run_command("undo 1") == CommandResult { stdout: "Merge 1 is already undone.\n" }
    expect run_command("undo 2") == stopped(1, "there's no merge 2")
    expect run_command("merge 1 2 --yes").stdout.ends_with("This is merge 2.\n")
    expect Peers.state() == merged()
  })
}

test "an undo asks about everything that was added, before it changes anything" {
  after_merge(() => {
    Peers.set_phone(1, "555-0909")
    Peers.put_item(signup(40, 1, 18))
    Peers.put_item(certificate(40, 1, "CPR"))

    patches = Peers.patches
    expect run_command("undo 1", input: "2\n1\n").stderr
      == "volunteer-merge: the question wasn't answered\n"
    expect Peers.patches == patches

    expect run_command("undo 1", input: "2\n1\n2\n").stdout
      == "Edited since the merge: phone is now \"555-0909\"\n"
        + whose
        + "Added since the merge: sign-up 40 (Pantry on 2027-01-04 18:00 UTC)\n"
        + whose
        + "Added since the merge: certificate 40 (CPR)\n"
        + whose
        + undo_done
    expect Peers.state() == State {
      volunteers: [people()[0], Volunteer { ..people()[1], phone: "555-0909" }, people()[2]],
      items: history() + [signup(40, 1, 18), certificate(40, 2, "CPR")],
    }
  })
}

test "an item that has gone to someone else is reported, and not taken back" {
  after_merge(() => {
    Peers.put_item(certificate(20, 3, "Food safety"))
    expect run_command("undo 1").stdout
      == "Neither of them has this any more: certificate 20 (Food safety)\n" + undo_done
    expect Peers.state().items.has(certificate(20, 3, "Food safety"))
  })
}

test "an undo doesn't revive what the spare canceled before the merge got to it" {
  with_center(people(), history(), () => {
    set_peer_behavior("center", Behavior { path: "/signups/22", response: :status(500) })
    expect run_command("merge 1 2 --yes").exit_code == 3
    set_peer("center", :ok)
    Peers.put_item(voided(signup(22, 2, 1)))
    expect run_command("merge 1 2").exit_code == 0
    expect run_command("undo 1").exit_code == 0
    expect Peers.state().items.filter(item => not history().has(item)) == [voided(signup(22, 2, 1))]
  })
}

test "an undo doesn't revive what the survivor canceled before the merge got to it" {
  with_center(people(), history(), () => {
    run_until_cut_off("merge 1 2 --yes", "", 0)
    Peers.put_item(voided(hours(11, 1, 9, 60)))
    if each(false, true) { expect run_command("merge 1 2").exit_code == 0 }
    expect run_command("undo 1").exit_code == 0
    expect Peers.state().items.filter(item => not history().has(item))
      == [voided(hours(11, 1, 9, 60))]
  })
}

test "an undo doesn't double a shift that an old item has been corrected to" {
  after_merge(() => {
    Peers.put_item(hours(10, 1, 9, 120))
    expect run_command("undo 1").stdout
      == "Not as it was, and now with 1: hours 11 (60 minutes on 2027-01-04, void)\n" + undo_done
    expect tally(Peers.state().items, [1], 9).minutes == [120]
  })
}

test "an undo asks about an item of the spare's that someone else gave to the survivor" {
  with_center(people(), history(), () => {
    waiting = start_command("merge 1 2")
    wait(5s)
    Peers.put_item(certificate(20, 1, "Food safety"))
    waiting.type_text("y\n")
    wait(1m)
    expect run_command("undo 1", input: "2\n").stdout
      == "Added since the merge: certificate 20 (Food safety)\n" + whose + undo_done
    expect Peers.state() == unmerged()
  })
}

test "an undo asks about an item that reached the survivor during the merge, and was voided" {
  with_center(people(), history(), () => {
    cut_off_merge()
    Peers.put_item(hours(40, 1, 1, 30))
    expect run_command("merge 1 2").exit_code == 0
    expect run_command("undo 1", input: "2\n").stdout
      == "Added since the merge: hours 40 (30 minutes on 2027-01-04, void)\n" + whose + undo_done
    expect Peers.state().items == history() + [hours(40, 2, 1, 30)]
  })
}

test "an undo doesn't overwrite a field that's edited between its read and its write" {
  after_merge(() => {
    Peers.get_in_first(:volunteer(Volunteer { ..merged().volunteers[0], address: "9 Oak St" }))
    expect run_command("undo 1", input: "1\n").stdout
      == "Edited since the merge: address is now \"9 Oak St\"\n" + whose + undo_done
    expect Peers.state().volunteers[0] == Volunteer { ..people()[0], address: "9 Oak St" }
  })
}

test "an undo doesn't overwrite an item that's changed between its read and its write" {
  after_merge(() => {
    (changed, expected) = each(
      (voided(certificate(20, 1, "Food safety")), voided(certificate(20, 2, "Food safety"))),
      (certificate(20, 3, "Food safety"), certificate(20, 3, "Food safety")),
    )
    Peers.get_in_first(:item(changed))
    expect run_command("undo 1").exit_code == 0
    expect Peers.state().items.filter(item => not history().has(item)) == [expected]
  })
}

test "staff decide whether to leave an item that the server won't restore" {
  after_merge(() => {
    set_peer_behavior("center", Behavior { path: "/signups/22", response: :status(409) })
    run = run_command("undo 1", input: "n\n")
    expect run.exit_code == 3 and run.stderr.contains("To finish it, run `volunteer-merge undo 1`")
    expect run_command("merge 1 2 --yes")
      == stopped(1, "merge 1 isn't finished, so first run `volunteer-merge undo 1`")

    // The server won't cancel the refused write either, which is the first question.
    expect run_command("undo 1", input: "y\ny\n").stdout.ends_with(
      "Not as it was, and now with 1: sign-up 22 (Pantry on 2027-01-04 01:00 UTC, void)\n"
        + undo_done
    )
    expect Peers.state().items.filter(item => not history().has(item)) == [voided(signup(22, 1, 1))]
  })
}

test "an undo stops if the server won't restore a volunteer's own record" {
  after_merge(() => {
    newcomer = Volunteer { ..volunteer(4, "Cy"), email: "ann@old.example" }
    Peers.load(merged().volunteers + [newcomer], merged().items)
    run = run_command("undo 1", input: "y\n")
    expect run.exit_code == 3 and run.stderr.contains("refused to change volunteer 1 (Ann Lee)")
    expect Peers.state().items == merged().items
  })
}

test "merges that share a volunteer are undone newest first" {
  after_merge(() => {
    expect run_command("merge 1 3 --yes --keep {each(1, 3)}").exit_code == 0
    expect run_command("undo 1")
      == stopped(1, "merge 2 came later and shares a volunteer with it, so undo that first")
    expect run_command("undo 2").exit_code == 0 and Peers.state() == merged()
    expect run_command("undo 1").exit_code == 0 and Peers.state() == unmerged()
  })
}

test "a merge can't be undone before a later merge of its spare" {
  after_merge(() => {
    Peers.put_volunteer(Volunteer { ..people()[1], email: none })
    expect run_command("merge 2 3 --yes").exit_code == 0
    expect run_command("undo 1")
      == stopped(1, "merge 2 came later and shares a volunteer with it, so undo that first")
  })
}

test "an account that's filed under another number isn't used" {
  after_merge(() => {
    write_file("merges/2.json", read_file("merges/1.json") else panic("the merge saved it"))
    expect run_command("undo 2") == stopped(3, "2.json is the account of merge 1")
    expect Peers.state() == merged()
  })
}

test "a server that ignores an undo's writes doesn't get them forever" {
  after_merge(() => {
    set_peer_behavior("center", Behavior { path: "/hours/20", response: :status(200) })
    run = run_command("undo 1")
    expect run.exit_code == 3 and run.stderr.contains("keep changing")
    expect run_command("history").stdout.ends_with("unfinished, so run `volunteer-merge undo 1`\n")
  })
}

test "a write of the merge that arrives after the undo has no effect" {
  with_center(people(), history(), () => {
    cut_off_merge(:late(20s))
    expect run_command("undo 1").exit_code == 0
    wait(1m)
    expect Peers.state() == unmerged()
  })
}

const cancel_question = """
  The server refused to cancel a change to hours 20, with status 409. That change may still arrive.
  Go on anyway? [y/n]

  """

test "staff decide whether to go on if the server won't cancel a write" {
  with_center(people(), history(), () => {
    cut_off_merge(:late(20s))
    set_peer_behavior("center", Behavior { path: "/hours/20", response: :status(409) })
    expect run_command(each("undo 1", "merge 1 2"), input: "n\n").stdout.ends_with(cancel_question)

    set_peer("center", :ok)
    wait(1m)
    expect run_command("undo 1").exit_code == 0 and Peers.state() == unmerged()
  })
}

test "a refusal isn't taken as final while an earlier copy of the write may still arrive" {
  after_merge(() => {
    set_peer_behavior("center", Behavior { path: "/hours/20", response: :slow(30s) })
    (run, _) = tasks.all(
      () => run_command("undo 1", input: "y\n"),
      () => {
        _ = tasks.sleep(5s)
        set_peer_behavior("center", Behavior { path: "/hours/20", response: :status(409) })
      },
    )
    set_peer("center", :ok)
    wait(1m)
    expect run_command("undo 1").exit_code == 0 and Peers.state() == unmerged()
    expect run.exit_code == 3
  })
}

test "whatever fails in a merge, it can be undone" {
  with_center(people(), history(), () => {
    _ = simulate(() => run_command("merge 1 2 --yes"))
    expect run_command("undo 1").exit_code == if read_file("merges/1.json") is none { 1 } else { 0 }
    expect Peers.state() == unmerged()
  })
}

test "whatever fails, running an undo again finishes it" {
  after_merge(() => {
    Peers.set_phone(1, "555-0909")
    Peers.put_item(signup(40, 1, 18))
    _ = simulate(() => run_command("undo 1", input: "2\n2\n"))
    expect run_command("undo 1", input: "2\n2\n").exit_code == 0
    expect Peers.state() == State {
      volunteers: [people()[0], Volunteer { ..people()[1], phone: "555-0909" }, people()[2]],
      items: history() + [signup(40, 2, 18)],
    }
  })
}

test "of two undos at once, only one asks and writes" {
  after_merge(() => {
    Peers.put_item(certificate(40, 1, "CPR"))
    runs = simulate(
      only: [],
      () => tasks.map([1, 2], owner => run_command("undo 1", input: "{owner}\n")),
    )
    first = if runs[0].stdout.ends_with(undo_done) { 0 } else { 1 }
    expect runs[first].stdout.ends_with(whose + undo_done)
    expect runs[1 - first] == CommandResult { stdout: "Merge 1 is already undone.\n" }
    expect Peers.state()
      == State { ..unmerged(), items: history() + [certificate(40, first + 1, "CPR")] }
  })
}
