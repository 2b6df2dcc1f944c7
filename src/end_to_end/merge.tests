// Previewing a merge, and carrying one out.
import json
import server/scenarios {
  Behavior, CommandResult, Peers, peer_address, read_file, run_command, set_peer_behavior,
  start_command, wait, write_file,
}
import ../fake_center { FakeCenter }
import ../main { with_center }
import ../records { Volunteer }
import ../samples { signup, volunteer }
import ./fixtures { history, merged, people }
import ./outputs { failed_to_merge, merge_done, no_duplicates, plan, stopped }

with scenarios
with Peers = FakeCenter {}

// ## Previewing

test "a preview shows the survivor, its fields and what happens to each item" {
  with_center(people(), history(), () => {
    expect run_command(each("preview 1 2", "preview 2 1")) == CommandResult { stdout: plan }
    expect run_command("preview 1 2 --keep 2").stdout.starts_with("Keep 2 (A. Lee) and retire 1")
  })
}

test "a preview warns of a clash" {
  with_center(people(), history() + [signup(23, 2, 10, place: "Park")], () => {
    expect run_command("preview 1 2 --keep 1").stdout.ends_with(
      "one is booked at Pantry on 2027-01-04 09:00 UTC, and the other at Park on 2027-01-04 10:00 UTC.\n"
    )
  })
}

test "a pair has to be two volunteers who aren't retired" {
  with_center(people() + [Volunteer { ..volunteer(4, "Cy"), is_retired: true }], [], () => {
    expect run_command("preview 1 1") == stopped(1, "a volunteer can't be merged with themselves")
    expect run_command("preview 1 2 --keep 3")
      == stopped(1, "--keep has to be one of the two volunteers")
    expect run_command(each("preview 1 4", "preview 4 1")) == stopped(1, "volunteer 4 is retired")
    expect run_command("preview 1 5") == stopped(3, "the server has no volunteer 5")
  })
}

test "a server that lists the wrong person's items isn't believed" {
  with_center(people(), history(), () => {
    body = `{"items": [{"id": 1, "version": 1, "volunteer": 3, "void": false, "course": "CPR"}]}`
    set_peer_behavior("center", Behavior { path: "/volunteers/2/certificates", body })
    expect run_command("preview 1 2") == stopped(
      3,
      "volunteer 2's certificate 1 can't be read: the server listed it for them, but its volunteer is 3",
    )
  })
}

test "a server that sends the wrong volunteer isn't believed" {
  with_center(people(), history(), () => {
    set_peer_behavior("center", Behavior { path: "/volunteers/2", body: json.encode(people()[2]) })
    expect run_command("merge 1 2 --yes")
      == failed_to_merge("the server sent someone else for volunteer 2")
  })
}

// ## Merging

test "a merge shows its plan, asks, and then carries it out" {
  with_center(people(), history(), () => {
    expect run_command("merge 2 1", input: "maybe\nY\n")
      == CommandResult { stdout: plan + "Merge them? [y/n]\n".repeat(2) + merge_done }
    expect Peers.state() == merged()
    expect run_command("suggest").stdout == no_duplicates
  })
}

test "nothing changes without approval" {
  with_center(people(), history(), () => {
    expect run_command("merge 1 2", input: each("n\n", "", "\n")).exit_code == 1
    expect Peers.patches == 0 and read_file("merges/1.json") is none
  })
}

test "a pair with a clash is only merged if staff insist" {
  with_center(people(), history() + [signup(23, 2, 10, place: "Park")], () => {
    expect run_command("merge 1 2 --yes").exit_code == 1 and Peers.patches == 0
    expect run_command("merge 1 2 --yes --allow-clash").exit_code == 0
  })
}

test "nothing is merged while an account can't be read" {
  with_center(people(), history(), () => {
    write_file("merges/1.json", "\{")
    expect run_command("merge 1 2 --yes").exit_code == 3 and Peers.patches == 0
  })
}

test "one server's accounts aren't used for another" {
  with_center(people(), history(), () => {
    expect run_command("merge 1 2 --yes").exit_code == 0
    expect run_command("CENTER_URL={peer_address("other")} merge 1 3 --yes") == failed_to_merge(
      "these accounts are for {peer_address("center")}, so set MERGE_ACCOUNTS to another folder"
    )
  })
}

test "accounts are kept under the home folder by default" {
  with_center(people(), history(), () => {
    expect run_command("MERGE_ACCOUNTS= HOME=home merge 1 2 --yes").exit_code == 0
    expect read_file("home/.local/share/volunteer-merge/1.json") is not none
  })
}

test "a merge that's waiting for approval keeps other changes out" {
  with_center(people(), history(), () => {
    waiting = start_command("merge 1 2")
    wait(5s)
    expect run_command("merge 1 3 --yes")
      == failed_to_merge("another merge or undo is still running")
    waiting.signal(:kill)
    expect Peers.patches == 0
  })
}

test "a server that ignores writes doesn't get them forever" {
  with_center(people(), history(), () => {
    set_peer_behavior("center", Behavior { path: "/hours/20", response: :status(200) })
    run = run_command("merge 1 2 --yes")
    expect run.exit_code == 3 and run.stderr.contains("keep changing")
    expect not Peers.volunteers[1].is_retired
  })
}
