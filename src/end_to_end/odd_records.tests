// Volunteers and items that break API.md.
import json
import server/scenarios { Behavior, CommandResult, Peers, run_command, set_peer_behavior }
import ../fake_center { FakeCenter, Quirk }
import ../main { with_center }
import ../records { Volunteer }
import ../samples { at_hour, certificate, hours, signup, volunteer }
import ./fixtures { anns, two_pairs }
import ./outputs { anns_line, other_pair_line }

with scenarios
with Peers = FakeCenter {}

test "an odd item is named, and only keeps its own volunteer out of the suggestions" {
  with_center(two_pairs(), [signup(5, 1, 9)], () => {
    Peers.send_as("/signups/5", "end", "null")
    suggested = run_command("suggest")
    expect suggested.exit_code == 0 and suggested.stdout == other_pair_line
    expect suggested.stderr.contains("volunteer 1's sign-up 5")

    merge_run = run_command("merge 1 2 --yes")
    expect merge_run.exit_code == 3 and merge_run.stderr.contains("volunteer 1's sign-up 5")
    expect Peers.patches == 0
  })
}

test "an odd volunteer is named once, and the rest are still suggested" {
  with_center(two_pairs(), [], () => {
    Peers.send_as("/volunteers/3", "updated", "null")
    run = run_command("suggest")
    expect run.exit_code == 0 and run.stdout == anns_line
    expect run.stderr.contains("volunteer 3") and run.stderr.lines().size == 1
  })
}

test "an entry that isn't even an object, or repeats a member, is named as far as it can be" {
  (entry, name) = each(
    ("null", "volunteer 2's sign-up can't"),
    (`{"id": 1}`, "volunteer 2's sign-up 1 can't"),
    (`{"id": 1, "void": true, "void": false}`, "volunteer 2's sign-up 1 can't"),
  )
  with_center(two_pairs(), [], () => {
    body = "\{\"items\": [{entry}]}"
    set_peer_behavior("center", Behavior { path: "/volunteers/2/signups", body })
    run = run_command("suggest")
    expect run.exit_code == 0 and run.stdout == other_pair_line and run.stderr.contains(name)
  })
}

test "a failed call or a page that can't be read stops the suggestions" {
  with_center(two_pairs(), [], () => {
    path = each("/volunteers", "/volunteers/4/hours")
    set_peer_behavior(
      "center",
      each(Behavior { path, response: :status(500) }, Behavior { path, body: "[]" }),
    )
    run = run_command("suggest")
    expect run.exit_code == 3 and run.stdout == ""
  })
}

test "an odd volunteer can't be marked" {
  with_center(anns(2), [], () => {
    Peers.send_as("/volunteers/2", "updated", "null")
    run = run_command("mark 1 2")
    expect run.exit_code == 3 and run.stderr.contains("volunteer 2")
    expect run_command("marks") == CommandResult { stdout: "No marks.\n" }
  })
}

test "a volunteer who only has an odd item can be marked" {
  with_center(anns(2), [hours(1, 2, 7, 60)], () => {
    Peers.send_as("/hours/1", "minutes", "-1")
    expect run_command("mark 1 2") == CommandResult { stdout: "Marked 1 and 2 as two people.\n" }
  })
}

test "a birth date in another form isn't odd, and isn't compared" {
  (birth_date, clue) = each(("03/04/1960", ""), ("1960-03-04", ", different birth dates"))
  both = [
    Volunteer { ..anns(2)[0], birth_date },
    Volunteer { ..anns(2)[1], birth_date: "1990-07-08" },
  ]
  with_center(both, [], () => {
    expect run_command("suggest")
      == CommandResult { stdout: "1 (Ann Lee) and 2 (Ann Lee): same name, same email{clue}\n" }
  })
}

// Returns every way for a member of volunteer 1 or of one of its items to be missing or mistyped,
// and each value of the right type that API.md rules out.
fn flaws() -> List<Quirk> {
  shared = "id version volunteer void"
  members = [
    ("/volunteers/1", "id version retired registered updated", "name email birth_date"),
    ("/signups/5", "{shared} shift place start end attended", ""),
    ("/hours/5", "{shared} date minutes", "shift"),
    ("/certificates/5", "{shared} course", ""),
  ]

  var found: List<Quirk> = [
    Quirk { path: "/volunteers/1", member: "updated", value: `"yesterday"` },
    Quirk { path: "/signups/5", member: "end", value: json.encode(at_hour(8)) },
    Quirk { path: "/hours/5", member: "minutes", value: "-1" },
    Quirk { path: "/hours/5", member: "date", value: `"2027-02-30"` },
    Quirk { path: "/certificates/5", member: "volunteer", value: "3" },
  ]
  for (path, required, optional) in members {
    for member in required.words() {
      found.push(Quirk { path, member, value: none })
      found.push(Quirk { path, member, value: "null" })
    }

    for member in "{required} {optional}".words() {
      found.push(Quirk { path, member, value: "[1]" })
    }
  }

  found
}

test "whatever is wrong with a record, it's named, and only stops the work on its volunteer" {
  flaw = each(flaws())
  has_id = flaw.member != "id"
  name = match flaw.path {
    "/signups/5" => if has_id { "volunteer 1's sign-up 5" } else { "volunteer 1's sign-up" }
    "/hours/5" => if has_id { "volunteer 1's hours 5" } else { "volunteer 1's hours" }
    "/certificates/5" => if has_id {
      "volunteer 1's certificate 5"
    } else {
      "volunteer 1's certificate"
    }
    else => "volunteer 1"
  }

  items = [signup(5, 1, 9), hours(5, 1, 9, 60), certificate(5, 1, "CPR")]
  with_center(two_pairs() + [volunteer(9, "Cy")], items, () => {
    expect run_command("merge 1 9 --yes").exit_code == 0
    patches = Peers.patches
    Peers.send_as(flaw.path, flaw.member, flaw.value)

    suggested = run_command("suggest")
    expect suggested.exit_code == 0 and suggested.stdout == other_pair_line
    expect suggested.stderr.lines().size == 1 and suggested.stderr.contains(flaw.member)
    expect suggested.stderr.contains(name) == (has_id or flaw.path != "/volunteers/1")

    for command in ["preview 1 2", "merge 1 2 --yes", "undo 1"] {
      run = run_command(command)
      expect run.exit_code == 3 and run.stderr.contains(name) and run.stderr.contains(flaw.member)
    }

    expect Peers.patches == patches
  })
}
