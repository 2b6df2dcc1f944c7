// Which pairs `suggest` lists.
import json
import tasks
import server/scenarios { Behavior, CommandResult, Peers, run_command, set_peer, set_peer_behavior }
import ../fake_center { FakeCenter, State }
import ../main { with_center }
import ../records { Volunteer }
import ../samples { at_hour, signup, volunteer }
import ./drawn { Entries, drawn_items }
import ./fixtures { anns, people }
import ./outputs { anns_line, no_duplicates }
import ./steps { after_merge, run_until_cut_off, tally }

with scenarios
with Peers = FakeCenter {}

fn triplets() -> List<Volunteer> {
  [1, 2, 3].map(id => Volunteer { ..volunteer(id, "Ann Lee"), phone: "555-0101" })
}

test "likely duplicates are listed, from every page" {
  third_bo = Volunteer { ..volunteer(5, "Park, Bo"), email: "bo@example.org" }
  with_center(people() + [volunteer(9, "Cy"), third_bo], [signup(1, 1, 9), signup(2, 2, 9)], () => {
    expect run_command("suggest") == CommandResult {
      stdout: """
        3 (Bo Park) and 5 (Park, Bo): same name, same email
        1 (Ann Lee) and 2 (A. Lee): similar name, same phone

        """,
    }
  })
}

test "people who are booked at different places at once aren't suggested" {
  earlier = [signup(1, 2, 1), signup(2, 2, 3), signup(3, 2, 5), signup(4, 2, 7)]
  with_center(people(), earlier + [signup(5, 1, 12), signup(6, 2, 13, place: "Park")], () => {
    expect run_command("suggest") == CommandResult { stdout: no_duplicates }
  })
}

test "a clash only rules out its own pair" {
  (first, second) = each((1, 2), (1, 3), (2, 3))
  with_center(triplets(), [signup(1, first, 9), signup(2, second, 9, place: "Park")], () => {
    others = [(1, 2), (1, 3), (2, 3)].filter(pair => pair != (first, second))
    lines = others.map(((a, b)) => "{a} (Ann Lee) and {b} (Ann Lee): same name, same phone\n")
    expect run_command("suggest") == CommandResult { stdout: lines.join("") }
  })
}

test "people who clash aren't suggested while their sign-ups are on another record" {
  with_center(triplets(), [signup(1, 2, 9), signup(2, 3, 9, place: "Park")], () => {
    expect run_command("merge 1 2 --yes --keep 1").exit_code == 0
    run_until_cut_off("undo 1", "", 1)
    expect run_command("suggest") == CommandResult {
      stdout: no_duplicates,
      stderr: "Volunteers 1 and 2 were left out, as merge 1 was under way.\n",
    }
  })
}

test "people who clash aren't suggested if a merge moves their sign-ups while those are read" {
  with_center(triplets(), [signup(1, 2, 9), signup(2, 3, 9, place: "Park")], () => {
    set_peer_behavior("center", Behavior { path: "/volunteers/2/signups", response: :slow(8s) })
    (run, _) = tasks.all(
      () => run_command("suggest"),
      () => {
        _ = tasks.sleep(1s)
        set_peer("center", :ok)
        expect run_command("merge 1 2 --yes --keep 1").exit_code == 0
      },
    )
    expect run.stdout == no_duplicates
  })
}

test "people who clash aren't suggested if late items are merged while their sign-ups are read" {
  with_center(triplets(), [signup(1, 3, 9, place: "Park")], () => {
    expect run_command("merge 1 2 --yes --keep 1").exit_code == 0
    Peers.put_item(signup(2, 2, 9))
    set_peer_behavior("center", Behavior { path: "/volunteers/3/signups", response: :slow(8s) })
    (run, _) = tasks.all(
      () => run_command("suggest"),
      () => {
        _ = tasks.sleep(1s)
        expect run_command("merge 1 2 --yes").exit_code == 0
      },
    )
    expect run == CommandResult {
      stdout: no_duplicates,
      stderr: "Volunteers 1 and 2 were left out, as merge 1 was under way.\n",
    }
  })
}

test "nothing is suggested if someone's sign-ups can't be read" {
  with_center(people(), [], () => {
    path = "/volunteers/2/signups"
    set_peer_behavior(
      "center",
      each(
        Behavior { path, response: :status(404) },
        Behavior { path, response: :status(503) },
        Behavior { path, body: `{"items": [{"id": 1}` },
        Behavior { path, body: `{"items": {"id": 1}}` },
        Behavior { path, body: `{"items": [{"id": 1}], "next": "again"}` },
        Behavior { path, body: `{"items": [], "next": "again"}` },
        Behavior { path, body: `{"items": [], "next": "0"}` },
      ),
    )
    run = run_command("suggest")
    expect run.exit_code == 3 and run.stdout == ""
  })
}

test "a name can't control the terminal" {
  twin = Volunteer { ..volunteer(4, "Bo \u{1b}[2J Park"), email: "bo@example.org" }
  with_center(people() + [twin], [], () => {
    expect run_command("suggest").stdout.contains("4 (Bo \u{fffd}[2J Park)")
  })
}

fn set_times(signup_id: Int, start: Moment, end: Moment) {
  Peers.send_as("/signups/{signup_id}", "start", json.encode(start))
  Peers.send_as("/signups/{signup_id}", "end", json.encode(end))
}

test "a sign-up of no length is suggested, merged and given back like any other" {
  with_center(anns(2), [signup(5, 1, 9)], () => {
    set_times(5, at_hour(9), at_hour(9))
    expect run_command("suggest") == CommandResult { stdout: anns_line }
    expect run_command("merge 1 2 --yes --keep {each(1, 2)}").exit_code == 0
    expect run_command("undo 1").exit_code == 0
    expect Peers.state() == State { volunteers: anns(2), items: [signup(5, 1, 9)] }
  })
}

test "a sign-up of no length clashes with a shift that starts then, but not one that ends then" {
  (start, end, printed) = each((9, 12, no_duplicates), (8, 9, anns_line))
  with_center(anns(2), [signup(5, 1, 9), signup(6, 2, 10, place: "Park")], () => {
    set_times(5, at_hour(9), at_hour(9))
    set_times(6, at_hour(start), at_hour(end))
    expect run_command("suggest") == CommandResult { stdout: printed }
  })
}

test "a suggestion says if merging that pair has been undone before" {
  after_merge(() => {
    expect run_command("undo 1").exit_code == 0
    expect run_command("suggest").stdout
      == "1 (Ann Lee) and 2 (A. Lee): similar name, same phone (but merge 1 was undone)\n"
  })
}

test "for any history, a likely pair is suggested unless it has a clash" (entries: Entries) {
  items = drawn_items(entries)
  is_booked =
    [1, 2].map(owner => [2, 3].map(shift => not tally(items, [owner], shift).attendance.is_empty()))

  // Shifts 2 and 3 are the only ones that overlap and are at different places.
  has_clash = (is_booked[0][0] and is_booked[1][1]) or (is_booked[0][1] and is_booked[1][0])
  with_center(people(), items, () => {
    expect run_command("suggest").stdout
      .starts_with(if has_clash { "No likely" } else { "1 (Ann Lee) and 2" })
  })
}

test "sign-ups of any length at two places clash just if they share a moment" {
  spans = [(2, each(0..=3)), (each(0..=5), each(0..=3))]
  with_center(anns(2), [signup(1, 1, 9), signup(2, 2, 10, place: "Park")], () => {
    // Times are in half minutes, so a sign-up of no length takes up two.
    var booked = List<Int>()
    for at, (start, length) in spans {
      set_times(at + 1, at_hour(9) + 30s * start, at_hour(9) + 30s * (start + length))
      for tick in 0..if length == 0 { 2 } else { length } { booked.push(start + tick) }
    }

    has_clash = Set.of(booked).size < booked.size
    expect run_command("suggest")
      == CommandResult { stdout: if has_clash { no_duplicates } else { anns_line } }
    expect run_command("merge 1 2 --yes").exit_code == if has_clash { 1 } else { 0 }
  })
}
