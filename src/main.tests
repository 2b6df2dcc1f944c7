// These tests run the real main against a fake center, on a simulated machine.
import server/scenarios {
  Behavior, CommandResult, Peers, peer_address, run_command, set_peer_behavior,
}
import ./fake_center { FakeCenter }
import ./records { Item, Volunteer }
import ./samples { signup, volunteer }

with scenarios
with Peers = FakeCenter {}

fn with_center(volunteers: [Volunteer], items: [Item], story: fn()) {
  Peers.load(volunteers, items)
  settings: [Str] = ["CENTER_URL={peer_address("center")}", "CENTER_TOKEN=test-token"]
  scenarios.run(main, autostart: false, settings: settings, story)
}

// Ann has registered twice, as 1 and 2.
fn people() -> List<Volunteer> {
  [
    Volunteer { ..volunteer(1, "Ann Lee"), email: "ann@old.example", phone: "555-0101" },
    Volunteer {
      ..volunteer(2, "A. Lee"),
      email: "ann@new.example",
      phone: "555 0101",
      address: "12 Elm St",
    },
    Volunteer { ..volunteer(3, "Bo Park"), email: "bo@example.org" },
  ]
}

// ## Suggesting

test "likely duplicates are listed, from every page" {
  third_bo = Volunteer { ..volunteer(5, "Park, Bo"), email: "bo@example.org" }
  with_center(people() + [volunteer(9, "Cy"), third_bo], [signup(1, 1, 9), signup(2, 2, 9)], () => {
    expect run_command("suggest") == CommandResult {
      stdout: """
        3 (Bo Park) and 5 (Park, Bo): same name, same email
        1 (Ann Lee) and 2 (A. Lee): similar name, same phone

        """,
    }
  })
}

test "people who are booked at different places at once aren't suggested" {
  earlier = [signup(1, 2, 1), signup(2, 2, 3), signup(3, 2, 5), signup(4, 2, 7)]
  with_center(people(), earlier + [signup(5, 1, 12), signup(6, 2, 13, place: "Park")], () => {
    expect run_command("suggest") == CommandResult { stdout: "No likely duplicates.\n" }
  })
}

test "nothing is suggested if someone's sign-ups can't be read" {
  with_center(people(), [], () => {
    path = "/volunteers/2/signups"
    set_peer_behavior(
      "center",
      each(
        Behavior { path, response: :status(404) },
        Behavior { path, response: :status(503) },
        Behavior { path, body: `{"items": [{"id": 1}]}` },
        Behavior { path, body: `{"items": [], "next": "again"}` },
      ),
    )
    run = run_command("suggest")
    expect run.exit_code == 3 and run.stdout == ""
  })
}

test "a name can't control the terminal" {
  twin = Volunteer { ..volunteer(4, "Bo \u{1b}[2J Park"), email: "bo@example.org" }
  with_center(people() + [twin], [], () => {
    expect run_command("suggest").stdout.contains("4 (Bo \u{fffd}[2J Park)")
  })
}

test "a missing setting or a wrong token is reported" {
  with_center(people(), [], () => {
    expect run_command("CENTER_URL= suggest").exit_code == 2
    run = run_command("CENTER_TOKEN=wrong suggest")
    expect run.exit_code == 3 and run.stderr.contains("401")
  })
}
