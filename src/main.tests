// How a test runs the real main against a fake center, on a simulated machine, and the tests of its
// options and settings. Those of what each command does are in end_to_end/.
import server/scenarios { Peers, peer_address, run_command }
import ./fake_center { FakeCenter }
import ./records { Item, Volunteer }
import ./end_to_end/fixtures { people }

with scenarios
with Peers = FakeCenter {}

pub fn with_center(volunteers: [Volunteer], items: [Item], story: fn()) {
  Peers.load(volunteers, items)
  settings: [Str] = [
    "CENTER_URL={peer_address("center")}",
    "CENTER_TOKEN=test-token",
    "MERGE_ACCOUNTS=merges",
  ]
  scenarios.run(main, autostart: false, settings: settings, story)
}

// Runs the command with no settings, so one whose options are right complains of CENTER_URL.
fn expect_usage_error(arguments: Str, complaint: Str, input: Str = "") {
  scenarios.run(main, autostart: false, () => {
    run = run_command(arguments, input: input)
    expect run.exit_code == 2 and run.stdout == "" and run.stderr.contains(complaint)
  })
}

// ## Options and settings

test "a missing setting or a wrong token is reported" {
  with_center(people(), [], () => {
    expect run_command("CENTER_URL= suggest").exit_code == 2
    run = run_command("CENTER_TOKEN=wrong suggest")
    expect run.exit_code == 3 and run.stderr.contains("401")
  })
}

test "an unknown command, and an id that's missing or isn't a number, are wrong options" {
  (arguments, complaint) =
    each(("split 1 2", "unknown"), ("merge 1", "few"), ("merge 1 two", "integer"))
  expect_usage_error(arguments, complaint)
}

test "only a merge takes --allow-lost-hours" {
  (arguments, complaint) = each(
    ("merge 1 2 --allow-lost-hours", "CENTER_URL"),
    ("merge 1 2 --keep 2 --yes --allow-clash --allow-lost-hours", "CENTER_URL"),
    ("preview 1 2 --allow-lost-hours", "unknown"),
    ("undo 1 --allow-lost-hours", "unknown"),
  )
  expect_usage_error(arguments, complaint)
}

test "an undo needs the settings, and it, suggest and triage take none of a merge's options" {
  (arguments, complaint) = each(
    ("undo 1", "CENTER_URL"),
    ("undo 1 --yes", "unknown"),
    ("suggest --allow-clash", "unknown"),
    ("triage --allow-lost-hours", "unknown"),
  )
  expect_usage_error(arguments, complaint, input: "2\n")
}

test "a --take that's malformed, or whose field is unknown or repeated, is a wrong option" {
  (arguments, complaint) = each(
    ("merge 1 2 --take address=1 --take birth_date=2", "CENTER_URL"),
    ("merge 1 2 --take shoe_size=1", "--take"),
    ("merge 1 2 --take address", "--take"),
    ("merge 1 2 --take address=", "--take"),
    ("merge 1 2 --take address=1=2", "--take"),
    ("merge 1 2 --take phone=1 --take phone=1", "--take"),
    ("preview 1 2 --take phone=1 --take phone=2", "--take"),
  )
  expect_usage_error(arguments, complaint)
}

test "triage, the history and the marks need the settings" {
  expect_usage_error(each("triage", "history", "mark 1 2", "unmark 1 2", "marks"), "CENTER_URL")
}

test "forget needs a real date, and the settings" {
  (arguments, complaint) = each(
    ("forget --before 2026-03-02 --yes", "CENTER_URL"),
    ("forget --yes", "--before"),
    ("forget --before", "--before"),
    ("forget --before 2026-02-30", "--before"),
    ("forget --before March", "--before"),
    ("forget --before 2026-3-2", "--before"),
    ("forget --before 2026-03-02T12:00:00Z", "--before"),
  )
  expect_usage_error(arguments, complaint)
}
