// Bookings that are still on a retired record.
import server/scenarios { Behavior, CommandResult, Peers, run_command, set_peer_behavior }
import ../fake_center { FakeCenter }
import ../main { with_center }
import ../samples { certificate, hours, signup, voided }
import ./drawn { Choice, in_order }
import ./fixtures { anns }
import ./outputs { counts, no_duplicates, pairs_in, plan_changed }
import ./steps { counting, forget_all, record_of, set_retired, suggested_pairs, triage_with_pause }

with scenarios
with Peers = FakeCenter {}

// 2 has been merged into 1, and then booked at the Pantry while 3 is at the Park.
fn with_stranded_booking(story: fn()) {
  with_center(anns(3), [], () => {
    expect run_command("merge 1 2 --yes").exit_code == 0
    for item in [signup(1, 2, 7), signup(2, 3, 8, place: "Park")] { Peers.put_item(item) }
    story()
  })
}

test "a booking on a retired record clashes as its survivor's own, even if the merge is forgotten" {
  with_stranded_booking(() => {
    if each(false, true) { expect run_command(forget_all).exit_code == 0 }
    patches = Peers.patches
    expect run_command("suggest") == CommandResult { stdout: no_duplicates }
    expect run_command("triage", input: "merge\n") == CommandResult { stdout: counts(0, 0, 0) }

    ids = "1 3 --keep {each(1, 3)}"
    declined = run_command("merge {ids} --yes")
    expect declined.exit_code == 1 and declined.stdout.contains("These may be two people")
    expect run_command("preview {ids}").stdout == declined.stdout and Peers.patches == patches
    expect run_command("merge {ids} --yes --allow-clash").exit_code == 0
  })
}

test "a booking on a merged record doesn't clash if it's canceled, or the record is gone or back" {
  with_stranded_booking(() => {
    match each(1, 2, 3) {
      1 => Peers.put_item(voided(signup(1, 2, 7)))
      2 => Peers.load([1, 3].map(id => Peers.volunteer(id)), Peers.state().items)
      else => set_retired(2, false)
    }

    expect suggested_pairs().has((1, 3)) and run_command("merge 1 3 --yes").exit_code == 0
  })
}

test "an odd sign-up on a retired record stops its survivor, but nothing else there does" {
  with_center(anns(3), [], () => {
    expect run_command("merge 1 2 --yes").exit_code == 0
    for item in [signup(5, 2, 7), hours(5, 2, 7, 60)] { Peers.put_item(item) }
    Peers.send_as("/hours/5", "minutes", "null")
    Peers.send_as("/volunteers/2", "updated", "null")
    expect suggested_pairs() == [(1, 3)] and run_command("preview 1 3").exit_code == 0

    Peers.send_as("/signups/5", "end", "null")
    (command, exit_code, printed) = each(
      ("suggest", 0, "{no_duplicates}"),
      ("triage", 0, counts(0, 0, 0)),
      ("preview 1 3", 3, Text()),
      ("merge 1 3 --yes", 3, Text()),
    )
    run = run_command(command)
    expect run.exit_code == exit_code and run.stdout == printed
    expect run.stderr.contains("volunteer 2's sign-up 5") and run.stderr.contains("volunteer 1")
  })
}

test "a retired record isn't passed over because a call for it failed" {
  with_stranded_booking(() => {
    path = each("/volunteers/2", "/volunteers/2/signups")
    set_peer_behavior("center", Behavior { path, response: :status(503) })
    expect run_command(each("suggest", "preview 1 3", "merge 1 3 --yes")).exit_code == 3
  })
}

test "triage doesn't merge a pair whose clash reached a retired record while it waited" {
  with_stranded_booking(() => {
    Peers.put_item(voided(signup(1, 2, 7)))
    run = triage_with_pause("merge\n", () => Peers.put_item(signup(1, 2, 7)))
    expect run.stdout.ends_with(plan_changed + counts(0, 0, 0))
  })
}

type Event = merged(Choice, Choice) | undid_latest | booked(Choice, is_at_park: Bool) | forgot_all

// Returns where the record's people are booked, whichever of their records each booking is on.
fn places_of(record: Int) -> List<Text> {
  counting().filter_map(item => {
    :signup(booking) = item.content else return none
    if record_of(Int(item.volunteer)) == record { booking.place } else { none }
  })
}

test "wherever bookings land among any merges and undos, every command sees just the real clashes" (
  events: [Event; 12],
) {
  var past = List<Int>(), merges = 0
  Peers.allow_double_bookings()
  with_center(anns(5), List.filled_by(5, at => certificate(at + 1, at + 1, "CPR")), () => {
    for id, event in events {
      active =
        Peers.volunteers.filter(person => not person.is_retired).map(person => Int(person.id))
      pairs = active.flat_map(a => active.filter(b => a < b).map(b => (a, b)))
      free =
        pairs.filter(((a, b)) => places_of(a).all(here => places_of(b).all(there => here == there)))
      expect suggested_pairs() == free
      expect pairs_in(run_command("triage").stdout) == free.first_items(1)

      match event {
        :merged(first, second) => {
          (a, b) = (active[first % active.size], active[second % active.size])
          if a == b { continue }
          has_clash = not free.has(in_order(a, b))
          expect run_command("preview {a} {b}").stdout.contains("may be two people") == has_clash
          command = "merge {a} {b} --keep {a} --yes"
          expect run_command(command).exit_code == if has_clash { 1 } else { 0 }
          if has_clash { expect run_command("{command} --allow-clash").exit_code == 0 }
          merges += 1
          past.push(merges)
        }
        :undid_latest => if past.pop() is some(number) {
          expect run_command("undo {number}", input: "1\n2\n3\n4\n".repeat(12)).exit_code == 0
        }
        :booked(choice, is_at_park) => {
          (shift, place) = if is_at_park { (8, "Park") } else { (7, "Pantry") }
          Peers.put_item(signup(id, choice % 5 + 1, shift, place: place))
        }
        :forgot_all => {
          expect run_command(forget_all).exit_code == 0
          past.clear()
        }
      }
    }
  })
}
