// Undoing a shift that the spare booked again, or that both had booked.
import json
import tasks
import server/scenarios {
  Behavior, CommandResult, Peers, read_file, run_command, set_peer_behavior, write_file,
}
import ../accounts { Account }
import ../fake_center { FakeCenter }
import ../main { with_center }
import ../records { Item, VolunteerId }
import ../samples { certificate, signup, voided }
import ./drawn { Patches, Person }
import ./fixtures { anns }
import ./outputs { anns_separate, unrestored_in }
import ./steps { after_merging_anns, counting, run_until_cut_off, tally, undo_in_two_runs }

with scenarios
with Peers = FakeCenter {}

// ## A shift that the spare booked again

test "after an undo the spare's newer sign-up counts, unless only the older is attended" {
  if each(true, false) { Peers.allow_double_bookings() }
  (came_first, came_later) = (each(true, false), each(true, false))
  (older, newer) = (signup(1, 2, 7, came_first), signup(2, 2, 7, came_later))
  own = each(List<Item>(), [signup(3, 1, 7, attended: true)])
  after_merging_anns([older] + own, () => {
    Peers.put_item(newer)
    if each(false, true) { expect run_command("merge 1 2 --yes").exit_code == 0 }
    run = run_command("undo 1")
    superseded = if came_first and not came_later { newer } else { older }
    expect Peers.state().items
      == ([older] + own + [newer]).map(item => Item { ..item, is_void: item == superseded })
    expect run.exit_code == 0 and unrestored_in(run.stdout) == [superseded.id]
  })
}

test "the spare keeps its shift and its attendance if the server refuses either sign-up" {
  Peers.allow_double_bookings()
  (refused, older_with) = each((1, 1), (2, 2))
  after_merging_anns([signup(1, 2, 7, attended: true)], () => {
    Peers.put_item(signup(2, 2, 7))
    set_peer_behavior("center", Behavior { path: "/signups/{refused}", response: :status(409) })
    expect run_command("undo 1", input: "y\n").exit_code == 0
    expect Peers.state().items == [signup(1, older_with, 7, attended: true), signup(2, 2, 7)]
  })
}

test "a shift that's booked again between an undo's read and its write counts once" {
  Peers.allow_double_bookings()
  after_merging_anns([signup(1, 2, 7)], () => {
    set_peer_behavior("center", Behavior { path: "/signups/1", response: :slow(2s) })
    (run, _) = tasks.all(
      () => run_command("undo 1"),
      () => {
        _ = tasks.sleep(1s)
        Peers.put_item(signup(2, 2, 7))
      },
    )
    expect unrestored_in(run.stdout) == [1] and counting() == [signup(2, 2, 7)]
  })
}

test "a sign-up that someone canceled doesn't displace the spare's other one" {
  after_merging_anns([signup(1, 2, 7, attended: true)], () => {
    is_older_canceled = each(false, true)
    Peers.put_item(Item { ..signup(1, 1, 7, attended: true), is_void: is_older_canceled })
    Peers.put_item(Item { ..signup(2, 2, 7), is_void: not is_older_canceled })
    expect run_command("undo 1").exit_code == 0
    expect counting()
      == [if is_older_canceled { signup(2, 2, 7) } else { signup(1, 2, 7, attended: true) }]
  })
}

test "an undo voids neither of two sign-ups if the merge hadn't taken one when the other was made" {
  Peers.allow_double_bookings()
  both = [signup(1, 2, 7), signup(2, 2, 7)]
  are_both_late = each(false, true)
  with_center(anns(2), if are_both_late { both[..0] } else { both[..1] }, () => {
    run_until_cut_off("merge 1 2 --yes --keep 1", "", if are_both_late { 9 } else { 0 })
    for item in both { Peers.put_item(item) }
    if are_both_late { expect run_command("merge 1 2 --yes").exit_code == 0 }
    expect run_command("undo 1").exit_code == 0 and Peers.state().items == both
  })
}

test "an undo that's cut off keeps to its choice between two equal sign-ups" {
  Peers.allow_double_bookings()
  after_merging_anns([1, 2].map(id => signup(id, 2, 7, attended: true)), () => {
    Peers.put_item(signup(3, 2, 7))
    expect run_command("merge 1 2 --yes").exit_code == 0
    expect unrestored_in(undo_in_two_runs("", 2)) == [2, 3]
    expect counting() == [signup(1, 2, 7, attended: true)]
  })
}

// ## A shift that both had booked

const which_ann = "Does it belong to 1 (Ann Lee) or 2 (Ann Lee)? [1/2]\n"

test "an undo asks who attended or canceled a shift that both had booked" {
  (changed, word) =
    each((signup(1, 1, 9, attended: true), "attended"), (voided(signup(1, 1, 9)), "void"))
  after_merging_anns([signup(1, 1, 9), signup(2, 2, 9)], () => {
    Peers.put_item(changed)
    asked =
      "Changed since the merge: sign-up 1 (Pantry on 2027-01-04 09:00 UTC, {word})\n" + which_ann
    patches = Peers.patches
    unanswered = run_command("undo 1")
    expect unanswered.stdout == asked and unanswered.exit_code == 1 and Peers.patches == patches

    named = each(1, 2)
    expect run_command("undo 1", input: "{named}\n")
      == CommandResult { stdout: asked + anns_separate }
    expect Peers.state().items
      == [Item { ..changed, volunteer: VolunteerId(named) }, signup(2, 3 - named, 9)]
  })
}

test "nothing is asked about a sign-up that was attended when the merge kept it" {
  after_merging_anns([signup(1, 1, 9)], () => {
    both = [signup(1, 1, 9, attended: true), signup(2, 2, 9)]
    for item in both { Peers.put_item(item) }
    expect run_command("merge 1 2 --yes").exit_code == 0
    expect run_command("undo 1").stdout == anns_separate and Peers.state().items == both
  })
}

test "the survivor gets a kept sign-up of the spare's if staff say that the survivor attended it" {
  after_merging_anns([signup(1, 2, 9)], () => {
    for item in [signup(2, 1, 9), certificate(1, 2, "CPR")] { Peers.put_item(item) }
    expect run_command("merge 1 2 --yes").exit_code == 0
    Peers.put_item(signup(1, 1, 9, attended: true))
    run = run_command("undo 1", input: "1\n1\n")
    expect run.stdout.count(which_ann) == 2 and run.stdout.ends_with(which_ann + anns_separate)
    expect counting()[..2] == [signup(1, 1, 9, attended: true), signup(2, 2, 9)]
  })
}

test "an undo asks both who booked a kept sign-up that was added, and who attended it" {
  after_merging_anns([], () => {
    for id in [1, 2] { Peers.put_item(signup(id, id, 9)) }
    expect run_command("merge 1 2 --yes").exit_code == 0
    Peers.put_item(signup(1, 1, 9, attended: true))
    run = run_command("undo 1", input: "1\n2\n")
    expect run.stdout.starts_with("Added since") and run.stdout.contains("Changed since")
    expect counting() == [signup(1, 2, 9, attended: true), signup(2, 1, 9)]
  })
}

test "a traded double stays void if its new owner has booked the shift again" {
  after_merging_anns([signup(1, 1, 9), signup(2, 2, 9)], () => {
    for item in [voided(signup(1, 1, 9)), signup(3, 1, 9)] { Peers.put_item(item) }
    expect unrestored_in(run_command("undo 1", input: "1\n2\n").stdout) == [2]
    expect Peers.state().items
      == [voided(signup(1, 2, 9)), voided(signup(2, 1, 9)), signup(3, 1, 9)]
  })
}

test "a double is traded even if someone has given it back to the spare" {
  after_merging_anns([signup(1, 1, 9), signup(2, 2, 9)], () => {
    for item in [signup(1, 1, 9, attended: true), voided(signup(2, 2, 9))] { Peers.put_item(item) }
    expect run_command("undo 1", input: "2\n").exit_code == 0
    expect counting() == [signup(1, 2, 9, attended: true), signup(2, 1, 9)]
  })
}

test "of three who booked a shift, each has a sign-up once both merges are undone" {
  (last_kept, came) = (each(1, 3), each(1, 2, 3))
  after_merging_anns([1, 2, 3].map(id => signup(id, id, 9)), () => {
    expect run_command("merge 1 3 --yes --keep {last_kept}").exit_code == 0
    Peers.put_item(signup(last_kept, last_kept, 9, attended: true))
    expect run_command("undo 2", input: if came == 3 { "3\n" } else { "1\n" }).exit_code == 0
    expect run_command("undo 1", input: "{if came == 3 { each(1, 2) } else { came }}\n").exit_code
      == 0
    for id in 1..=3 {
      expect tally(Peers.items, [id], 9).attendance == [id == came]
    }
  })
}

// ## Accounts that earlier builds saved

// Leaves merge 1 with only what an earlier build would have saved.
fn make_account_older(struck_off: Item? = none) {
  var account =
    json.decode_saved<Account>(read_file("merges/1.json") else panic("the merge saved it"))
  if struck_off is some(item) { _ = account.voided.swap_remove(item.key()) }
  var older = json.parse(json.encode(account)).tree()
  for member in "stet_version kept_for stand_ins rebooked dropped doers".words() {
    expect older.remove(member) is not none
  }

  write_file("merges/1.json", older.json())
}

test "an older account's undo asks about a shared shift, and counts a rebooked one once" {
  after_merging_anns([signup(1, 1, 9), signup(2, 2, 9), signup(3, 2, 7)], () => {
    Peers.put_item(signup(4, 2, 7))
    expect run_command("merge 1 2 --yes").exit_code == 0
    make_account_older()
    Peers.put_item(signup(1, 1, 9, attended: true))
    expect unrestored_in(run_command("undo 1", input: "2\n").stdout) == [3]
    expect counting() == [signup(1, 2, 9, attended: true), signup(2, 1, 9), signup(4, 2, 7)]
  })
}

test "an older account's undo gives back an attended double that the spare had booked again" {
  both = [1, 2].map(id => signup(id, id, 7, attended: true))
  after_merging_anns(both, () => {
    Peers.put_item(signup(3, 2, 7))
    expect run_command("merge 1 2 --yes").exit_code == 0
    make_account_older(struck_off: both[1])
    expect unrestored_in(run_command("undo 1").stdout) == [3] and counting() == both
  })
}

// ## Generated bookings of one shift

// Whether each sign-up is attended.
type Bookings = List<Bool> where it.size <= 2

// How the spare's last sign-up stands at the undo.
type Arrival = never_made | on_spare | merged(Patches) | on_survivor

test "however often the spare books a shift, an undo leaves it counted once, with any attendance" (
  own: Bool?,
  at_first: Bookings,
  merged_late: Bookings,
  last: (Arrival, Bool),
  undo_patches: Patches,
  is_strict: Bool,
) {
  (arrival, came_last) = last
  if not is_strict or at_first.size > 1 or arrival is :on_survivor { Peers.allow_double_bookings() }
  survivors = [own].filter_map(came => signup(1, 1, 7, try came))

  // Newer sign-ups have lower ids, as API.md doesn't say that ids rise.
  var spares = List.filled_by(at_first.size, at => signup(90 + at, 2, 7, at_first[at]))
  after_merging_anns(survivors + spares, () => {
    for at, came in merged_late {
      spares.push(signup(50 - at, 2, 7, came))
      Peers.put_item(spares[spares.size - 1])
      expect run_command("merge 1 2 --yes").exit_code == 0
    }

    if arrival is not :never_made {
      spares.push(signup(10, 2, 7, came_last))
      Peers.put_item(signup(10, if arrival is :on_survivor { 1 } else { 2 }, 7, came_last))
    }

    if arrival is :merged(patches) { run_until_cut_off("merge 1 2 --yes", "", patches) }
    printed = undo_in_two_runs(if arrival is :on_survivor { "2\n" } else { "" }, undo_patches)

    // Those that the spare had together before the merge only give way if it has booked again.
    // Neither of those is the newer, and the merge kept the first.
    by_age = spares[..at_first.size].reversed() + spares[at_first.size..]
    kept = by_age.last_where(item => item.is_attended()) else by_age.last()
    superseded = spares.filter(item => item.id != kept?.id and spares.size > at_first.size)
    expect Peers.state().items
      == survivors + spares.map(item => Item { ..item, is_void: superseded.has(item) })
    expect unrestored_in(printed).sorted() == superseded.map(item => item.id).sorted()
  })
}

// What happens to the sign-up that a merge has kept.
type Change = nothing | attended | canceled | attended_and_canceled

// Each Bool? is a sign-up, if there is one, and says whether it's attended.
data ShiftStory {
  own: Bool?,
  spares: Bool?,
  is_spares_late: Bool,
  change: Change,
  booked_again: Bool?,
  named: Person,
}

fn changed_by(change: Change, item: Item) -> Item {
  came = item.is_attended() or change is :attended | :attended_and_canceled
  Item {
    ..signup(item.id, Int(item.volunteer), 7, came),
    is_void: change is :canceled | :attended_and_canceled,
  }
}

test "whatever happens to a shift after a merge, an undo gives it to whoever it happened to" (
  story: ShiftStory,
  undo_patches: Patches,
) {
  own = story.own.map(came => signup(1, 1, 7, came))
  spares = story.spares.map(came => signup(2, 2, 7, came))
  var expected = [own, spares].filter_map(item => item)
  after_merging_anns(expected.filter(item => item.id == 1 or not story.is_spares_late), () => {
    if story.is_spares_late and spares is some(late) { Peers.put_item(late) }
    expect run_command("merge 1 2 --yes").exit_code == 0
    for kept in counting() {
      Peers.put_item(changed_by(story.change, kept))
      expected =
        expected.map(item => if item.id == kept.id { changed_by(story.change, item) } else { item })
    }

    // If both were booked and neither had come yet, only staff can know whose doing it was.
    is_in_doubt = story.own == false and story.spares == false and story.change is not :nothing
    if is_in_doubt and story.named == 2 {
      for edit item in expected { item.volunteer = VolunteerId(3 - Int(item.volunteer)) }
    }

    if story.booked_again is some(came) {
      var newer = signup(3, 2, 7, came)
      Peers.put_item(newer)
      for edit older in expected {
        if older.volunteer != newer.volunteer or older.is_void { continue }
        if older.is_attended() and not came { newer.is_void = true } else { older.is_void = true }
      }

      expected.push(newer)
    }

    printed = undo_in_two_runs("{story.named}\n", undo_patches)
    expect printed.count(which_ann) == if is_in_doubt { 1 } else { 0 }
    expect Peers.state().items == expected
  })
}
