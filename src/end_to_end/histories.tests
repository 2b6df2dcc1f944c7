// Generated histories, which are merged, cut off at any point and undone.
import server/scenarios { CommandResult, Peers, run_command }
import ../doubles
import ../fake_center { FakeCenter, State, path_of }
import ../main { with_center }
import ../records { Item, VolunteerId }
import ../samples { certificate, hours, voided }
import ./drawn { Entries, Minutes, Patches, Person, Shift, drawn_items }
import ./fixtures { people }
import ./outputs { undo_done }
import ./steps { Tally, run_until_cut_off, tally }

with scenarios
with Peers = FakeCenter {}

test "any history counts each shift once after a merge, and comes back after an undo" (
  entries: Entries,
  keeps_first: Bool,
) {
  before = drawn_items(entries)
  kept = if keeps_first { 1 } else { 2 }
  with_center(people(), before, () => {
    expect run_command("merge 1 2 --yes --allow-clash --allow-lost-hours --keep {kept}").exit_code
      == 0
    after = Peers.state().items
    expect tally(after, [kept], none) == tally(before, [1, 2], none)
    for shift in 1..=4 {
      both = tally(before, [1, 2], shift)
      expect tally(after, [kept], shift) == Tally {
        minutes: copy both.minutes.sorted().last_items(1),
        attendance: copy both.attendance.sorted().last_items(1),
      }
    }

    expect after.all(
      item => Int(item.volunteer) == kept or before.has(item) and Int(item.volunteer) == 3
    )
    expect run_command("undo 1") == CommandResult {
      stdout: if keeps_first {
        undo_done
      } else {
        "Merge 1 is undone: 2 (A. Lee) and 1 (Ann Lee) are separate again.\n"
      },
    }

    expect Peers.state() == State { volunteers: people(), items: before }
  })
}

type Additions = List<(Shift, Minutes)> where it.size <= 3

test "any history comes back, wherever its merge and its undo are cut off" (
  entries: Entries,
  merge_patches: [Patches; 2],
  undo_patches: Patches,
  additions: Additions,
  named: Person,
) {
  before = drawn_items(entries)
  added = List.filled_by(additions.size, at => hours(100 + at, 1, additions[at].0, additions[at].1))
  with_center(people(), before, () => {
    command = "merge 1 2 --yes --allow-clash --allow-lost-hours --keep 1"
    run_until_cut_off(command, "", merge_patches[0])
    for item in added { Peers.put_item(item) }
    run_until_cut_off(command, "", merge_patches[1])

    answers = "{named}\n".repeat(added.size)
    run_until_cut_off("undo 1", answers, undo_patches)
    expect run_command("undo 1", input: answers).exit_code == 0

    // Everything is with its owner, and the third person's records were never written.
    after = Peers.state().items
    unmerged_items = before + added.map(item => Item { ..item, volunteer: VolunteerId(named) })
    expect after.map(item => voided(item)) == unmerged_items.map(item => voided(item))
    expect Peers.state().volunteers == people() and Peers.volunteers[2].version == 1
    expect Peers.items.all(item => Int(item.volunteer) != 3 or item.version == 1)

    // An item is only left void if its owner's shift counts by another, and one of them is new.
    for at, item in unmerged_items {
      if after[at] == item { continue }
      expect after[at] == voided(item)
      expect after.any(other => {
        not other.is_void
          and (other.volunteer, other.slot()) == (item.volunteer, item.slot())
          and (other.id >= 100 or item.id >= 100)
      })
    }
  })
}

// What staff run between a merge that was cut off and its undo.
type Interlude = nothing | finished_merge | abandoned_undo

test "any double that's canceled before the merge tries to void it stays canceled" (
  entries: Entries,
  patches: Patches,
  choice: Size,
  interlude: Interlude,
) {
  // Both records have every shift's hours, so that there are always doubles to cancel.
  logged = List.filled_by(8, at => hours(100 + at, at % 2 + 1, at / 2 + 1, at % 3))
  before = drawn_items(entries) + logged
  with_center(people(), before, () => {
    run_until_cut_off("merge 1 2 --yes --allow-clash --allow-lost-hours --keep 1", "", patches)
    theirs = [1, 2].flat_map(owner => before.filter(item => Int(item.volunteer) == owner))
    planned = doubles.combine(theirs, VolunteerId(1)).filter(item => item.is_void)
    untried = Peers.items.filter(item => {
      not item.is_void
        and planned.any(double => double.key() == item.key())
        and Peers.turned_away != path_of(item)
    })

    if untried.is_empty() { return }
    canceled = untried[choice % untried.size]
    Peers.put_item(voided(canceled))

    Peers.put_item(certificate(200, 1, "CPR"))
    match interlude {
      :nothing => {}
      :finished_merge => expect run_command("merge 1 2").exit_code == 0
      :abandoned_undo => expect run_command("undo 1").exit_code == 1
    }

    expect run_command("undo 1", input: "1\n").exit_code == 0
    expect Peers.state().items
      == before.map(item => if item.key() == canceled.key() { voided(item) } else { item })
        + [certificate(200, 1, "CPR")]
  })
}

// A run needs one write to cancel the last run's, and one to get further.
type Allowance = Int where 2 <= it <= 8

test "any merge or undo ends after enough runs, however few writes the server takes from each" (
  entries: Entries,
  allowance: Allowance,
  is_merge_finished: Bool,
) {
  before = drawn_items(entries)
  with_center(people(), before, () => {
    // Each item and each volunteer takes at most one write.
    runs = (before.size + 2).ceil_div(allowance - 1)
    for _ in 0..if is_merge_finished { runs } else { 1 } {
      run_until_cut_off("merge 1 2 --yes --allow-clash --allow-lost-hours --keep 1", "", allowance)
    }

    if is_merge_finished {
      expect not run_command("history").stdout.contains("unfinished")
    }

    for _ in 0..runs { run_until_cut_off("undo 1", "", allowance) }
    expect run_command("history").stdout.ends_with("undone\n")
    expect Peers.state() == State { volunteers: people(), items: before }
  })
}
