// Items that reach the spare after it has been retired.
import tasks
import server/scenarios { CommandResult, Peers, read_file, run_command }
import ../fake_center { FakeCenter, State }
import ../main { with_center }
import ../records { Item, Volunteer }
import ../samples { certificate, hours, signup, voided }
import ./drawn { Entries, Entry, Patches, drawn_items }
import ./fixtures { anns, history, merged, people, unmerged }
import ./outputs { already_merged, anns_separate, drops_in, merge_done, stopped, whose }
import ./steps { Tally, after_merge, after_merging_anns, counting, run_until_cut_off, tally }

with scenarios
with Peers = FakeCenter {}

test "items that reach the retired spare are merged under the same number, and given back" {
  after_merging_anns([hours(1, 1, 7, 60)], () => {
    for item in [hours(2, 2, 7, 90), hours(3, 2, 8, 120), certificate(1, 1, "CPR")] {
      Peers.put_item(item)
    }

    (before, patches, saved) = (Peers.state(), Peers.patches, read_file("merges/1.json"))
    expect run_command("merge 1 2", input: "n\n").exit_code == 1
    expect Peers.patches == patches and read_file("merges/1.json") == saved

    expect run_command("merge 1 2 --yes").stdout == """
      Since merge 1, 2 (Ann Lee) has gained items. Give them to 1 (Ann Lee).
        void as a double: hours 1 (60 minutes on 2027-01-04)
        move: hours 2 (90 minutes on 2027-01-04)
        move: hours 3 (120 minutes on 2027-01-04)
      {merge_done}
      """
    expect counting() == [hours(2, 1, 7, 90), hours(3, 1, 8, 120), certificate(1, 1, "CPR")]
    expect run_command("history").stdout.lines().size == 1
    expect run_command("merge 1 2") == CommandResult { stdout: already_merged }

    run = run_command("undo 1", input: "1\n")
    expect run.exit_code == 0 and run.stdout.lines().size == 3
    expect run.stdout.starts_with("Added since the merge: certificate 1 (CPR)\n")
    expect Peers.state().items == before.items
  })
}

test "late items aren't merged past a later merge of the same volunteer" {
  after_merging_anns([], () => {
    expect run_command("merge 1 3 --yes --keep {each(1, 3)}").exit_code == 0
    expect run_command("merge 1 2") == CommandResult { stdout: already_merged }

    Peers.put_item(hours(1, 2, 7, 60))
    patches = Peers.patches
    expect run_command("merge 1 2 --yes")
      == stopped(1, "merge 2 came later and shares a volunteer with it, so undo that first")
    expect Peers.patches == patches

    expect run_command("undo 2").exit_code == 0
    expect run_command("merge 1 2 --yes").exit_code == 0 and counting() == [hours(1, 1, 7, 60)]
  })
}

test "late items are declined for a clash, lost hours or a retired survivor" {
  after_merging_anns([signup(1, 1, 9)], () => {
    (late, option) = each(
      ([signup(2, 2, 9, place: "Park"), certificate(1, 2, "CPR")], "--allow-clash"),
      ([hours(1, 2, 7, 180), hours(2, 2, 7, 150)], "--allow-lost-hours"),
    )
    for item in late { Peers.put_item(item) }
    patches = Peers.patches
    run = run_command("merge 2 1 --yes")
    expect run.exit_code == 1 and run.stderr.contains(option)
    expect run_command("merge 1 2 --yes --keep 2 {option}") == stopped(1, "volunteer 2 is retired")

    Peers.put_volunteer(Volunteer { ..anns(2)[0], is_retired: true })
    expect run_command("merge 1 2 --yes {option}") == stopped(1, "volunteer 1 is retired")
    expect Peers.patches == patches

    Peers.put_volunteer(anns(2)[0])
    expect run_command("merge 2 1 --yes {option}").exit_code == 0
  })
}

test "late hours are added to those that the merge took from the spare" {
  (own, kept) = each((0, 180), (200, 200))
  after_merging_anns([hours(1, 2, 7, 180), hours(2, 1, 7, own)], () => {
    Peers.put_item(hours(3, 2, 7, 150))
    patches = Peers.patches
    declined = run_command("merge 1 2 --yes")
    expect drops_in(declined.stdout) == "Shift 7 would drop from 330 to {kept} minutes."
    expect declined.exit_code == 1 and Peers.patches == patches
    expect run_command("merge 1 2 --yes --allow-lost-hours").exit_code == 0

    // A loss that has been allowed doesn't hold up other late items.
    Peers.put_item(certificate(1, 2, "CPR"))
    expect run_command("merge 1 2 --yes").exit_code == 0
    expect counting().has(certificate(1, 1, "CPR"))
  })
}

test "late hours aren't added to their exact repeat, or to an entry that staff voided or gave away" {
  earlier = each(hours(1, 1, 7, 180), voided(hours(1, 1, 7, 150)), hours(1, 3, 7, 150))
  after_merging_anns([hours(1, 2, 7, 180)], () => {
    for item in [earlier, hours(2, 2, 7, 180)] { Peers.put_item(item) }
    run = run_command("merge 1 2 --yes")
    expect run.exit_code == 0 and drops_in(run.stdout) == ""
    expect tally(Peers.items, [1], 7).minutes == [180]
  })
}

test "late items leave the text fields alone, even one that has been put back as it was" {
  after_merge(() => {
    Peers.put_volunteer(people()[0])
    Peers.put_item(voided(certificate(40, 2, "CPR")))
    run_until_cut_off("merge 1 2 --yes", "", each(0, 9))
    expect run_command("merge 1 2").exit_code == 0
    expect Peers.state() == State {
      volunteers: [people()[0]] + merged().volunteers[1..],
      items: merged().items + [voided(certificate(40, 1, "CPR"))],
    }
  })
}

test "an item that someone gave to the retired spare goes back there as it was" {
  after_merging_anns([hours(1, 1, 7, 60), hours(2, 1, 8, 60)], () => {
    given = [hours(1, 2, 7, 60), hours(2, 2, 7, 90)]
    for item in given { Peers.put_item(item) }
    expect run_command("merge 1 2 --yes --allow-lost-hours").exit_code == 0
    expect run_command("undo 1").stdout.starts_with("Merge 1 is undone")
    expect Peers.state().items == given
  })
}

test "entries that counted together until late items were merged come back together" {
  after_merging_anns([hours(1, 1, 7, 180)], () => {
    Peers.put_item(hours(2, 1, 7, each(150, 200)))
    Peers.put_item(hours(3, 2, 7, each(30, 400)))
    before = Peers.state().items
    expect run_command("merge 1 2 --yes --allow-lost-hours").exit_code == 0 and counting().size == 1
    expect run_command("undo 1", input: "1\n").stdout.count(" since the merge") == 1
    expect Peers.state().items == before
  })
}

test "late items don't bring back a double whose owner has logged that shift again" {
  after_merging_anns([hours(1, 1, 7, 60), hours(2, 2, 7, 90)], () => {
    Peers.put_item(hours(3, 1, 7, 120))
    Peers.put_item(certificate(1, 2, "CPR"))
    expect run_command("merge 1 2 --yes --allow-lost-hours").exit_code == 0
    expect run_command("undo 1", input: "1\n").exit_code == 0
    expect counting() == [hours(2, 2, 7, 90), hours(3, 1, 7, 120), certificate(1, 2, "CPR")]
  })
}

test "late hours keep the spare's voided entry void at an undo, unless they were merged" {
  (own, older, late) = (hours(1, 1, 7, 180), hours(2, 2, 7, 120), hours(3, 2, 7, 30))
  is_late_merged = each(false, true)
  after_merging_anns([own, older], () => {
    Peers.put_item(late)
    if is_late_merged { expect run_command("merge 1 2 --yes").exit_code == 0 }
    report = "Not as it was, and now with 2: hours 2 (120 minutes on 2027-01-04, void)\n"
    expect run_command("undo 1")
      == CommandResult { stdout: (if is_late_merged { "" } else { report }) + anns_separate }
    expect counting() == [own, older, late].filter(item => is_late_merged or item != older)
  })
}

test "a preview of late items only says that the spare is retired" {
  after_merging_anns([], () => {
    Peers.put_item(certificate(1, 2, "CPR"))
    (patches, saved) = (Peers.patches, read_file("merges/1.json"))
    expect run_command("preview 1 2") == stopped(1, "volunteer 2 is retired")
    expect Peers.patches == patches and read_file("merges/1.json") == saved
  })
}

test "an undo gives the spare a late booking in place of the one that the merge voided" {
  after_merging_anns([signup(1, 1, 9), signup(2, 2, 9)], () => {
    late = signup(3, 2, 9, attended: each(false, true))
    Peers.put_item(late)
    expect run_command("merge 1 2 --yes").exit_code == 0
    expect run_command("undo 1").stdout.starts_with("Not as it was, and now with 2: sign-up 2 ")
    expect Peers.state().items == [signup(1, 1, 9), voided(signup(2, 2, 9)), late]
  })
}

test "whatever fails while late items are merged, that can be finished or undone" {
  after_merge(() => {
    Peers.put_item(hours(40, 2, 1, 150))
    _ = simulate(() => run_command("merge 1 2 --yes"))
    if each(false, true) {
      expect run_command("merge 1 2 --yes").exit_code == 0
      expect tally(Peers.state().items, [1], 1).minutes == [150]
    }

    expect run_command("undo 1").exit_code == 0
    expect Peers.state() == State { ..unmerged(), items: history() + [hours(40, 2, 1, 150)] }
  })
}

test "of two merges of the same late items at once, only one writes" {
  after_merging_anns([], () => {
    Peers.put_item(hours(1, 2, 7, 60))
    runs = simulate(only: [], () => tasks.map([1, 2], _ => run_command("merge 1 2 --yes")))
    expect runs.count(run => run.stdout == already_merged) == 1
    expect runs.all(run => run.exit_code == 0) and counting() == [hours(1, 1, 7, 60)]
  })
}

// ## Generated late items

// Returns what the spare is given after its merge.
fn late_items(entries: [Entry], before: [Item]) -> List<Item> {
  drawn_items(entries.map(entry => Entry { ..entry, owner: 2 }))
    .map(item => Item { ..item, id: 100 + item.id })
    // A shift that the spare books again doesn't come back as it was, and has its own test below.
    .filter(item => {
      item.kind() is not :signup
        or not before.any(had => had.volunteer == item.volunteer and had.slot() == item.slot())
    })
}

test "any late items count once after another merge, and come back wherever that's cut off" (
  entries: Entries,
  late_entries: [Entry; 6],
  patches: Patches,
  is_finished: Bool,
) {
  before = drawn_items(entries)
  gained = [hours(200, 1, 5, 180), hours(201, 1, 5, 150)]
  late = late_items(late_entries, before) + gained
  with_center(people(), before, () => {
    command = "merge 1 2 --yes --allow-clash --allow-lost-hours --keep 1"
    expect run_command(command).exit_code == 0
    for item in late { Peers.put_item(item) }
    run_until_cut_off(command, "", patches)

    if is_finished {
      expect run_command(command).exit_code == 0
      after = Peers.state().items
      expect after.all(item => Int(item.volunteer) != 2)
      expect tally(after, [1], none) == tally(before + late, [1, 2], none)
      for shift in 1..=4 {
        both = tally(before + late, [1, 2], shift)
        expect tally(after, [1], shift) == Tally {
          minutes: copy both.minutes.sorted().last_items(1),
          attendance: copy both.attendance.sorted().last_items(1),
        }
      }
    }

    run = run_command("undo 1", input: "1\n".repeat(gained.size))
    expect run.exit_code == 0 and run.stdout.count(whose) == gained.size
    expect Peers.state() == State { volunteers: people(), items: before + late }
  })
}
