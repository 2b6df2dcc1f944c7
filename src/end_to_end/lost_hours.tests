// Merges that would leave a shift with fewer minutes.
import server/scenarios { Peers, read_file, run_command }
import ../fake_center { FakeCenter }
import ../main { with_center }
import ../records { Item, VolunteerId }
import ../samples { certificate, hours, signup, voided }
import ./drawn { Minutes, Person, Shift }
import ./fixtures { anns, people }
import ./outputs { drops_in }
import ./steps { counting, run_until_cut_off }

with scenarios
with Peers = FakeCenter {}

test "a merge that would lose hours says so, and only goes on if staff allow it" {
  with_center(anns(2), [hours(1, 1, 7, 180), hours(2, 1, 7, 150), certificate(1, 2, "CPR")], () => {
    preview = run_command("preview 1 2")
    expect preview.exit_code == 0
    expect preview.stdout.lines().has("Shift 7 would drop from 330 to 180 minutes.")

    declined = run_command(each("merge 1 2 --yes", "merge 1 2 --yes --allow-clash", "merge 1 2"))
    expect declined.exit_code == 1 and declined.stdout == preview.stdout
    expect declined.stderr.contains("--allow-lost-hours")
    expect Peers.patches == 0 and read_file("merges/1.json") is none

    expect run_command("merge 1 2 --allow-lost-hours", input: "n\n").exit_code == 1
    expect run_command("merge 1 2 --yes --allow-lost-hours").exit_code == 0
    expect counting() == [hours(1, 1, 7, 180), certificate(1, 1, "CPR")]
  })
}

test "no hours are lost to an exact repeat, or to an entry that's as long as the rest together" {
  split = [hours(1, 1, 7, 180), hours(2, 1, 7, 150), hours(3, 1, 8, 60), hours(4, 1, 8, 60)]
  with_center(anns(2), split + [hours(5, 2, 7, 330)], () => {
    run = run_command("merge 1 2 --yes")
    expect run.exit_code == 0 and not run.stdout.contains("would drop")
    expect counting() == [hours(3, 1, 8, 60), hours(5, 1, 7, 330)]
  })
}

test "a merge with both a clash and lost hours names both options, and needs both" {
  clashing = [signup(1, 1, 9), signup(2, 2, 9, place: "Park")]
  with_center(anns(2), clashing + [hours(1, 2, 7, 180), hours(2, 2, 7, 150)], () => {
    advice = run_command("merge 1 2 --yes").stderr
    expect advice.contains("--allow-clash") and advice.contains("--allow-lost-hours")
    expect run_command("merge 1 2 --yes --allow-lost-hours").exit_code == 1 and Peers.patches == 0
    expect run_command("merge 1 2 --yes --allow-lost-hours --allow-clash").exit_code == 0
  })
}

test "lost hours are only judged when the plan is shown" {
  with_center(anns(2), [hours(1, 1, 7, 180), hours(2, 1, 7, 150)], () => {
    run_until_cut_off("merge 1 2 --yes --allow-lost-hours", "", 0)
    expect run_command("merge 1 2").exit_code == 0 and counting() == [hours(1, 1, 7, 180)]
  })
}

test "the longest entries that can be read still add up" {
  with_center(anns(2), List.filled_by(200, id => hours(id, 1, 7, (1 << 56) - id)), () => {
    expect run_command("preview 1 2").stdout
      .ends_with("Shift 7 would drop from 14411518807585567300 to 72057594037927936 minutes.\n")
  })
}

// ## Generated hours

// There are few shifts, dates and lengths, so that several entries and exact repeats are common.
data Logged { owner: Person, shift: Shift?, is_next_day: Bool, minutes: Minutes, is_void: Bool }

fn logged_items(logbook: [Logged]) -> List<Item> {
  List.filled_by(logbook.size, id => {
    entry = logbook[id]
    item = hours(id, entry.owner, entry.shift, entry.minutes * 60, entry.is_next_day)
    Item { ..item, is_void: entry.is_void }
  })
}

// Returns the lines that should warn of lost hours, and asks nothing of the program's own code.
fn expected_drops(logbook: [Logged], kept_from: [Logged]) -> List<Text> {
  [1, 2, 3, 4].filter_map(shift => {
    entries = logbook.filter(entry => entry.shift == shift and not entry.is_void)
    rivals = kept_from.filter(entry => entry.shift == shift and not entry.is_void)
    kept = try rivals.map(entry => entry.minutes * 60).max()
    sums = [1, 2].map(owner => {
      Set.of(entries.filter(entry => entry.owner == owner)).keys().sum(entry => entry.minutes * 60)
    })

    had = max(sums[0], sums[1])
    if had > kept { "Shift {shift} would drop from {had} to {kept} minutes." } else { none }
  })
}

test "for any hours, a merge is declined just if a shift would drop, and names each one" (
  logbook: [Logged; 24],
  kept: Person,
) {
  drops = expected_drops(logbook, kept_from: logbook)
  with_center(people(), logged_items(logbook), () => {
    run = run_command("merge 1 2 --yes --keep {kept}")
    expect drops_in(run.stdout) == drops.join("\n")
    expect run.exit_code == if drops.is_empty() { 0 } else { 1 }
    expect (Peers.patches == 0) == not drops.is_empty()
  })
}

// What staff do to an entry of hours between two merges.
type Correction = nothing | changed(Logged) | canceled | given_away

// The model goes by which record each entry was logged on, wherever a merge has put it since.
test "for any rounds of late hours, a merge is declined just if someone's minutes would drop" (
  rounds: [([Logged; 5], [(Size, Correction); 2]); 4],
) {
  var logbook = List<Logged>()
  with_center(people(), [], () => {
    for (arrivals, corrections) in rounds {
      logbook.extend(arrivals)
      for item in logged_items(logbook).last_items(arrivals.size) { Peers.put_item(item) }

      // With nothing on the spare, there would be no plan.
      Peers.put_item(certificate(logbook.size, 2, "CPR"))

      late = arrivals.filter(entry => entry.owner == 2 and not entry.is_void)
      spares =
        logbook.filter(entry => entry.owner == 2 and late.any(new => new.shift == entry.shift))
      survivors = counting()
        .filter(item => Int(item.volunteer) == 1 and item.kind() is :hours)
        .map(item => Logged { ..logbook[item.id], owner: 1 })
      drops = expected_drops(survivors + spares, kept_from: survivors + late)

      run = run_command("merge 1 2 --yes --keep 1")
      expect drops_in(run.stdout) == drops.join("\n")
      expect run.exit_code == if drops.is_empty() { 0 } else { 1 }
      expect run_command("merge 1 2 --yes --keep 1 --allow-lost-hours").exit_code == 0

      for (choice, correction) in corrections {
        item = Peers.items.filter(found => found.kind() is :hours)[choice % logbook.size]
        edit entry = logbook[item.id]
        match correction {
          :nothing => {}
          :changed(new) => {
            entry = Logged { ..new, owner: entry.owner, is_void: entry.is_void }
            Peers.put_item(Item { ..item, content: logged_items([new])[0].content })
          }
          :canceled => if not item.is_void {
            entry.is_void = true
            Peers.put_item(voided(item))
          }
          :given_away => {
            entry.is_void = true
            Peers.put_item(Item { ..item, volunteer: VolunteerId(3) })
          }
        }
      }
    }
  })
}
