// Marking two volunteers as different people.
import tasks
import server/scenarios {
  CommandResult, Peers, check_all_or_nothing, check_concurrent, peer_address, read_file,
  run_command, write_file,
}
import ../fake_center { FakeCenter }
import ../main { with_center }
import ../samples { certificate }
import ./drawn { Choice, in_order }
import ./fixtures { anns }
import ./outputs { no_duplicates, nothing_merged, stopped }
import ./steps {
  after_merging_anns, counting, forget_all, record_of, run_until_cut_off, set_retired,
  suggested_pairs,
}

with scenarios
with Peers = FakeCenter {}

test "marks are made, listed in order and removed, with the lower id first" {
  with_center(anns(10), [], () => {
    expect run_command("marks") == CommandResult { stdout: "No marks.\n" }
    for command in ["mark 2 10", "mark 9 2", "mark 1 2"] {
      expect run_command(command).exit_code == 0
    }

    expect run_command("mark 2 1") == CommandResult { stdout: "Marked 1 and 2 as two people.\n" }
    expect run_command("marks") == CommandResult { stdout: "1 and 2\n2 and 9\n2 and 10\n" }

    expect run_command("unmark 9 2") == CommandResult { stdout: "Removed the mark on 2 and 9.\n" }
    expect run_command("unmark 9 2") == stopped(1, "there's no mark on 2 and 9")
    expect run_command("unmark 2 2").exit_code == 1
    expect run_command("marks").stdout == "1 and 2\n2 and 10\n"
    expect Peers.patches == 0 and run_command("history").stdout == "No merges yet.\n"
  })
}

test "a mark is refused for anyone whom a merge would be refused for" {
  with_center(anns(5), [], () => {
    expect run_command("merge 1 2 --yes").exit_code == 0
    if each(false, true) {
      run_until_cut_off("merge 3 4 --yes", "", 0)
    } else {
      expect run_command("merge 3 4 --yes").exit_code == 0
      run_until_cut_off("undo 2", "", 0)
    }

    expect run_command("mark 1 1") == stopped(1, "a volunteer can't be marked as two people")
    for ids in ["1 2", "2 5", "5 3", "4 5", "5 9"] {
      refused = run_command("mark {ids}")
      expect refused.exit_code == if ids == "5 9" { 3 } else { 1 }
      stderr = "{if refused.exit_code == 3 { nothing_merged } else { "" }}{refused.stderr}"
      if ids != "1 2" {
        expect run_command("merge {ids}") == CommandResult { ..refused, stderr }
      }
    }

    expect run_command("marks").stdout == "No marks.\n"
  })
}

test "marks only belong to one server" {
  with_center(anns(2), [], () => {
    expect run_command("mark 1 2").exit_code == 0
    run = run_command(
      "CENTER_URL={peer_address("other")} {each("marks", "unmark 1 2", "mark 1 2")}"
    )
    expect run.exit_code == 3 and run.stderr.contains("set MERGE_ACCOUNTS to another folder")
  })
}

test "a change to the marks happens completely or not at all" {
  with_center(anns(3), [], () => {
    expect run_command("mark 1 2").exit_code == 0
    check_all_or_nothing(each("mark 1 3", "unmark 1 2"), reads: ["marks"])
  })
}

test "no mark is lost when two runs change them at once" {
  with_center(anns(3), [], () => {
    expect run_command("mark 1 2").exit_code == 0
    (first, second) = each(("mark 1 3", "mark 2 3"), ("unmark 1 2", "mark 2 3"))
    check_concurrent(first, second, reads: ["marks"], busy: ["still running"])
  })
}

const marked_line = "1 and 2 are marked as two people.\n"

test "a mark holds apart the records that its two have been merged into, until that's undone" {
  with_center(anns(4), [], () => {
    expect run_command("mark 2 1").stdout == "Marked 1 and 2 as two people.\n"
    expect run_command("merge 2 3 --keep 3 --yes").exit_code == 0
    expect run_command("merge 1 4 --keep 4 --yes").exit_code == 0
    expect run_command("suggest") == CommandResult { stdout: no_duplicates }
    expect run_command("marks").stdout == "1 and 2\n"

    shown = "Keep 3 (Ann Lee) and retire 4 (Ann Lee).\n" + marked_line
    expect run_command("preview 3 4") == CommandResult { stdout: shown }
    patches = Peers.patches
    declined =
      run_command("merge 3 4 {each("", "--yes --allow-clash --allow-lost-hours")}", input: "y\n")
    expect declined.exit_code == 1 and declined.stdout == shown
    expect declined.stderr.contains("`volunteer-merge unmark 1 2`")
    expect Peers.patches == patches and read_file("merges/3.json") is none

    expect run_command("undo 1").stdout.lines().size == 1
    expect suggested_pairs() == [(2, 3), (3, 4)]
    expect run_command("unmark 1 2").exit_code == 0
    expect suggested_pairs() == [(2, 3), (2, 4), (3, 4)]
    expect run_command("unmark 1 2").exit_code == 1
  })
}

test "late items aren't merged across a mark" {
  after_merging_anns([], () => {
    set_retired(2, false)
    expect run_command("mark 1 2").exit_code == 0
    Peers.put_item(certificate(1, 2, "CPR"))
    set_retired(2, each(false, true))
    run = run_command("merge 1 2 --yes --keep 1")
    expect run.exit_code == 1 and run.stdout.ends_with(marked_line)
    expect counting() == [certificate(1, 2, "CPR")]
  })
}

test "a spare that was brought back by hand can't be marked while its survivor is being merged" {
  with_center(anns(4), [], () => {
    for command in ["merge 1 2 --yes", "merge 3 4 --yes"] {
      expect run_command(command).exit_code == 0
    }

    for id in [2, 4] { set_retired(id, false) }
    run_until_cut_off("merge 1 3 --yes", "", 0)
    expect run_command("mark 2 4")
      == stopped(1, "merge 3 isn't finished, so first run `volunteer-merge merge 1 3`")
  })
}

test "nothing is suggested or merged while the marks can't be read" {
  with_center(anns(2), [], () => {
    write_file("merges/marks.json", "\{")
    run = run_command(each("suggest", "preview 1 2", "merge 1 2 --yes", "mark 1 2", "marks"))
    expect run.exit_code == 3 and run.stdout == "" and Peers.patches == 0
    expect read_file("merges/marks.json") == "\{"
  })
}

test "of a mark and a merge of one pair at once, only one happens" {
  with_center(anns(2), [], () => {
    commands: [Str] = ["mark 1 2", "merge 1 2 --yes"]
    runs = simulate(only: [], () => tasks.map(commands, command => run_command(command)))
    expect runs.map(run => run.exit_code).sorted() == [0, 1]
    expect Peers.volunteer(2).is_retired == (run_command("marks").stdout == "No marks.\n")
  })
}

// ## Generated marks

type Ruling =
  | merged(Choice, Choice)
  | undid_latest
  | marked(Choice, Choice)
  | unmarked(Choice)
  | forgot_all

test "after any merges, undos and marks, just the records with two marked people are held apart" (
  rulings: [Ruling; 12],
) {
  var marked = Set<(Int, Int)>(), past = List<Int>(), merges = 0
  with_center(anns(6), List.filled_by(6, at => certificate(at + 1, at + 1, "CPR")), () => {
    for ruling in rulings {
      active =
        Peers.volunteers.filter(person => not person.is_retired).map(person => Int(person.id))
      pairs = active.flat_map(a => active.filter(b => a < b).map(b => (a, b)))
      apart = marked.keys().map(((a, b)) => in_order(record_of(a), record_of(b)))
      expect suggested_pairs() == pairs.filter(pair => not apart.has(pair))

      match ruling {
        :merged(first, second) => {
          (a, b) = (active[first % active.size], active[second % active.size])
          is_allowed = a != b and not apart.has(in_order(a, b))
          expect run_command("merge {a} {b} --keep {a} --yes").exit_code
            == if is_allowed { 0 } else { 1 }
          if is_allowed {
            merges += 1
            past.push(merges)
          }
        }
        :undid_latest => if past.pop() is some(number) {
          expect run_command("undo {number}").exit_code == 0
        }
        :marked(first, second) => {
          (a, b) = (active[first % active.size], active[second % active.size])
          expect run_command("mark {a} {b}").exit_code == if a == b { 1 } else { 0 }
          if a != b { marked.add(in_order(a, b)) }
        }
        :unmarked(choice) => if not marked.is_empty() {
          (a, b) = marked.keys()[choice % marked.size]
          expect run_command("unmark {b} {a}").exit_code == 0
          _ = marked.swap_remove((a, b))
        }
        :forgot_all => {
          expect run_command(forget_all).exit_code == 0
          past.clear()
        }
      }

      expect marked.all(((a, b)) => record_of(a) != record_of(b))
    }
  })
}
