// Which value of each field the survivor ends with, and what an undo gives back.
import server/scenarios { CommandResult, Peers, read_file, run_command, write_file }
import ../fake_center { FakeCenter }
import ../main { with_center }
import ../records { Field, Volunteer }
import ../samples { certificate }
import ./drawn { Choice, Patches, Person, typed, with_fields }
import ./fixtures { registered_thrice, three_addresses, updated_in }
import ./outputs { merge_done, stopped }
import ./steps { run_until_cut_off, with_stamping_center }

with scenarios
with Peers = FakeCenter {}

// ## The age of a value

test "neither a merge nor its undo makes an old phone number beat a newer one" {
  with_stamping_center(registered_thrice(), () => {
    expect run_command("merge 1 2 --yes").exit_code == 0
    if each(false, true) { expect run_command("undo 1").exit_code == 0 }
    expect run_command("preview 1 3").stdout.contains(`phone: change "555-010-1111"`)
    expect run_command("merge 1 3 --yes").exit_code == 0
    expect Peers.volunteer(1).phone == "555-010-3333"
  })
}

test "a phone number that's edited between two merges is as new as its record" {
  with_stamping_center(registered_thrice(), () => {
    expect run_command("merge 1 2 --yes").exit_code == 0
    Peers.set_phone(1, "555-010-4444")
    expect run_command("merge 1 3 --yes").exit_code == 0
    expect Peers.volunteer(1).phone == "555-010-4444"
  })
}

test "a value that both records had is as new as the newer, however it was typed" {
  again = updated_in(4, 2, "(555) 010 1111")
  with_stamping_center([registered_thrice()[0], again, registered_thrice()[2]], () => {
    expect run_command("merge 1 2 --yes").exit_code == 0
    expect run_command("merge 1 3 --yes").exit_code == 0
    expect Peers.volunteer(1).phone == "555-010-1111"
  })
}

test "a merge doesn't make a birth date plausible that was in the future when it was given" {
  unborn = Volunteer { ..registered_thrice()[0], birth_date: "2026-12-01" }
  born = Volunteer { ..updated_in(0, 3, none), birth_date: "1990-02-28" }
  with_stamping_center([unborn, registered_thrice()[1], born], () => {
    expect run_command("merge 1 2 --yes").exit_code == 0
    expect run_command("merge 1 3 --yes").exit_code == 0
    expect Peers.volunteer(1).birth_date == "1990-02-28"
  })
}

// Returns 1's phone number once 4 has been merged into it, after two merges were undone.
fn phone_after_two_undos(interlude: fn()) -> Text? {
  phones = ["555-010-1111", "555-010-2222", "555-010-3333", "555-010-4444"]
  volunteers =
    [(1, 1), (2, 2), (0, 3), (3, 4)].map(((month, id)) => updated_in(month, id, phones[id - 1]))
  with_stamping_center(volunteers, () => {
    for command in ["merge 1 2 --yes", "merge 1 3 --yes --keep 1", "undo 2", "undo 1"] {
      expect run_command(command).exit_code == 0
    }

    interlude()
    expect run_command("merge 1 4 --yes").exit_code == 0
  })

  Peers.volunteer(1).phone
}

test "a value that an undo took away is new if someone types it again" {
  expect phone_after_two_undos(() => Peers.set_phone(1, "555-010-2222")) == "555-010-2222"
}

test "values are dated from accounts that don't say when they were undone" {
  expect phone_after_two_undos(() => {
    for path in ["merges/1.json", "merges/2.json"] {
      saved = read_file(path) else panic("the undo saved it")
      expect saved.contains(",\n  \"undone_after\": 2")
      write_file(path, saved.replace(",\n  \"undone_after\": 2", ""))
    }
  }) == "555-010-4444"
}

// ## Picking a value

test "the survivor ends with the values that staff picked, and an undo reverses that" {
  with_center(three_addresses(), [], () => {
    expect run_command(each("merge 1 2 --yes --take address=3", "preview 1 2 --take address=3"))
      == stopped(1, "--take has to name one of the two volunteers")
    expect Peers.patches == 0

    options = "--take address=1 --take phone=2 --take name=2"
    shown = """
      Keep 1 (Ann Lee) and retire 2 (Ann Lee).
        name: keep "Ann Lee"
        phone: change "555-010-1111" to nothing
        address: keep "12 Elm St", not "x"

      """
    expect run_command("preview 1 2 {options}") == CommandResult { stdout: shown }
    expect run_command("merge 1 2 --yes {options}") == CommandResult { stdout: shown + merge_done }
    expect Peers.state().volunteers[0] == Volunteer { ..three_addresses()[0], phone: none }

    run = run_command("undo 1")
    expect run.exit_code == 0 and run.stdout.lines().size == 1
    expect Peers.state().volunteers == three_addresses()
  })
}

test "a value that was picked keeps its age, whichever record survives" {
  (picked, ending) = each((1, "3 Oak Rd"), (2, "x"))
  kept = each(1, 2)
  with_stamping_center(three_addresses(), () => {
    expect run_command(
      "merge 1 2 --yes --keep {kept} --take address={picked} --take phone=2"
    ).exit_code == 0
    expect run_command("merge {kept} 3 --yes --keep {kept}").exit_code == 0
    expect Peers.volunteer(kept).address == ending
  })
}

test "--take changes nothing in a merge that was already approved, and says so" {
  (patches, has_late_item) = each((0, false), (9, false), (9, true))
  with_center(three_addresses(), [], () => {
    run_until_cut_off("merge 1 2 --yes", "", patches)
    if has_late_item { Peers.put_item(certificate(1, 2, "CPR")) }
    run = run_command("merge 1 2 --yes --take address=1 --take phone=2")
    expect run.exit_code == 0
    expect run.stderr == "--take changes nothing, as merge 1 was already approved.\n"
    expect Peers.state().volunteers[0] == Volunteer { ..three_addresses()[0], address: "x" }
    expect Peers.items.all(item => Int(item.volunteer) == 1)
  })
}

test "a merge ends if both have a birth date that was only plausible for the spare" {
  both = [(1, 1), (13, 2)].map(((month, id)) => {
    Volunteer { ..updated_in(month, id, none), birth_date: "2026-12-01" }
  })

  with_center(both, [], () => { expect run_command("merge 1 2 --yes").exit_code == 0 })
}

// ## Generated fields

// Whether each of the two filled a field in, and whose a later edit of the survivor's is.
data FieldStory { survivor_has: Bool, spare_has: Bool, edit_for: Person? }

test "any fields come back after an undo, and each edit goes where staff say" (
  stories: [FieldStory; 6],
) {
  first =
    with_fields(1, field => if stories[Int(field)].survivor_has { typed(field, 1) } else { none })
  second =
    with_fields(2, field => if stories[Int(field)].spare_has { typed(field, 2) } else { none })
  with_center([first, second], [], () => {
    expect run_command("merge 1 2 --yes").exit_code == 0
    best = with_fields(1, field => second.get(field) else first.get(field))
    expect Peers.state().volunteers == [best, Volunteer { ..second, is_retired: true }]

    Peers.put_volunteer(with_fields(1, field => {
      if stories[Int(field)].edit_for is none { best.get(field) } else { typed(field, 3) }
    }))

    answers = stories.filter_map(story => story.edit_for).map(owner => "{owner}\n")
    run = run_command("undo 1", input: answers.join(""))
    expect run.exit_code == 0 and run.stdout.count("Edited since") == answers.size
    expect Peers.state().volunteers == [first, second].map(was => {
      with_fields(Int(was.id), field => {
        if stories[Int(field)].edit_for == Int(was.id) { typed(field, 3) } else { was.get(field) }
      })
    })
  })
}

// What each of the two has in a field, and whose value staff pick.
data PickStory { values: [Filling; 2], picked: Person? }
type Filling = missing | blank | usual | other

fn filled(field: Field, filling: Filling) -> Text? {
  match filling {
    :missing => none
    :blank => " "
    :usual => typed(field, 1)
    :other => typed(field, 2)
  }
}

test "any picks decide just their own fields, and are undone, wherever the merge is cut off" (
  stories: [PickStory; 6],
  kept: Person,
  patches: Patches,
) {
  both =
    [1, 2].map(id => with_fields(id, field => filled(field, stories[Int(field)].values[id - 1])))
  options = Field.all.filter_map(field => "--take {field.name}={try stories[Int(field)].picked}")
  with_center(both, [], () => {
    command = "merge 1 2 --yes --keep {kept}"
    expect run_command(command).exit_code == 0
    best = Peers.volunteer(kept)
    expect run_command("undo 1").exit_code == 0

    run_until_cut_off("{command} {options.join(" ")}", "", patches)
    expect run_command(command).exit_code == 0
    for field in Field.all {
      source = if stories[Int(field)].picked is some(id) { both[id - 1] } else { best }
      expect Peers.volunteer(kept).get(field) == source.get(field)
    }

    expect run_command("undo 2").exit_code == 0 and Peers.state().volunteers == both
  })
}

// ## Generated registrations

type Deed = merged(Choice, Choice) | undid_latest | edited_phone(Choice) | touched(Choice)
type Month = Int where 1 <= it <= 6
type PhoneVariant = Int where 1 <= it <= 3

// The model carries a date along with each phone number. With none, it goes by its record's.
data Dated { id: Int, phone: Text?, date: Moment? }
data PastMerge { number: Int, survivor: Dated, spare: Dated, winner: Text? }

fn pinned(value: Dated) -> Dated {
  Dated { ..value, date: value.date else Peers.volunteer(value.id).updated }
}

fn date_of(value: Dated) -> Moment { value.date else panic("it was pinned") }

test "after any merges, undos and edits, the phone number that was given last wins" (
  registrations: [(Month, PhoneVariant?); 4],
  deeds: [Deed; 12],
) {
  volunteers = List.filled_by(4, at => {
    (month, variant) = registrations[at]
    updated_in(month, at + 1, variant.map(number => typed(:phone, number)))
  })

  var active = volunteers.map(given => Dated { id: Int(given.id), phone: given.phone, date: none })
  var past = List<PastMerge>(), merges = 0
  with_stamping_center(volunteers, () => {
    for step, deed in deeds {
      match deed {
        :merged(first, second) => {
          if active.size < 2 { continue }
          var survivor = pinned(active.remove(first % active.size))
          var spare = pinned(active.remove(second % active.size))
          if survivor.phone == spare.phone {
            survivor.date = max(date_of(survivor), date_of(spare))
            spare.date = survivor.date
          }

          spare_wins = spare.phone is not none
            and (survivor.phone is none or date_of(spare) > date_of(survivor))
          winner = if spare_wins { spare } else { survivor }
          active.push(Dated { ..winner, id: survivor.id })
          merges += 1
          past.push(PastMerge { number: merges, survivor, spare, winner: winner.phone })
          command = "merge {survivor.id} {spare.id} --yes --keep {survivor.id}"
          expect run_command(command).exit_code == 0
        }
        :undid_latest => {
          latest = past.pop() else continue
          for edit now in active {
            if now.id == latest.survivor.id and now.phone == latest.winner { now = latest.survivor }
          }

          active.push(latest.spare)
          expect run_command("undo {latest.number}", input: "{latest.survivor.id}\n").exit_code == 0
        }
        :edited_phone(pick) => {
          at = pick % active.size
          phone = "555-020-{step.zero_pad(4)}"
          active[at] = Dated { id: active[at].id, phone, date: none }
          Peers.set_phone(active[at].id, phone)
        }
        :touched(pick) => Peers.put_volunteer(Peers.volunteer(active[pick % active.size].id))
      }

      for value in active { expect Peers.volunteer(value.id).phone == value.phone }
    }
  })
}
