// The `mark`, `unmark` and `marks` commands.
import ./accounts { Account }
import ./archive { Archive }
import ./center { Center }
import ./chains
import ./dialog { refuse, say }
import ./marks { Mark, mark_on }
import ./merge_order
import ./records { VolunteerId }

pub fn add(server: Center, store: Archive, first: VolunteerId, second: VolunteerId) {
  // The new mark is saved, and no other is lost or made.
  claim if succeeds { Archive.save_marks returned _ }
  claim before Archive.save_marks(_, saved) {
    last Archive.marks returned had and every other: Mark {
      saved.has(other) == (had.has(other) or other.is_on(first, second))
    }
  }

  // It doesn't hold apart the two of a merge that's still to be finished.
  claim before Archive.save_marks(_, _) {
    last Archive.accounts returned merges
      and mark_on(first, second) is some(new)
      and every account in merges {
        if account.is_unfinished() {
          not new.holds_apart(merges, account.survivor.id, account.spare.id)
        }
      }
  }

  mark = mark_on(first, second) else fail refuse("a volunteer can't be marked as two people")
  _lock = store.lock()
  check_settled(store.accounts(), mark)
  for id in [first, second] {
    if server.volunteer(id).is_retired { fail refuse("volunteer {id} is retired") }
  }

  // It's saved even if it's there, since the run that made it may have stopped before its sync.
  var all = store.marks()
  all.push_unique(mark)
  store.save_marks(all)
  say("Marked {mark} as two people.")
}

// Finishing a merge doesn't look at the marks again, so none may be made that it could break. A
// spare that was brought back by hand is still part of its survivor, whose merges therefore count
// too.
fn check_settled(merges: [Account], mark: Mark) {
  claim if succeeds {
    every account in merges {
      if account.is_unfinished() {
        not mark.holds_apart(merges, account.survivor.id, account.spare.id)
      }
    }
  }

  for account in merges {
    if not account.is_unfinished() { continue }
    ids = chains.merged_into(merges, account.survivor.id)
    if ids.has(mark.lower) or ids.has(mark.higher) { fail merge_order.held_up_by(account) }
  }
}

pub fn remove(store: Archive, first: VolunteerId, second: VolunteerId) {
  // Just that mark is removed.
  claim if succeeds { Archive.save_marks returned _ }
  claim before Archive.save_marks(_, saved) {
    last Archive.marks returned had and every other: Mark {
      saved.has(other) == (had.has(other) and not other.is_on(first, second))
    }
  }

  _lock = store.lock()
  all = store.marks()
  (lower, higher) = records.lower_first(first, second)
  mark = all.first_where(found => found == mark_on(first, second))
    else fail refuse("there's no mark on {lower} and {higher}")

  store.save_marks(all.filter(other => other != mark))
  say("Removed the mark on {mark}.")
}

pub fn list(store: Archive) {
  all = store.marks()
  if all.is_empty() { return say("No marks.") }
  for mark in all { say("{mark}") }
}
