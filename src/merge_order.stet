// Merges that share a volunteer take turns: each ends before the next begins, and they're undone
// newest first.
import ./accounts { Account }
import ./dialog
import ./records { VolunteerId }

pub spec fn are_in_order(all: [Account]) -> Bool {
  every at, later in all {
    every before in 0..at { all[before].number <= later.number }
  }
}

// Nothing else may be decided about these volunteers while a merge or an undo has them half moved.
pub fn check_not_held_up(all: [Account], ids: [VolunteerId]) {
  claim if succeeds {
    every other in all {
      if other.is_unfinished() {
        not ids.has(other.survivor.id) and not ids.has(other.spare.id)
      }
    }
  }

  for other in all {
    if other.is_unfinished() and ids.any(id => other.involves(id)) { fail held_up_by(other) }
  }
}

pub fn held_up_by(account: Account) -> dialog.Refusal {
  dialog.refuse(
    "merge {account.number} isn't finished, so first run `{account.command_to_finish()}`"
  )
}

// An account only describes its two records for as long as no later merge has changed them.
pub fn check_not_built_on(account: Account, all: [Account]) {
  if all.last_where(later => is_built_on(later, account)) is some(later) {
    fail dialog.refuse(
      "merge {later.number} came later and shares a volunteer with it, so undo that first"
    )
  }
}

pub fn is_built_on(later: Account, account: Account) -> Bool {
  later.number > account.number
    and later.stage is not :undone
    and (later.involves(account.survivor.id) or later.involves(account.spare.id))
}
