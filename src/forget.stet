// The `forget` command, which erases the personal details from the accounts of old merges.
import ./accounts { Account }
import ./archive { Archive }
import ./dialog { refuse, say }
import ./history
import ./merge_order

pub fn run(store: Archive, cutoff: Moment, is_approved: Bool) {
  // It only saves the forgotten form of a merge that is due, and that staff have seen and approved.
  claim before Archive.save(_, saved) {
    (is_approved or dialog.confirm returned true)
      and last due_accounts returned due
      and any account in due {
        identical(saved, account.forgotten()) and say(history.line(account)) called
      }
  }

  claim before due_accounts(all, used) {
    used == cutoff and last Archive.accounts returned saved and identical(all, saved)
  }

  claim before Archive.accounts(_) { Archive.lock returned _ }

  // It only succeeds once every merge that's due has been forgotten.
  claim if succeeds {
    last due_accounts returned due and every account in due {
      any Archive.save(_, saved) returned _ { identical(saved, account.forgotten()) }
    }
  }

  _lock = store.lock()
  due = due_accounts(store.accounts(), cutoff)
  for at, account in due {
    invariant every done in 0..at { say(history.line(due[done])) called }

    say(history.line(account))
  }

  if not due.is_empty() and not is_approved and not dialog.confirm("Forget them?") {
    fail refuse("nothing was forgotten")
  }

  // Even if nothing is due, an earlier run may have been cut off at its last save.
  store.tidy()
  if due.is_empty() { return say("Nothing to forget.") }

  // The oldest go first, so that a cut-off leaves no whole merge waiting for a forgotten one.
  for at, account in due {
    invariant every done in 0..at {
      any Archive.save(_, saved) returned _ { identical(saved, due[done].forgotten()) }
    }

    store.save(account.forgotten())
  }

  say("Forgot {due.size} {if due.size == 1 { "merge" } else { "merges" }}.")
}

// Returns the accounts to forget, oldest first, and warns of each old one that has to be kept.
fn due_accounts(all: [Account], cutoff: Moment) -> List<Account> {
  proved require merge_order.are_in_order(all)
  claim every account in result {
    all.has(account) and account.started < cutoff and account.stage is :merged | :undone
  }

  // No merge that can still be undone is left waiting for the undo of one that's forgotten now.
  claim every account in result {
    every other in all {
      other.is_forgotten or result.has(other) or not waits_for(other, account)
    }
  }

  // Every other old merge that has ended is due.
  claim every account in all {
    if account.started < cutoff
        and account.stage is :merged | :undone
        and not account.is_forgotten {
      result.has(account) or any other in all {
        not other.is_forgotten and not result.has(other) and waits_for(other, account)
      }
    }
  }

  var due = List<Account>(), kept = List<read Account>()
  for at, account in all {
    invariant every other in kept {
      all[..at].has(other) and not other.is_forgotten and not due.has(other)
    }

    invariant every other in kept {
      other.started >= cutoff
        or other.is_unfinished()
        or any earlier in kept { waits_for(earlier, other) }
    }

    invariant every other in all[..at] { other.is_forgotten or due.has(other) or kept.has(other) }
    invariant every other in due {
      all[..at].has(other)
        and other.started < cutoff
        and not other.is_unfinished()
        and every earlier in kept { not waits_for(earlier, other) }
    }

    if account.is_forgotten { continue }
    if account.started >= cutoff {
      kept.push(account)
    } else if account.is_unfinished() {
      warn_of_kept(account, "it isn't finished. First run `{account.command_to_finish()}`")
      kept.push(account)
    } else if kept.first_where(earlier => holds_up_undo(account, earlier)) is some(earlier) {
      warn_of_kept(account, "merge {earlier.number} couldn't be undone without undoing it first")
      kept.push(account)
    } else {
      due.push(account)
    }
  }

  due
}

spec fn waits_for(earlier: Account, later: Account) -> Bool {
  earlier.number < later.number
    and earlier.stage is not :undone
    and later.stage is not :undone
    and (earlier.involves(later.survivor.id) or earlier.involves(later.spare.id))
}

// A later merge can have the older date, if the clock was wrong for one of them.
fn holds_up_undo(later: Account, earlier: Account) -> Bool {
  earlier.stage is not :undone and merge_order.is_built_on(later, earlier)
}

fn warn_of_kept(account: Account, reason: Str) {
  dialog.warn("Merge {account.number} is kept, as {reason}.")
}
