// The `forget` command, which erases the personal details from the accounts of old merges.
import ./accounts { Account }
import ./archive { Archive }
import ./dialog { refuse, say }
import ./history

pub fn run(store: Archive, cutoff: Moment, is_approved: Bool) {
  _lock = store.lock()
  due = due_accounts(store.accounts(), cutoff)
  for account in due { say(history.line(account)) }
  if not due.is_empty() and not is_approved and not dialog.confirm("Forget them?") {
    fail refuse("nothing was forgotten")
  }

  // This is needed even if nothing is due, as an earlier run may have been cut off at its last
  // save.
  store.tidy()
  if due.is_empty() { return say("Nothing to forget.") }

  // The oldest go first, so that if this is cut off, no whole merge has to wait for a forgotten
  // one.
  for account in due { store.save(account.forgotten()) }
  say("Forgot {due.size} {if due.size == 1 { "merge" } else { "merges" }}.")
}

// Returns the accounts to forget, oldest first, and warns of each old one that has to be kept.
fn due_accounts(all: [Account], cutoff: Moment) -> List<Account> {
  var due = List<Account>(), kept = List<read Account>()
  for account in all {
    if account.is_forgotten { continue }
    if account.started >= cutoff {
      kept.push(account)
    } else if account.is_unfinished() {
      warn_of_kept(account, "it isn't finished. First run `{account.command_to_finish()}`")
      kept.push(account)
    } else if kept.first_where(earlier => holds_up_undo(account, earlier)) is some(earlier) {
      warn_of_kept(account, "merge {earlier.number} couldn't be undone without undoing it first")
      kept.push(account)
    } else {
      due.push(account)
    }
  }

  due
}

// A later merge can have the older date, if the clock was wrong for one of them.
fn holds_up_undo(later: Account, earlier: Account) -> Bool {
  earlier.stage is not :undone and accounts.is_built_on(later, earlier)
}

fn warn_of_kept(account: Account, reason: Str) {
  dialog.warn("Merge {account.number} is kept, as {reason}.")
}
