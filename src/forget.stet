// The `forget` command, which erases the personal details from the accounts of old merges.
import ./archive { Archive }
import ./dialog { refuse, say }
import ./history

pub fn run(store: Archive, cutoff: Moment, is_approved: Bool) {
  _lock = store.lock()
  due = store.accounts().filter(account => not account.is_forgotten and account.started < cutoff)
  if due.is_empty() { return say("Nothing to forget.") }

  for account in due { say(history.line(account)) }
  if not is_approved and not dialog.confirm("Forget them?") { fail refuse("nothing was forgotten") }

  for account in due { store.save(account.forgotten()) }
  say("Forgot {due.size} {if due.size == 1 { "merge" } else { "merges" }}.")
}
