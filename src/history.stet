// The `history` command.
import ./accounts { Account }
import ./archive { Archive }
import ./dialog { say }
import ./wording

pub fn run(store: Archive) {
  remembered = store.accounts().filter(account => not account.is_forgotten)
  if remembered.is_empty() { return say("No merges yet.") }
  for account in remembered { say(line(account)) }
}

pub fn line(account: Account) -> Text {
  who = "{wording.volunteer(account.spare)} into {wording.volunteer(account.survivor)}"
  "Merge {account.number}, {wording.moment(account.started)}: {who}, {status(account)}"
}

fn status(account: Account) -> Text {
  match account.stage {
    :merged => "{account.moved.size} moved, {account.voided.size} voided"
    :undone => "undone"
    :merging | :undoing => "unfinished, so run `{account.command_to_finish()}`"
  }
}
