// The folder that holds the accounts of all merges, with one file for each, such as 12.json. It
// also has the marks, in marks.json.
import error
import file_changes
import io
import json { Json }
import settings
import ./accounts { Account }
import ./marks { Mark }
import ./merge_order

// `server` is the address that the accounts belong to, since ids mean nothing on another server.
pub type Archive { folder: Path, pub readonly server: Text }

pub fn from_env() -> Archive {
  folder = settings.path("MERGE_ACCOUNTS")
    else settings.path("HOME/.local/share/volunteer-merge")
    else fail settings.invalid("MERGE_ACCOUNTS", "it isn't set")
  url = Env.get("CENTER_URL") else fail settings.invalid("CENTER_URL", "it isn't set")
  Archive { folder, server: url.trim_suffix("/") }
}

// Hold this from before reading the accounts or the marks until the last write, here or to the
// server.
pub fn Archive.lock(self) -> io.Lock {
  io.make_private_folders(@folder)
  io.lock("{@folder}/", wait: 1m) catch io.Error { reason: :busy, .. } {
    fail error.other("another merge or undo is still running")
  }
}

// Returns the accounts, oldest first.
pub fn Archive.accounts(self) -> List<Account> {
  claim if succeeds { merge_order.are_in_order(result) }

  names = io.list_names(@folder) catch io.Error { reason: :missing, .. } { return [] }
  numbers = names.filter_map(name => (try name.strip_suffix(".json")).to_int())
  numbers.sorted().map(number => @load(number))
}

fn Archive.load(self, number: Int) -> Account {
  saved = io.read("{@folder}/{number}.json")
  account = json.decode_saved<Account>(saved) catch e {
    fail error.other("the account of merge {number} can't be read: {e}")
  }

  if account.number != number {
    fail error.other("{number}.json is the account of merge {account.number}")
  }

  @check_server(account.server)
  account
}

fn Archive.check_server(self, saved_for: Str) {
  if saved_for != @server {
    fail error.other("these accounts are for {saved_for}, so set MERGE_ACCOUNTS to another folder")
  }
}

// Once this returns, the account survives a power cut. It's private because it has personal
// details.
pub fn Archive.save(self, account: Account) {
  claim if succeeds { io.save_private returned _ }

  io.save_private("{@folder}/{account.number}.json", json.pretty(json.encode(account)) + "\n")
}

// Whether the account is known to be at that stage, and would still be after a power cut. A save
// that failed may or may not have taken effect.
pub fn Archive.has_saved(self, number: Int, stage: accounts.Stage) -> Bool {
  {
    io.sync(@folder)
    @load(number).stage == stage
  } catch _ {
    false
  }
}

// A run that's killed as it saves an account leaves a hidden copy of it behind, or a change that a
// power cut could still take back. This removes the copies, and makes the changes last.
pub fn Archive.tidy(self) {
  _ = file_changes.remove_temps(@folder)
  io.sync(@folder)
}

data SavedMarks { server: Text, marks: List<Mark> }

SavedMarks is Json { is_saved = true }

// Returns the marks, sorted.
pub fn Archive.marks(self) -> List<Mark> {
  bytes = io.read("{@folder}/marks.json") catch io.Error { reason: :missing, .. } { return [] }
  saved = json.decode_saved<SavedMarks>(bytes) catch e {
    fail error.other("the marks can't be read: {e}")
  }

  @check_server(saved.server)
  saved.marks.sorted_by(mark => (Int(mark.lower), Int(mark.higher)))
}

// Replaces the marks, as durably and privately as an account.
pub fn Archive.save_marks(self, all: [Mark]) {
  claim if succeeds { io.save_private returned _ }

  saved = SavedMarks { server: @server, marks: all }
  io.save_private("{@folder}/marks.json", json.pretty(json.encode(saved)) + "\n")
}
