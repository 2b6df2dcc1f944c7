// The folder that holds the accounts of all merges, with one file for each, such as 12.json.
import error
import io
import json
import settings
import ./accounts { Account }

// `server` is the address that the accounts belong to, since ids mean nothing on another server.
pub type Archive { folder: Path, pub readonly server: Text }

pub fn from_env() -> Archive {
  folder = settings.path("MERGE_ACCOUNTS")
    else settings.path("HOME/.local/share/volunteer-merge")
    else fail settings.invalid("MERGE_ACCOUNTS", "it isn't set")
  url = Env.get("CENTER_URL") else fail settings.invalid("CENTER_URL", "it isn't set")
  Archive { folder, server: url.trim_suffix("/") }
}

// Hold this from before reading the accounts until the last write to the server.
pub fn Archive.lock(self) -> io.Lock {
  io.make_private_folders(@folder)
  io.lock("{@folder}/", wait: 1m) catch io.Error { reason: :busy, .. } {
    fail error.other("another merge or undo is still running")
  }
}

// Returns the accounts, oldest first.
pub fn Archive.accounts(self) -> List<Account> {
  names = io.list_names(@folder) catch io.Error { reason: :missing, .. } { return [] }
  numbers = names.filter_map(name => (try name.strip_suffix(".json")).to_int())
  numbers.sorted().map(number => @load(number))
}

fn Archive.load(self, number: Int) -> Account {
  saved = io.read("{@folder}/{number}.json")
  account = json.decode_saved<Account>(saved) catch e {
    fail error.other("the account of merge {number} can't be read: {e}")
  }

  if account.number != number {
    fail error.other("{number}.json is the account of merge {account.number}")
  }

  if account.server != @server {
    fail error.other(
      "these accounts are for {account.server}, so set MERGE_ACCOUNTS to another folder"
    )
  }

  account
}

// Once this returns, the account survives a power cut. It's private because it has personal
// details.
pub fn Archive.save(self, account: Account) {
  claim if succeeds { io.save_private returned _ }

  io.save_private("{@folder}/{account.number}.json", json.pretty(json.encode(account)) + "\n")
}
