// Sends writes to the server, always after saving the account that explains them.
import error
import ./accounts { Account }
import ./archive { Archive }
import ./bookkeeping
import ./center { Center }
import ./dialog
import ./wording
import ./writes { Revision, Write }

// A merge or an undo takes a few batches, and another whenever someone else's edit gets in between.
// This stops one that would never end, as on a server that ignores writes.
pub const max_batches = 20

pub fn never_settles() -> error.Error { error.other("the records keep changing on the server") }

pub data Rejected { write: Write, status: u16 }

pub fn Rejected.reason(self) -> Text {
  "the server refused to change {wording.subject(@write)}, with status {@status}"
}

// Makes the writes in order. It stops early if one is out of date, as the rest may be too.
pub fn send(server: Center, store: Archive, edit account: Account, batch: [Write]) {
  // No write is sent until the account is saved.
  claim before Center.apply(_, write) {
    batch.has(write)
      and last Archive.save(_, saved) returned _
      and identical(saved, Account { ..old account, in_flight: saved.in_flight })
      and saved.in_flight.has(write.revision())
  }

  // Nor until the one before it has landed, which `stop_writes` relies on.
  claim before Center.apply(_, write) {
    batch.get(Center.apply.calls.size) == write
      and every Center.apply(_, _) returned outcome { outcome is :done }
  }

  claim identical(account, Account { ..old account, in_flight: account.in_flight })
  claim account.in_flight
    == if Archive.save returned _ {
      batch.map(write => write.revision())
    } else {
      (old account).in_flight
    }

  claim if succeeds {
    last Archive.save(_, saved) returned _ and identical(saved, account)
  }

  // If the save fails, none of these is in flight.
  in_flight = batch.map(write => write.revision())
  store.save(Account { ..account, in_flight })
  account.in_flight = in_flight
  for at, write in batch {
    invariant Center.apply.calls.size == at

    match server.apply(write) {
      :done => {}
      :out_of_date => return
      :rejected(status) => fail Rejected { write, status }
    }
  }
}

// A write that got no reply may reach the server at any time, even after an undo has looked and
// found nothing to put back. So a run that picks up from another begins by ruling those out, and
// goes on from the account that this returns.
pub fn cancel_in_flight(server: Center, store: Archive, account: Account) -> Account {
  // All that the account loses is the voids of writes that were shown never to have landed.
  claim if succeeds {
    identical(result, Account { ..account, voided: result.voided, in_flight: [] })
      and (every key in result.voided { account.voided.has(key) })
      and every key in account.voided {
        result.voided.has(key)
          or (last stop_writes(_, stopped) returned first
            and identical(stopped, account)
            and account.in_flight[first..].any(revision => revision.subject == :item(key)))
      }
  }

  claim if succeeds and not account.in_flight.is_empty() {
    last stop_writes(_, stopped) returned _
      and identical(stopped, account)
      and last Archive.save(_, saved) returned _
      and identical(saved, result)
  }

  if account.in_flight.is_empty() { return account }
  first_unmade = stop_writes(server, account)
  var settled = Account { ..copy account, in_flight: [] }
  if account.stage is :merging {
    bookkeeping.retract_voids(edit settled, account.in_flight[first_unmade..])
  }

  store.save(settled)
  settled
}

// Returns the position from which the writes in flight are known never to have landed.
fn stop_writes(server: Center, account: Account) -> Size {
  claim if succeeds {
    result == account.in_flight.size
      or (result < account.in_flight.size
        and Center.outdate(_, account.in_flight[result]) returned :done)
      or (0 < result < account.in_flight.size
        and any Center.outdate(_, revision) returned outcome {
          revision == account.in_flight[result - 1] and outcome is :rejected(_)
        })
  }

  claim before Center.outdate(_, revision) { account.in_flight.has(revision) }

  // None of the writes can land any more, unless staff agreed to go on without knowing that.
  claim if succeeds {
    dialog.confirm returned true or every at, revision in account.in_flight {
      (last Center.pair returned pair
          and account.is_about(pair)
          and not writes.is_current(revision, pair))
        or Center.outdate(_, revision) returned :out_of_date
        or any stop in 0..=at { Center.outdate(_, account.in_flight[stop]) returned :done }
    }
  }

  // A server may only take so many writes from a run, so none is spent on one that can't land.
  pair = server.pair(account.survivor.id, account.spare.id)
  current = writes.current_revisions(pair)
  for at, revision in account.in_flight {
    if not current.has(revision) { continue }

    // If this one never landed, the rest were never sent.
    match server.outdate(revision) {
      :done => return at
      :out_of_date => {}
      :rejected(status) => {
        offer_to_go_on(revision, status)
        return at + 1
      }
    }
  }

  account.in_flight.size
}

// A server may never let an item change, as when it's locked, and that shouldn't hold up the rest.
fn offer_to_go_on(revision: Revision, status: u16) {
  dialog.say(
    "The server refused to cancel a change to {wording.revision(revision)}, with status {status}. That change may still arrive."
  )
  if not dialog.confirm("Go on anyway?") { fail dialog.refuse("nothing was changed") }
}
