// Carries out a merge once it's approved, and tells staff how it ended.
import error
import io
import ./accounts { Account }
import ./archive { Archive }
import ./batches
import ./bookkeeping
import ./center { Center, OddRecord }
import ./dialog { Refusal, say }
import ./merging
import ./pairs { Pair }
import ./wording

// Passes the saved accounts to `get_approved`, and carries out the merge whose account that
// returns. It holds the lock throughout. Returns false if there was no merge to carry out.
pub fn attempt(
  server: Center,
  store: Archive,
  get_approved: fn([Account]) -> Account? fails Refusal | OddRecord | error.Error | io.Error,
) -> Bool {
  // Staff are never told that nothing was merged once a change has been sent.
  claim before warn_of_no_merge { not Center.apply called }

  var has_begun = false
  {
    _lock = store.lock()
    earlier = store.accounts()
    var account = get_approved(earlier) else return false
    carry_out(server, store, edit account) catch e {
      has_begun = warn_if_begun(store, earlier, account)
      fail e
    }

    true
  } catch e {
    if not has_begun and e is not Refusal(_) { warn_of_no_merge() }
    fail e
  }
}

fn warn_of_no_merge() { dialog.warn("Nothing was merged.") }

// Tells staff what to do about a merge that failed. Returns false, and says nothing, if it never
// began.
fn warn_if_begun(store: Archive, earlier: [Account], account: Account) -> Bool {
  was_begun = earlier.any(saved => saved.number == account.number and saved.is_unfinished())
  if store.has_saved(account.number, :merging) {
    dialog.warn(
      "Merge {account.number} isn't finished. To finish it, run `{account.command_to_finish()}`."
    )
  } else if was_begun or not account.in_flight.is_empty() {
    dialog.warn("To see how far the merge got, run `volunteer-merge history`.")
  } else {
    return false
  }

  true
}

fn carry_out(server: Center, store: Archive, edit account: Account) {
  // A merge is only announced once it has been saved under that number.
  claim if succeeds {
    last Archive.save(_, saved) returned _
      and saved.number == (old account).number
      and saved.stage is :merged
  }

  account = batches.cancel_in_flight(server, store, account)
  finish(server, store, edit account)
  say("Merged {account.spare.id} into {account.survivor.id}. This is merge {account.number}.")
}

fn finish(server: Center, store: Archive, edit account: Account) {
  claim before Archive.save(_, saved) { saved.has_plan_of(old account) }

  // However many batches it takes, and wherever one is cut off, the account can reverse the merge.
  claim before Archive.save(_, saved) {
    last merging.next_batch(earlier, pair) returned batch
      and bookkeeping.keeps_track(earlier, saved, pair, batch)
  }

  // A merge records no answers.
  claim before Archive.save(_, saved) {
    identical(saved.owners, (old account).owners)
      and identical(saved.doers, (old account).doers)
      and saved.edits == (old account).edits
  }

  // The only fields that are written are the survivor's, and only as approved.
  claim before Center.apply(_, write) {
    if write is :volunteer(change) {
      every field in change.fields {
        change.before.id == (old account).survivor.id
          and (old account).fields.has(field)
          and (old account).reopenings == 0
      }
    }
  }

  pair = send_batches(server, store, edit account)
  for item in merging.uncovered_doubles(account, pair) {
    say("Check this, as the item that was kept in its place no longer counts: {wording.item(item)}")
  }

  store.save(Account { ..account, stage: :merged, in_flight: [] })
}

// Returns the pair as it ended up.
fn send_batches(server: Center, store: Archive, edit account: Account) -> Pair {
  // The account that's saved before a batch has all that's needed to reverse it.
  claim before batches.send(_, _, noted, batch) {
    every write in batch { bookkeeping.can_reverse(noted, write) }
  }

  // What's sent is the plan, which is made from the account as it was last saved.
  claim before batches.send(_, _, _, batch) {
    last merging.next_batch returned planned and planned == batch
  }

  claim before merging.next_batch(used, _) {
    (not Archive.save called and identical(used, old account))
      or (last Archive.save(_, saved) returned _ and identical(used, saved))
  }

  // A merge only ends once a fresh read shows one history, on the one record that's active.
  claim if succeeds {
    last Center.pair returned pair
      and not pair.survivor.is_retired
      and pair.spare.is_retired
      and merging.is_one_history(pair)
  }

  for _ in 0..batches.max_batches {
    invariant not Center.apply called or not account.in_flight.is_empty()
    invariant (not Archive.save called and identical(account, old account))
      or (last Archive.save(_, saved) returned _ and identical(account, saved))

    pair = server.pair(account.survivor.id, account.spare.id)
    if pair.survivor.is_retired {
      fail error.other("volunteer {pair.survivor.id} has been retired")
    }

    batch = merging.next_batch(account, pair)
    bookkeeping.note(edit account, pair, batch)
    if batch.is_empty() { return pair }
    batches.send(server, store, edit account, batch)
  }

  fail batches.never_settles()
}
