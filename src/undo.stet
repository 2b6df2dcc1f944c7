// The `undo` command.
import ./accounts { Account, Edit }
import ./archive { Archive }
import ./batches { Rejected }
import ./center { Center }
import ./dialog { refuse, say }
import ./pairs { Pair }
import ./records { VolunteerId }
import ./undoing { Question }
import ./wording

pub fn run(server: Center, store: Archive, number: Int) {
  // It only works on the saved account of the merge that staff named.
  claim before Archive.save(_, saved) {
    saved.number == number
      and any Archive.accounts(_) returned all {
        any named in all { saved.has_plan_of(named) }
      }
  }

  _lock = store.lock()
  all = store.accounts()
  var account = copy all.first_where(found => found.number == number)
    else fail refuse("there's no merge {number}")
  if account.stage is :undone { return say("Merge {number} is already undone.") }
  if all.last_where(later => is_built_on(later, account)) is some(later) {
    fail refuse(
      "merge {later.number} came later and shares a volunteer with it, so undo that first"
    )
  }

  pair = finish(server, store, edit account) catch e {
    if account.stage is :undoing {
      dialog.warn("The undo isn't finished. To finish it, run `{account.command_to_finish()}`.")
    }

    fail e
  }

  report_unrestored(account, pair)
  say(
    "Merge {number} is undone: {wording.volunteer(pair.survivor)} and {wording.volunteer(pair.spare)} are separate again."
  )
}

fn is_built_on(later: Account, account: Account) -> Bool {
  later.number > account.number
    and later.stage is not :undone
    and (later.involves(account.survivor.id) or later.involves(account.spare.id))
}

// Returns the pair as it ended up.
fn finish(server: Center, store: Archive, edit account: Account) -> Pair {
  batches.cancel_in_flight(server, account)
  var sent = 0
  loop {
    pair = server.pair(account.survivor.id, account.spare.id)
    match undoing.next_step(account, pair) {
      :ask(questions) => for question in questions { ask(edit account, pair, question) }
      :send(batch) => {
        if sent == batches.max_batches { fail batches.never_settles() }
        account.stage = :undoing
        batches.send(server, store, edit account, batch) catch Rejected(rejected) {
          offer_to_leave(edit account, rejected)
          continue
        }

        sent += 1
      }
      :done => {
        store.save(Account { ..account, stage: :undone, in_flight: [] })
        return pair
      }
    }
  }
}

fn ask(edit account: Account, pair: Pair, question: Question) {
  match question {
    :item(item) => {
      say("Added since the merge: {wording.item(item)}")
      owner = ask_whose(account)
      account.owners[item.key()] = owner
    }
    :field(field) => {
      value = pair.survivor.get(field)
      say("Edited since the merge: {field.label} is now {wording.value(value)}")
      owner = ask_whose(account)
      account.edits.push(Edit { field, value, owner, spare_had: pair.spare.get(field) })
    }
  }
}

fn ask_whose(account: Account) -> VolunteerId {
  ids = [account.survivor.id, account.spare.id]
  question =
    "Does it belong to {wording.volunteer(account.survivor)} or {wording.volunteer(account.spare)}?"
  ids[dialog.ask(question, ids.map(id => "{id}"))]
}

// A server may never take an item back, as when a canceled seat has gone to someone else, and that
// shouldn't hold up the rest. But nothing can be separated without the volunteers' own records.
fn offer_to_leave(edit account: Account, rejected: Rejected) {
  :item(change) = rejected.write else fail rejected
  say("Can't restore an item: {rejected.reason()}.")
  if not dialog.confirm("Leave it as it is, and go on?") { fail rejected }
  account.left.add(change.before.key())
}

// Lists the items that the merge changed, and that didn't end up as they were.
fn report_unrestored(account: Account, pair: Pair) {
  current = Map.of(pair.items, item => (item.key(), item))
  for key, was in account.items {
    if not account.moved.has(key) and not account.voided.has(key) { continue }
    owner = account.owners.get(key) else was.volunteer
    match current.get(key) {
      none => say("Neither of them has this any more: {wording.item(was)}")
      some(now) => if now.volunteer != owner or now.is_void != was.is_void {
        say("Not as it was, and now with {now.volunteer}: {wording.item(now)}")
      }
    }
  }
}
