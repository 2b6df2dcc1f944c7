// The `undo` command.
import io
import ./accounts { Account, Edit }
import ./archive { Archive }
import ./batches { Rejected }
import ./center { Center }
import ./dialog { refuse, say }
import ./merge_order
import ./owners
import ./pairs { Pair }
import ./rebookings
import ./records { Field, Item, VolunteerId }
import ./trades
import ./undoing { Question }
import ./wording

pub fn run(server: Center, store: Archive, number: Int) {
  // It only works on the saved account of the merge that staff named.
  claim before Archive.save(_, saved) {
    saved.number == number
      and any Archive.accounts(_) returned all {
        any named in all { saved.has_plan_of(named) }
      }
  }

  // A forgotten merge is never undone.
  claim before batches.cancel_in_flight(_, _, account) { not account.is_forgotten }

  // Nothing is planned until an earlier run's writes have been canceled.
  claim before finish(_, _, account, _) {
    last batches.cancel_in_flight(_, _, used) returned settled
      and identical(account, settled)
      and any Archive.accounts(_) returned all {
        any named in all { identical(used, named) }
      }
  }

  _lock = store.lock()
  all = store.accounts()
  var account = copy all.first_where(found => found.number == number)
    else fail refuse("there's no merge {number}")
  if account.is_forgotten {
    fail refuse("merge {number} was forgotten, so it can't be undone")
  }

  if account.stage is :undone { return say("Merge {number} is already undone.") }
  merge_order.check_not_built_on(account, all)

  pair = {
    account = batches.cancel_in_flight(server, store, account)
    finish(server, store, edit account, all)
  } catch e {
    if account.stage is :undoing and store.has_saved(number, :undoing) {
      dialog.warn("The undo isn't finished. To finish it, run `{account.command_to_finish()}`.")
    }

    fail e
  }

  report_unrestored(account, pair)
  say(
    "Merge {number} is undone: {wording.volunteer(pair.survivor)} and {wording.volunteer(pair.spare)} are separate again."
  )
}

// Returns the pair as it ended up.
fn finish(server: Center, store: Archive, edit account: Account, all: [Account]) -> Pair {
  // An owner is only ever recorded from an answer.
  claim before undoing.next_step(used, _) { has_only_answers(old account, used) }
  claim before Archive.save(_, saved) { has_only_answers(old account, saved) }

  // An item is only left as it is if the server refused it, and staff agreed.
  claim before undoing.next_step(used, _) { has_only_agreed_to_leave(old account, used) }

  // What's sent is the plan, which is made from the latest read and what the merge wrote down.
  claim before batches.send(_, _, _, batch) {
    last undoing.next_step returned :send(planned) and planned == batch
  }

  claim before undoing.next_step(used, pair) {
    used.has_record_of(old account) and last Center.pair returned fresh and fresh == pair
  }

  claim before Archive.save(_, saved) { saved.has_record_of(old account) }

  // It only ends once a fresh read leaves nothing to ask or to write.
  claim if succeeds {
    last Center.pair returned pair and undoing.next_step(account, pair) is :done
  }

  trades.find_stand_ins(edit account, all)
  var sent = 0
  loop {
    invariant has_only_answers(old account, account)
    invariant has_only_agreed_to_leave(old account, account)

    pair = server.pair(account.survivor.id, account.spare.id)
    rebookings.note(edit account, pair)
    match undoing.next_step(account, pair) {
      :ask(questions) => for question in questions { ask(edit account, pair, question) }
      :send(batch) => {
        if sent == batches.max_batches { fail batches.never_settles() }
        account.stage = :undoing
        account.superseded.add_all(rebookings.find_superseded(account, pair))
        batches.send(server, store, edit account, batch) catch Rejected(rejected) {
          offer_to_leave(edit account, rejected)
          continue
        }

        sent += 1
      }
      :done => {
        store.save(Account {
          ..account,
          stage: :undone,
          in_flight: [],
          undone_after: all[all.size - 1].number,
        })

        return pair
      }
    }
  }
}

// Whether every owner that `now` has, and `was` didn't, is staff's answer about that item or value.
spec fn has_only_answers(was: Account, now: Account) -> Bool {
  (every key, owner in now.owners {
    was.owners.get(key) == owner
      or any ask_about_item(_, item) returned answer { item.key() == key and answer == owner }
  })
    and (every key, doer in now.doers {
      was.doers.get(key) == doer
        or any ask_about_change(_, item) returned answer { item.key() == key and answer == doer }
    })
    and every recorded in now.edits {
      was.edits.has(recorded) or any ask_about_field(_, field, value) returned answer {
        recorded.field == field and recorded.value == value and recorded.owner == answer
      }
    }
}

spec fn has_only_agreed_to_leave(was: Account, now: Account) -> Bool {
  every key in now.left {
    was.left.has(key) or any offer_to_leave(_, rejected) returned _ {
      rejected.write is :item(change) and change.before.key() == key
    }
  }
}

fn ask(edit account: Account, pair: Pair, question: Question) {
  // An answer about a field notes what the spare has now, so that a later edit of that is kept.
  claim if succeeds and question is :field(field) {
    account.edits.last() is some(answer) and answer.spare_had == pair.spare.get(field)
  }

  match question {
    :item(item) => {
      owner = ask_about_item(account, item)
      account.owners[item.key()] = owner
    }
    :changed_signup(item) => {
      doer = ask_about_change(account, item)
      account.doers[item.key()] = doer
    }
    :field(field) => {
      value = pair.survivor.get(field)
      owner = ask_about_field(account, field, value)
      account.edits.push(Edit { field, value, owner, spare_had: pair.spare.get(field) })
    }
  }
}

fn ask_about_item(account: Account, item: Item) -> VolunteerId {
  claim if succeeds { was_typed(result) }

  say("Added since the merge: {wording.item(item)}")
  ask_whose(account)
}

fn ask_about_change(account: Account, item: Item) -> VolunteerId {
  claim if succeeds { was_typed(result) }

  say("Changed since the merge: {wording.item(item)}")
  ask_whose(account)
}

fn ask_about_field(account: Account, field: Field, value: Text?) -> VolunteerId {
  claim if succeeds { was_typed(result) }

  say("Edited since the merge: {field.label} is now {wording.value(value)}")
  ask_whose(account)
}

spec fn was_typed(id: VolunteerId) -> Bool {
  last io.read_stdin_line returned some(line) and dialog.as_answer(line) == "{id}"
}

fn ask_whose(account: Account) -> VolunteerId {
  ids = [account.survivor.id, account.spare.id]
  question =
    "Does it belong to {wording.volunteer(account.survivor)} or {wording.volunteer(account.spare)}?"
  ids[dialog.ask(question, ids.map(id => "{id}"))]
}

// A server may never take an item back, as when a canceled seat has gone to someone else, and that
// shouldn't hold up the rest. But nothing can be separated without the volunteers' own records.
fn offer_to_leave(edit account: Account, rejected: Rejected) {
  claim identical(account, Account { ..old account, left: account.left })
  claim if succeeds { dialog.confirm returned true }
  claim every key in account.left {
    (old account).left.has(key)
      or (rejected.write is :item(change)
        and change.before.key() == key
        and dialog.confirm returned true)
  }

  :item(change) = rejected.write else fail rejected
  say("Can't restore an item: {rejected.reason()}.")
  if not dialog.confirm("Leave it as it is, and go on?") { fail rejected }
  account.left.add(change.before.key())
}

// Lists the items that the merge or its undo changed, and that didn't end up as they were.
fn report_unrestored(account: Account, pair: Pair) {
  current = Map.of(pair.items, item => (item.key(), item))
  changed = account.moved.union(account.voided)
  for key, was in account.items {
    if not changed.has(key) { continue }
    owner = owners.given_to(account, key) else was.volunteer
    match current.get(key) {
      none => say("Neither of them has this any more: {wording.item(was)}")
      some(now) => if now.volunteer != owner
          or now.is_void != was.is_void
          or is_superseded(account, now) {
        report_item(now)
      }
    }
  }

  for item in pair.items {
    if is_superseded(account, item) and not changed.has(item.key()) { report_item(item) }
  }
}

fn is_superseded(account: Account, item: Item) -> Bool {
  item.is_void and account.superseded.has(item.key())
}

fn report_item(item: Item) {
  say("Not as it was, and now with {item.volunteer}: {wording.item(item)}")
}
