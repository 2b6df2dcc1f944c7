// The `preview` and `merge` commands.
import error
import ./accounts { Account }
import ./ages { Ages }
import ./archive { Archive }
import ./batches
import ./bookkeeping
import ./center { Center }
import ./choices
import ./dialog { Refusal, refuse, say }
import ./lost_hours
import ./marks
import ./merge_order
import ./merging
import ./pairs { Pair }
import ./picks { Pick }
import ./plans { Background, Plan }
import ./records { Record, VolunteerId }
import ./requests { Request, is_as_named }
import ./stranded
import ./wording

pub fn preview(server: Center, store: Archive, request: Request) {
  request.check()
  earlier = store.accounts()
  merge_order.check_not_held_up(earlier, [request.first, request.second])
  plans.show(read_plan(server, store, earlier, request).lines())
}

pub data Approval { is_given: Bool, allows_clash: Bool, allows_lost_hours: Bool }

pub fn run(server: Center, store: Archive, request: Request, approval: Approval) {
  // Nothing is written unless this run got approval, or an earlier one did and saved an account.
  claim before Center.patch(_, _, _) {
    begin returned _
      or reopen returned _
      or any Archive.accounts(_) returned saved {
        saved.any(account => request.is_for(account) and account.stage is :merging)
      }
  }

  // That's the account which is carried out, and it's for the two volunteers that staff named.
  claim before batches.cancel_in_flight(_, _, account) {
    is_as_named(request, account.survivor.id, account.spare.id)
      and ((last begin returned approved and identical(account, approved))
        or (last reopen returned approved and identical(account, approved))
        or any Archive.accounts(_) returned saved {
          any begun in saved { identical(account, begun) and begun.stage is :merging }
        })
  }

  // Late items join the saved account of the merge that retired their owner.
  claim before reopen(_, _, all, done, spare, _) {
    last Archive.accounts returned saved
      and identical(all, saved)
      and (any ended in saved { identical(done, ended) and ended.stage is :merged })
      and not done.is_forgotten
      and spare.volunteer.is_retired
  }

  // Nothing is planned until an earlier run's writes have been canceled.
  claim before finish(_, _, account) {
    last batches.cancel_in_flight returned settled and identical(account, settled)
  }

  claim never uses batches.send except [finish]

  // It never reports success while the spare still has an item, as far as the latest read shows.
  claim if succeeds {
    (last Center.pair returned pair and merging.is_one_history(pair))
      or (last Center.record returned spare
        and (spare.volunteer.id == request.first or spare.volunteer.id == request.second)
        and spare.volunteer.is_retired
        and spare.items.is_empty())
  }

  request.check()
  (_lock, earlier, approved) = {
    lock = store.lock()
    saved = store.accounts()
    account = approved_account(server, store, saved, request, approval)
    (lock, saved, account)
  } catch e {
    if e is not Refusal(_) { warn_of_no_merge() }
    fail e
  }

  if approved is some(account) { carry_out(server, store, earlier, account) }
}

// Returns the account of the merge to carry out, or none if there's nothing left to merge.
fn approved_account(
  server: Center,
  store: Archive,
  earlier: [Account],
  request: Request,
  approval: Approval,
) -> Account? {
  latest = earlier.last_where(account => request.is_for(account))
  if latest is some(done) and done.stage is :merged and not done.is_forgotten {
    spare = server.record(done.spare.id)
    if spare.volunteer.is_retired { request.warn_of_unused_picks(done) }
    if spare.volunteer.is_retired and spare.items.is_empty() {
      say("{done.spare.id} is already merged into {done.survivor.id}, by merge {done.number}.")
      return none
    }

    if spare.volunteer.is_retired { return reopen(server, store, earlier, done, spare, approval) }
  }

  if latest is some(begun) and begun.stage is :merging {
    request.warn_of_unused_picks(begun)
    say("Finishing merge {begun.number}.")
    return begun
  }

  begin(server, store, earlier, request, approval)
}

fn carry_out(server: Center, store: Archive, earlier: [Account], approved: Account) {
  // Staff are never told that nothing was merged once a change has been sent.
  claim before warn_of_no_merge { not Center.apply called }

  // A merge is only announced once it has been saved under that number.
  claim if succeeds {
    last Archive.save(_, saved) returned _
      and saved.number == approved.number
      and saved.stage is :merged
  }

  var account = copy approved
  {
    account = batches.cancel_in_flight(server, store, account)
    finish(server, store, edit account)
  } catch e {
    was_begun = earlier.any(saved => saved.number == account.number and saved.is_unfinished())
    if store.has_saved(account.number, :merging) {
      dialog.warn(
        "Merge {account.number} isn't finished. To finish it, run `{account.command_to_finish()}`."
      )
    } else if was_begun or not account.in_flight.is_empty() {
      dialog.warn("To see how far the merge got, run `volunteer-merge history`.")
    } else {
      warn_of_no_merge()
    }

    fail e
  }

  say("Merged {account.spare.id} into {account.survivor.id}. This is merge {account.number}.")
}

pub fn warn_of_no_merge() { dialog.warn("Nothing was merged.") }

// Returns the account of a new merge, once staff have approved it.
fn begin(
  server: Center,
  store: Archive,
  earlier: [Account],
  request: Request,
  approval: Approval,
) -> Account {
  claim if succeeds { approval.is_given or dialog.confirm returned true }
  claim Center.apply never called
  claim if succeeds and request.is_valid() {
    is_as_named(request, result.survivor.id, result.spare.id)
  }

  // Two who were booked at different places at once are only merged if staff insist.
  claim if succeeds and not approval.allows_clash {
    last read_plan returned shown and not plans.has_clash(shown.pair, shown.background)
  }

  // Nobody ends up with fewer minutes for a shift, unless staff allow it.
  claim if succeeds and not approval.allows_lost_hours {
    last read_plan returned shown and lost_hours.keeps_all_minutes(shown.pair, [])
  }

  // One plan is shown before staff are asked, and the account has that plan.
  claim make_plan.calls.size <= 1 and plans.show.calls.size <= 1
  claim before dialog.confirm(_) { plans.show returned _ }
  claim if succeeds {
    last read_plan returned shown
      and last plans.show(lines) returned _
      and lines == shown.lines()
      and result.survivor == shown.pair.survivor
      and result.spare == shown.pair.spare
      and result.fields == shown.fields
  }

  claim before make_plan(_, picks, _, _) { picks == request.picks }

  merge_order.check_not_held_up(earlier, [request.first, request.second])
  plan = read_plan(server, store, earlier, request)
  plans.show(plan.lines())
  if not is_approved(plan.pair, plan.background, approval) { fail refuse("nothing was merged") }
  new_account(store, earlier, plan)
}

// Carries out a plan that staff have said yes to, unless `run` would decline it. Hold the lock from
// before reading `earlier` and all that the plan was made from.
pub fn run_approved(server: Center, store: Archive, earlier: [Account], plan: Plan) {
  // It's a new merge with that plan, and neither a clash nor lost hours can be allowed.
  claim before carry_out(_, _, _, account) {
    account.survivor == plan.pair.survivor
      and account.spare == plan.pair.spare
      and account.fields == plan.fields
      and not plans.has_clash(plan.pair, plan.background)
      and lost_hours.keeps_all_minutes(plan.pair, plan.background.taken_hours)
  }

  approval = Approval { is_given: true, allows_clash: false, allows_lost_hours: false }
  check_allowed(plan.pair, plan.background, approval)
  carry_out(server, store, earlier, new_account(store, earlier, plan))
}

fn new_account(store: Archive, earlier: [Account], plan: Plan) -> Account {
  // Its number is higher than any that's been given out, even to a merge that's forgotten.
  claim if merge_order.are_in_order(earlier) {
    every other in earlier { other.number < result.number }
  }

  Account((earlier.last()?.number else 0) + 1, store.server, Clock.now(), plan.pair, plan.fields)
}

fn read_plan(server: Center, store: Archive, earlier: [Account], request: Request) -> Plan {
  claim if succeeds {
    Plan { pair, background, .. } = result
    stranded.signups(_, earlier, pair.survivor.id) returned background.survivors_stranded
      and stranded.signups(_, earlier, pair.spare.id) returned background.spares_stranded
  }

  pair = choose_survivor(server, request)
  background = Background {
    marks: marks.between(store.marks(), earlier, pair.survivor.id, pair.spare.id),
    survivors_stranded: stranded.signups(server, earlier, pair.survivor.id),
    spares_stranded: stranded.signups(server, earlier, pair.spare.id),
  }

  make_plan(pair, request.picks, earlier, background)
}

pub fn make_plan(pair: Pair, picks: [Pick], earlier: [Account], background: Background) -> Plan {
  claim result.pair == pair and result.background == background
  claim result.fields == choices.chosen_fields(pair.survivor, pair.spare, Ages(earlier), picks)

  fields = choices.chosen_fields(pair.survivor, pair.spare, Ages(earlier), picks)
  Plan { pair, fields, picks, background }
}

// Returns the account of a merge that had ended, once staff have approved adding the spare's items.
fn reopen(
  server: Center,
  store: Archive,
  earlier: [Account],
  done: Account,
  spare: Record,
  approval: Approval,
) -> Account {
  proved require spare.volunteer.id == done.spare.id and records.has_only_its_own(spare)
  claim if succeeds { approval.is_given or dialog.confirm returned true }
  claim Center.apply never called
  claim if succeeds { result.has_plan_of(done) and result.reopenings > 0 }
  claim if succeeds {
    every other in earlier {
      if other.involves(done.survivor.id) or other.involves(done.spare.id) {
        other.number <= done.number or other.stage is :undone
      }
    }
  }

  // One plan is shown before staff are asked, and it's declined for the same reasons as a new one.
  claim plans.item_lines.calls.size <= 1 and plans.show.calls.size <= 1
  claim before dialog.confirm(_) { plans.show returned _ }
  claim if succeeds {
    last plans.item_lines(shown, background) returned lines
      and plans.show(lines) called
      and done.is_about(shown)
      and (approval.allows_clash or not plans.has_clash(shown, background))
      and (approval.allows_lost_hours
        or lost_hours.keeps_all_minutes(shown, lost_hours.taken_earlier(done, shown)))
  }

  claim before bookkeeping.reopen(_, pair) {
    last Archive.marks returned all
      and not marks.are_held_apart(all, earlier, pair.survivor.id, pair.spare.id)
  }

  merge_order.check_not_built_on(done, earlier)
  survivor = server.record(done.survivor.id)
  if survivor.volunteer.is_retired { fail refuse("volunteer {done.survivor.id} is retired") }

  pair = Pair(survivor, spare)
  background = Background {
    marks: marks.between(store.marks(), earlier, done.survivor.id, done.spare.id),
    taken_hours: lost_hours.taken_earlier(done, pair),
  }

  say(
    "Since merge {done.number}, {wording.volunteer(pair.spare)} has gained items. Give them to {wording.volunteer(pair.survivor)}."
  )
  plans.show(plans.item_lines(pair, background))
  if not is_approved(pair, background, approval) { fail refuse("nothing was merged") }

  var account = copy done
  bookkeeping.reopen(edit account, pair)
  account
}

fn is_approved(pair: Pair, background: Background, approval: Approval) -> Bool {
  check_allowed(pair, background, approval)
  approval.is_given or dialog.confirm("Merge them?")
}

fn check_allowed(pair: Pair, background: Background, approval: Approval) {
  if background.marks.first() is some(mark) {
    fail refuse(
      "{mark} are marked as two people, so if they're one, first run `volunteer-merge unmark {mark.lower} {mark.higher}`"
    )
  }

  var objections = List<Str>()
  if plans.clash(pair, background) is not none and not approval.allows_clash {
    objections.push("if you're sure that they're one person, add --allow-clash")
  }

  if not lost_hours.drops(pair, background.taken_hours).is_empty()
      and not approval.allows_lost_hours {
    objections.push("correct the hours on the server first, or add --allow-lost-hours")
  }

  if not objections.is_empty() { fail refuse(objections.join("; ")) }
}

fn finish(server: Center, store: Archive, edit account: Account) {
  claim before Archive.save(_, saved) { saved.has_plan_of(old account) }

  // However many batches it takes, and wherever one is cut off, the account can reverse the merge.
  claim before Archive.save(_, saved) {
    last merging.next_batch(earlier, pair) returned batch
      and bookkeeping.keeps_track(earlier, saved, pair, batch)
  }

  // A merge records no answers.
  claim before Archive.save(_, saved) {
    identical(saved.owners, (old account).owners)
      and identical(saved.doers, (old account).doers)
      and saved.edits == (old account).edits
  }

  // The only fields that are written are the survivor's, and only as approved.
  claim before Center.apply(_, write) {
    if write is :volunteer(change) {
      every field in change.fields {
        change.before.id == (old account).survivor.id
          and (old account).fields.has(field)
          and (old account).reopenings == 0
      }
    }
  }

  pair = send_batches(server, store, edit account)
  for item in merging.uncovered_doubles(account, pair) {
    say("Check this, as the item that was kept in its place no longer counts: {wording.item(item)}")
  }

  store.save(Account { ..account, stage: :merged, in_flight: [] })
}

// Returns the pair as it ended up.
fn send_batches(server: Center, store: Archive, edit account: Account) -> Pair {
  // The account that's saved before a batch has all that's needed to reverse it.
  claim before batches.send(_, _, noted, batch) {
    every write in batch { bookkeeping.can_reverse(noted, write) }
  }

  // What's sent is the plan, which is made from the account as it was last saved.
  claim before batches.send(_, _, _, batch) {
    last merging.next_batch returned planned and planned == batch
  }

  claim before merging.next_batch(used, _) {
    (not Archive.save called and identical(used, old account))
      or (last Archive.save(_, saved) returned _ and identical(used, saved))
  }

  // A merge only ends once a fresh read shows one history, on the one record that's active.
  claim if succeeds {
    last Center.pair returned pair
      and not pair.survivor.is_retired
      and pair.spare.is_retired
      and merging.is_one_history(pair)
  }

  for _ in 0..batches.max_batches {
    invariant not Center.apply called or not account.in_flight.is_empty()

    pair = server.pair(account.survivor.id, account.spare.id)
    if pair.survivor.is_retired {
      fail error.other("volunteer {pair.survivor.id} has been retired")
    }

    batch = merging.next_batch(account, pair)
    bookkeeping.note(edit account, pair, batch)
    if batch.is_empty() { return pair }
    batches.send(server, store, edit account, batch)
  }

  fail batches.never_settles()
}

fn choose_survivor(server: Center, request: Request) -> Pair {
  claim if succeeds and request.is_valid() {
    is_as_named(request, result.survivor.id, result.spare.id)
  }

  first = server.record(request.first)
  second = server.record(request.second)
  if first.volunteer.is_retired { fail refuse("volunteer {request.first} is retired") }
  if second.volunteer.is_retired { fail refuse("volunteer {request.second} is retired") }
  request.pair_of(first, second)
}
