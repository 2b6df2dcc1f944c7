// The `merge` command.
import ./accounts { Account }
import ./approvals { Approval, approve }
import ./archive { Archive }
import ./batches
import ./bookkeeping
import ./carrying_out
import ./center { Center }
import ./dialog { say }
import ./lost_hours
import ./marks
import ./merge_order
import ./merging
import ./planning
import ./plans { Plan }
import ./records { Record }
import ./requests { Request, is_as_named }

pub fn run(server: Center, store: Archive, request: Request, approval: Approval) {
  // Nothing is written unless this run got approval, or an earlier one did and saved an account.
  claim before Center.patch(_, _, _) {
    begin returned _
      or reopen returned _
      or any Archive.accounts(_) returned saved {
        saved.any(account => request.is_for(account) and account.stage is :merging)
      }
  }

  // That's the account which is carried out, and it's for the two volunteers that staff named.
  claim before batches.cancel_in_flight(_, _, account) {
    is_as_named(request, account.survivor.id, account.spare.id)
      and ((last begin returned approved and identical(account, approved))
        or (last reopen returned approved and identical(account, approved))
        or any Archive.accounts(_) returned saved {
          any begun in saved { identical(account, begun) and begun.stage is :merging }
        })
  }

  // A new merge is judged by the accounts as they were last read.
  claim before begin(_, _, all, _, _) {
    last Archive.accounts returned saved and identical(all, saved)
  }

  // Late items join the saved account of the merge that retired their owner.
  claim before reopen(_, _, all, done, spare, _) {
    last Archive.accounts returned saved
      and identical(all, saved)
      and (any ended in saved { identical(done, ended) and ended.stage is :merged })
      and not done.is_forgotten
      and spare.volunteer.is_retired
  }

  // Nothing is planned until an earlier run's writes have been canceled.
  claim before carrying_out.finish(_, _, account) {
    last batches.cancel_in_flight returned settled and identical(account, settled)
  }

  claim never uses batches.send except [carrying_out.finish]

  // It never reports success while the spare still has an item, as far as the latest read shows.
  claim if succeeds {
    (last Center.pair returned pair and merging.is_one_history(pair))
      or (last Center.record returned spare
        and (spare.volunteer.id == request.first or spare.volunteer.id == request.second)
        and spare.volunteer.is_retired
        and spare.items.is_empty())
  }

  request.check()
  _ = carrying_out.attempt(server, store, earlier => {
    approved_account(server, store, earlier, request, approval)
  })
}

// Returns the account of the merge to carry out, or none if there's nothing left to merge.
fn approved_account(
  server: Center,
  store: Archive,
  earlier: [Account],
  request: Request,
  approval: Approval,
) -> Account? {
  latest = earlier.last_where(account => request.is_for(account))
  if latest is some(done) and done.stage is :merged and not done.is_forgotten {
    spare = server.record(done.spare.id)
    if spare.volunteer.is_retired {
      request.warn_of_unused_picks(done)
      if not spare.items.is_empty() { return reopen(server, store, earlier, done, spare, approval) }
      say("{done.spare.id} is already merged into {done.survivor.id}, by merge {done.number}.")
      return none
    }
  }

  if latest is some(begun) and begun.stage is :merging {
    request.warn_of_unused_picks(begun)
    say("Finishing merge {begun.number}.")
    return begun
  }

  begin(server, store, earlier, request, approval)
}

// Returns the account of a new merge, once staff have approved it.
fn begin(
  server: Center,
  store: Archive,
  earlier: [Account],
  request: Request,
  approval: Approval,
) -> Account {
  claim Center.apply never called
  claim if succeeds and request.is_valid() {
    is_as_named(request, result.survivor.id, result.spare.id)
  }

  // One plan is made and put to staff, and the account has that plan.
  claim plans.for_new_merge.calls.size <= 1 and approve.calls.size <= 1
  claim never uses plans.show except [approve]
  claim never uses dialog.confirm except [approve]
  claim before plans.for_new_merge(_, picks, _, _, _, _) { picks == request.picks }
  claim if succeeds {
    last planning.read_plan returned plan
      and approve(plan, approval) returned _
      and plan.taken_hours.is_empty()
      and result.survivor == plan.pair.survivor
      and result.spare == plan.pair.spare
      and result.fields == plan.fields
  }

  // The account is for the two that staff named, and no mark holds them apart.
  claim before Account.new(_, _, _, pair, _) {
    if request.is_valid() { is_as_named(request, pair.survivor.id, pair.spare.id) }
  }

  claim before Account.new(_, _, _, pair, _) {
    last Archive.marks returned all
      and not marks.are_held_apart(all, earlier, pair.survivor.id, pair.spare.id)
  }

  merge_order.check_not_held_up(earlier, [request.first, request.second])
  plan = planning.read_plan(server, store, earlier, request)
  approve(plan, approval)
  new_account(store, earlier, plan)
}

// Returns the account of a merge that had ended, once staff have approved adding the spare's items.
fn reopen(
  server: Center,
  store: Archive,
  earlier: [Account],
  done: Account,
  spare: Record,
  approval: Approval,
) -> Account {
  proved require spare.volunteer.id == done.spare.id and records.has_only_its_own(spare)
  claim Center.apply never called
  claim if succeeds { result.has_plan_of(done) and result.reopenings > 0 }
  claim if succeeds {
    every other in earlier {
      if other.involves(done.survivor.id) or other.involves(done.spare.id) {
        other.number <= done.number or other.stage is :undone
      }
    }
  }

  // One plan is made and put to staff, and it counts the hours that the merge took earlier.
  claim plans.for_late_items.calls.size <= 1 and approve.calls.size <= 1
  claim never uses plans.show except [approve]
  claim never uses dialog.confirm except [approve]
  claim if succeeds {
    last planning.read_late_plan returned plan
      and approve(plan, approval) returned _
      and done.is_about(plan.pair)
      and plan.taken_hours == lost_hours.taken_earlier(done, plan.pair)
  }

  claim before bookkeeping.reopen(_, pair) {
    last Archive.marks returned all
      and not marks.are_held_apart(all, earlier, pair.survivor.id, pair.spare.id)
  }

  merge_order.check_not_built_on(done, earlier)
  plan = planning.read_late_plan(server, store, earlier, done, spare)
  approve(plan, approval)
  var account = copy done
  bookkeeping.reopen(edit account, plan.pair)
  account
}

// Returns the account of a new merge whose plan staff have already seen and said yes to, unless
// `run` would decline it.
pub fn begin_as_shown(store: Archive, earlier: [Account], plan: Plan) -> Account {
  // It has that plan, and neither a clash nor lost hours can be allowed.
  claim if succeeds {
    result.survivor == plan.pair.survivor
      and result.spare == plan.pair.spare
      and result.fields == plan.fields
      and not plan.has_clash()
      and lost_hours.keeps_all_minutes(plan.pair, plan.taken_hours)
  }

  approval = Approval { is_given: true, allows_clash: false, allows_lost_hours: false }
  approvals.check_allowed(plan, approval)
  new_account(store, earlier, plan)
}

fn new_account(store: Archive, earlier: [Account], plan: Plan) -> Account {
  // Its number is higher than any that's been given out, even to a merge that's forgotten.
  claim if merge_order.are_in_order(earlier) {
    every other in earlier { other.number < result.number }
  }

  Account((earlier.last()?.number else 0) + 1, store.server, Clock.now(), plan.pair, plan.fields)
}
