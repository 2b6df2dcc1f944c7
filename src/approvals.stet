// Whether a plan may go ahead.
import ./dialog { refuse }
import ./lost_hours
import ./plans { Plan }

// What staff have said in advance.
pub data Approval { is_given: Bool, allows_clash: Bool, allows_lost_hours: Bool }

// Shows the plan, and only returns if it's allowed and staff approve it.
pub fn approve(plan: Plan, approval: Approval) {
  claim if succeeds { approval.is_given or dialog.confirm returned true }
  claim if succeeds { plan.marks.is_empty() }

  // Two who were booked at different places at once are only merged if staff insist.
  claim if succeeds and not approval.allows_clash { not plan.has_clash() }

  // Nobody ends up with fewer minutes for a shift, unless staff allow it.
  claim if succeeds and not approval.allows_lost_hours {
    lost_hours.keeps_all_minutes(plan.pair, plan.taken_hours)
  }

  // Just this plan is shown, before staff are asked.
  claim plans.show.calls.size <= 1
  claim before dialog.confirm(_) { plans.show returned _ }
  claim if succeeds { last plans.show(lines) returned _ and lines == plan.lines() }

  plans.show(plan.lines())
  check_allowed(plan, approval)
  if not approval.is_given and not dialog.confirm("Merge them?") {
    fail refuse("nothing was merged")
  }
}

pub fn check_allowed(plan: Plan, approval: Approval) {
  if plan.marks.first() is some(mark) {
    fail refuse(
      "{mark} are marked as two people, so if they're one, first run `volunteer-merge unmark {mark.lower} {mark.higher}`"
    )
  }

  var objections = List<Str>()
  if plan.clash() is not none and not approval.allows_clash {
    objections.push("if you're sure that they're one person, add --allow-clash")
  }

  if not plan.drops().is_empty() and not approval.allows_lost_hours {
    objections.push("correct the hours on the server first, or add --allow-lost-hours")
  }

  if not objections.is_empty() { fail refuse(objections.join("; ")) }
}
