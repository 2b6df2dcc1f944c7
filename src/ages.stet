// Works out how old the value of each field is. A record's `updated` can't say once it has been in
// a merge, since the merge's own writes may change that.
import ./accounts { Account }
import ./fields
import ./records { Field, Volunteer, VolunteerId }

pub type Ages {
  // The values that merges and undos have left in each field, and when each was given.
  left: Map<(VolunteerId, Field), Map<Text?, Moment>> = Map(),
  // When the survivor's own values were given, by the number of their merge, for its undo.
  before_merge: Map<(Int, Field), Moment> = Map(),
}

// Goes through the merges and their undos in the order in which they happened.
// A forgotten one dates nothing.
pub fn Ages.new(accounts: [Account]) -> Ages {
  // Those that were undone with no merge in between were undone newest first.
  undone = accounts
    .filter(account => account.stage is :undone and not account.is_forgotten)
    .sorted_by(account => (undone_after(account), -account.number))
  var ages = Ages {}, next = 0
  for account in accounts {
    while next < undone.size and undone_after(undone[next]) < account.number {
      ages.replay_undo(undone[next])
      next += 1
    }

    if not account.is_forgotten { ages.replay_merge(account) }
  }

  for account in undone[next..] { ages.replay_undo(account) }
  ages
}

// A value that no merge or undo left there is as new as its record.
pub fn Ages.given_at(self, volunteer: Volunteer, field: Field) -> Moment {
  values = @left.get((volunteer.id, field)) else return volunteer.updated
  values.get(volunteer.get(field)) else volunteer.updated
}

fn undone_after(account: Account) -> Int { account.undone_after else account.number }

fn Ages.replay_merge(edit self, account: Account) {
  for field in Field.all {
    var held_at = @given_at(account.survivor, field), offered_at = @given_at(account.spare, field)
    held = account.survivor.get(field)
    offered = account.spare.get(field)
    if is_one_value(field, held, offered) {
      held_at = max(held_at, offered_at)
      offered_at = held_at
    }

    @before_merge[(account.number, field)] = held_at
    @leave(account, account.spare.id, field, offered, offered_at)
    if account.fields.any(change => change.field == field) {
      @leave(account, account.survivor.id, field, offered, offered_at)
    } else {
      @leave(account, account.survivor.id, field, held, held_at)
    }
  }
}

fn Ages.leave(
  edit self,
  account: Account,
  id: VolunteerId,
  field: Field,
  value: Text?,
  at: Moment,
) {
  edit values = @left.get_or_insert((id, field), Map())

  // If the account doesn't say when it was undone, an earlier merge's undo may have come after it.
  if account.stage is not :undone or account.undone_after is not none { values.clear() }
  values[value] = at
}

// The survivor may keep an edit in place of its old value, so what a later merge dated stays too.
fn Ages.replay_undo(edit self, account: Account) {
  for field in Field.all {
    edit values = @left.get_or_insert((account.survivor.id, field), Map())
    if account.fields.first_where(change => change.field == field) is some(change) {
      _ = values.swap_remove(change.after)
    }

    values[account.survivor.get(field)] = @before_merge[(account.number, field)]
  }
}

fn is_one_value(field: Field, first: Text?, second: Text?) -> Bool {
  (some(a), some(b)) = (first, second) else return false
  fields.normalized(field, a) is some(form) and fields.normalized(field, b) == form
}
