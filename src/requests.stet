// What staff ask for when they preview or merge a pair.
import ./accounts { Account }
import ./choices
import ./dialog { refuse }
import ./pairs { Pair }
import ./picks { Pick }
import ./records { Record, VolunteerId }

// The two volunteers that staff named, and any survivor and values that they chose.
pub data Request {
  first: VolunteerId,
  second: VolunteerId,
  keep: VolunteerId? = none,
  picks: List<Pick> = [],
}

pub spec fn Request.is_valid(self) -> Bool {
  @first != @second
    and (@keep is none or @keep == @first or @keep == @second)
    and every pick in @picks { pick.owner == @first or pick.owner == @second }
}

pub fn Request.involves(self, id: VolunteerId) -> Bool { id == @first or id == @second }

pub fn Request.check(self) {
  claim succeeds == @is_valid()

  if @first == @second { fail refuse("a volunteer can't be merged with themselves") }
  if @keep is some(kept) and not @involves(kept) {
    fail refuse("--keep has to be one of the two volunteers")
  }

  if @picks.any(pick => not @involves(pick.owner)) {
    fail refuse("--take has to name one of the two volunteers")
  }
}

pub fn Request.is_for(self, account: Account) -> Bool {
  account.involves(@first) and account.involves(@second) and @keep != account.spare.id
}

pub spec fn is_as_named(request: Request, survivor: VolunteerId, spare: VolunteerId) -> Bool {
  ((survivor == request.first and spare == request.second)
      or (survivor == request.second and spare == request.first))
    and (request.keep is none or request.keep == survivor)
}

pub fn Request.warn_of_unused_picks(self, approved: Account) {
  if @picks.is_empty() { return }
  dialog.warn("--take changes nothing, as merge {approved.number} was already approved.")
}

pub fn Request.pair_of(self, first: Record, second: Record) -> Pair {
  proved require records.has_only_its_own(first) and records.has_only_its_own(second)

  first_survives = if @keep is some(kept) {
    kept == @first
  } else {
    choices.should_survive(first, second)
  }

  if first_survives { Pair(first, second) } else { Pair(second, first) }
}
