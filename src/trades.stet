// The rule for a shift that both had booked. The merge keeps one sign-up and voids its double. If
// the kept one is attended or canceled afterward, an undo asks who did that. If it wasn't its first
// owner, the two trade their sign-ups.
import ./accounts { Account }
import ./pairs { Pair }
import ./records { Item, ItemKey, VolunteerId }

// ## What a merge notes

// For each of these sign-ups that's about to be voided for an unattended one, returns that one.
pub fn unattended_keepers(items: [Item], voided: Set<ItemKey>) -> Map<ItemKey, ItemKey> {
  signups = items.filter(item => item.kind() is :signup and not item.is_void)
  unattended = signups.filter(item => not item.is_attended() and not voided.has(item.key()))
  kept = Map.of(unattended, item => (item.slot(), item.key()))
  doubles = signups.filter(item => voided.has(item.key()))
  Map.of_pairs(doubles.filter_map(item => (item.key(), try kept.get(item.slot()))))
}

// ## What an undo asks

// Returns the sign-ups that were kept for both, and whose attendance or cancellation is nobody's
// yet.
pub fn in_doubt(account: Account, pair: Pair) -> List<Item> {
  shared = kept_for_both(account)
  pair.items.filter(item => shared.has(item.key()) and is_changed(account, item))
}

// Returns the unattended sign-ups that the merge kept for a shift that both had booked.
fn kept_for_both(account: Account) -> Set<ItemKey> {
  claim every key: ItemKey { result.has(key) == was_kept_for_both(account, key) }

  var shared = Set<ItemKey>()
  for double, kept in account.kept_for {
    invariant every key in shared { was_kept_for_both(account, key) }
    invariant every done, key in account.kept_for {
      _rest.has(done) or not were_both_booked(account, key, done) or shared.has(key)
    }

    first = account.first_owner(kept) else continue
    other = account.first_owner(double) else continue
    if account.voided.has(double) and first != other { shared.add(kept) }
  }

  shared
}

// Whether such a sign-up has been attended or canceled since, and nobody has said by whom.
fn is_changed(account: Account, item: Item) -> Bool {
  item.volunteer == account.survivor.id
    and (item.is_attended() or (item.is_void and not account.voided.has(item.key())))
    and account.named_doer(item.key()) is none
}

pub spec fn was_kept_for_both(account: Account, key: ItemKey) -> Bool {
  any double, kept in account.kept_for { kept == key and were_both_booked(account, kept, double) }
}

spec fn were_both_booked(account: Account, kept: ItemKey, double: ItemKey) -> Bool {
  account.voided.has(double)
    and account.first_owner(kept) is some(first)
    and account.first_owner(double) is some(other)
    and other != first
}

// ## Who gets which

// If staff have given a kept sign-up to the other of the two, its first owner gets its double.
pub fn traded_to(account: Account, double: ItemKey) -> VolunteerId? {
  kept = try account.kept_for.get(double)
  first = try account.first_owner(kept)
  named = try (account.named_doer(kept) else account.named_owner(try account.stand_ins.get(kept)))
  if account.voided.has(double) and named != first { first } else { none }
}

// Finds the stand-ins, by going through the later merges in the order that they were undone.
pub fn find_stand_ins(edit account: Account, all: [Account]) {
  claim identical(account, Account { ..old account, stand_ins: account.stand_ins })

  later = all.filter(other => other.number > account.number and other.involves(account.survivor.id))
  var found = Map<ItemKey, ItemKey>()
  for undone in later.sorted_by(other => (other.undone_after else other.number, -other.number)) {
    partners = partners_in(undone)
    for kept in Set.of(account.kept_for.values()) {
      if partners.get(found.get(kept) else kept) is some(partner) { found[kept] = partner }
    }
  }

  account.stand_ins = found
}

// Returns what each traded sign-up was traded for.
fn partners_in(account: Account) -> Map<ItemKey, ItemKey> {
  var partners = Map<ItemKey, ItemKey>()
  for double, kept in account.kept_for {
    if traded_to(account, double) is none { continue }
    named = account.stand_ins.get(kept) else kept
    partners[double] = named
    if not partners.has(named) { partners[named] = double }
  }

  partners
}
