// The `suggest` command.
import tasks
import ./accounts { Account }
import ./archive { Archive }
import ./center { Center, Listing, OddRecord }
import ./clashes
import ./dialog { say }
import ./likeness { Candidate }
import ./marks { Mark }
import ./records { Item, Record, Volunteer, VolunteerId }
import ./screening
import ./stranded
import ./wording

const max_calls_at_once = 8

pub fn run(server: Center, store: Archive) {
  // Just the pairs that were found are shown.
  claim before show(pair, _, _) { last find returned found and found.pairs.has(pair) }
  claim if succeeds {
    last find returned found and every pair in found.pairs { show(pair) called }
  }

  // Each id has its own volunteer's label, and there's no other way to print a pair.
  claim before show(_, labels, _) {
    every id, label in labels {
      any Center.volunteers(_) returned listed {
        any volunteer in listed.volunteers {
          volunteer.id == id and label == wording.volunteer(volunteer)
        }
      }
    }
  }

  claim never uses Stdout except [show, say_none]

  found = find(server, store)
  if found.pairs.is_empty() { return say_none() }

  undone = undone_merges(found.accounts)
  labels = labels_of(found.volunteers)
  for at, pair in found.pairs {
    invariant every done in 0..at { show(found.pairs[done]) called }

    show(pair, labels, undone)
  }
}

// The pairs to suggest, likeliest first, and what they were judged from.
pub data Found { pairs: List<Candidate>, volunteers: List<Volunteer>, accounts: List<Account> }

pub fn find(server: Center, store: Archive) -> Found {
  // A pair is only suggested if each one's bookings were fetched, and they have no clash.
  claim if succeeds {
    every pair in result.pairs {
      any own_and_stranded_signups(_, _, first) returned firsts {
        first == pair.first and any own_and_stranded_signups(_, _, second) returned seconds {
          second == pair.second and not clashes.have_clash(firsts, seconds)
        }
      }
    }
  }

  claim before own_and_stranded_signups(_, merges, _) {
    last Archive.accounts returned saved and identical(merges, saved)
  }

  // Those were all of their sign-ups, since no merge or undo of theirs was under way at any time
  // between two reads of the accounts, one before the server was read and one after.
  claim before Center.volunteers(_) { Archive.accounts called }
  claim before Center.signups(_, _) { Archive.accounts.calls.size == 1 }
  claim if succeeds {
    Archive.accounts.calls.size == 2
      and last Archive.accounts returned latest
      and every pair in result.pairs {
        every account in latest {
          if account.involves(pair.first) or account.involves(pair.second) {
            account.stage is :merged | :undone
              and every Archive.accounts(_) returned saved {
                any was in saved {
                  was.number == account.number
                    and was.stage == account.stage
                    and was.reopenings == account.reopenings
                }
              }
          }
        }
      }
  }

  // No mark holds them apart.
  claim if succeeds {
    last Archive.accounts returned latest
      and last Archive.marks returned all
      and every pair in result.pairs {
        not marks.are_held_apart(all, latest, pair.first, pair.second)
      }
  }

  // Every other likely pair with no odd item is kept.
  claim if succeeds {
    last likeness.candidates returned likely and every pair in likely {
      result.pairs.has(pair)
        or has_odd_item(pair.first)
        or has_odd_item(pair.second)
        or has_clash(pair)
        or (last Archive.accounts returned latest
          and last Archive.marks returned all
          and marks.are_held_apart(all, latest, pair.first, pair.second))
        or any Archive.accounts(_) returned earlier {
          last Archive.accounts returned latest and any account in latest {
            (account.involves(pair.first) or account.involves(pair.second))
              and screening.was_under_way(account, earlier)
          }
        }
    }
  }

  earlier = store.accounts()
  Listing { volunteers, odd } = server.volunteers()
  for record in odd { warn_of(record) }

  likely = likeness.candidates(volunteers)
  signups = signups_by_candidate(server, earlier, likely)
  screen = screening.read_screen(store, earlier)
  for account in screen.under_way { warn_of_merge(account) }

  pairs = likely.filter(pair => {
    signups.has(pair.first)
      and signups.has(pair.second)
      and screen.passes(pair.first, pair.second, signups[pair.first], signups[pair.second])
  })

  Found { pairs, volunteers, accounts: screen.accounts }
}

spec fn has_clash(pair: Candidate) -> Bool {
  any own_and_stranded_signups(_, _, first) returned firsts {
    first == pair.first and any own_and_stranded_signups(_, _, second) returned seconds {
      second == pair.second and clashes.have_clash(firsts, seconds)
    }
  }
}

// One pair that would be suggested, and what it was judged from.
pub type Suggestion {
  pub readonly pair: Candidate,
  pub readonly first: Record,
  pub readonly second: Record,
  firsts_stranded: List<Item>,
  seconds_stranded: List<Item>,
  pub readonly accounts: List<Account>,
  pub readonly marks: List<Mark>,
}
  claim records.has_only_its_own(@first) and records.has_only_its_own(@second)

// Judges just these two, as `find` would. `earlier` has the accounts as they were last read.
pub fn judge(
  server: Center,
  store: Archive,
  earlier: [Account],
  first_id: VolunteerId,
  second_id: VolunteerId,
) -> Suggestion? {
  // It has those two as they were just read. They have no clash, and no mark holds them apart.
  claim if succeeds and result is some(found) {
    found.first.volunteer.id == first_id
      and found.second.volunteer.id == second_id
      and Center.record(_, first_id) returned found.first
      and Center.record(_, second_id) returned found.second
      and (any stranded.signups(_, first_merges, first) returned firsts {
        first == first_id
          and first_merges == earlier
          and any stranded.signups(_, second_merges, second) returned seconds {
            second == second_id
              and second_merges == earlier
              and not clashes.have_clash(found.first.items + firsts, found.second.items + seconds)
          }
      })
      and last Archive.marks returned all
      and all == found.marks
      and not marks.are_held_apart(all, found.accounts, first_id, second_id)
  }

  // No merge or undo of theirs was under way at any time since `earlier` was read.
  claim before Center.record(_, _) { not Archive.accounts called }
  claim if succeeds and result is some(found) {
    last Archive.accounts returned latest
      and identical(latest, found.accounts)
      and every account in latest {
        if account.involves(first_id) or account.involves(second_id) {
          account.stage is :merged | :undone and any was in earlier {
            was.number == account.number
              and was.stage == account.stage
              and was.reopenings == account.reopenings
          }
        }
      }
  }

  (first, second, firsts_stranded, seconds_stranded) = (
    server.record(first_id),
    server.record(second_id),
    stranded.signups(server, earlier, first_id),
    stranded.signups(server, earlier, second_id),
  ) catch OddRecord(odd) {
    warn_of(odd)
    return none
  }

  screen = screening.read_screen(store, earlier)
  pair = try likeness.candidates([first.volunteer, second.volunteer]).first()
  if screen.merge_under_way(first_id, second_id) is some(account) { warn_of_merge(account) }

  firsts_bookings = first.items + firsts_stranded
  seconds_bookings = second.items + seconds_stranded
  if not screen.passes(first_id, second_id, firsts_bookings, seconds_bookings) { return none }
  Suggestion {
    pair,
    first,
    second,
    firsts_stranded,
    seconds_stranded,
    accounts: screen.accounts,
    marks: screen.marks,
  }
}

// Returns the sign-ups on the retired records that were merged into one of the two.
pub fn Suggestion.stranded_of(self, id: VolunteerId) -> [Item] {
  if id == @first.volunteer.id { @firsts_stranded } else { @seconds_stranded }
}

pub fn Suggestion.show(self) {
  undone = undone_merges(@accounts)
  show(@pair, labels_of([@first.volunteer, @second.volunteer]), undone)
}

// Returns the merges to warn of.
fn undone_merges(all: [Account]) -> List<Account> {
  all.filter(account => account.stage is :undone and not account.is_forgotten)
}

fn labels_of(volunteers: [Volunteer]) -> Map<VolunteerId, Text> {
  Map.of(volunteers, volunteer => (volunteer.id, wording.volunteer(volunteer)))
}

fn say_none() { say("No likely duplicates.") }

fn show(pair: Candidate, labels: Map<VolunteerId, Text>, undone: [Account]) {
  claim before say(line) {
    line.starts_with("{labels[pair.first]} and {labels[pair.second]}: ")
  }

  clues = pair.clues.map(clue => clue.label).join(", ")
  mistake =
    undone.last_where(account => account.involves(pair.first) and account.involves(pair.second))
  warning = if mistake is some(account) { " (but merge {account.number} was undone)" } else { "" }
  say("{labels[pair.first]} and {labels[pair.second]}: {clues}{warning}")
}

fn warn_of_merge(under_way: Account) {
  dialog.warn(
    "Volunteers {under_way.survivor.id} and {under_way.spare.id} were left out, as merge {under_way.number} was under way."
  )
}

fn warn_of(odd: OddRecord) { dialog.warn("Left out, as {odd.message}") }

fn own_and_stranded_signups(server: Center, merges: [Account], id: VolunteerId) -> List<Item> {
  claim if succeeds {
    last stranded.signups(_, merges, id) returned others
      and any Center.signups(_, owner) returned own { owner == id and result == own + others }
  }

  server.signups(id) + stranded.signups(server, merges, id)
}

type Fetched = signups(List<Item>) | odd(OddRecord)

// Only sign-ups are compared, but any odd item would stop a merge, so the rest are read too.
fn signups_unless_odd(server: Center, merges: [Account], id: VolunteerId) -> Fetched {
  claim if succeeds and result is :signups(signups) {
    last own_and_stranded_signups(_, _, owner) returned fetched
      and owner == id
      and fetched == signups
  }

  {
    signups = own_and_stranded_signups(server, merges, id)
    _ = server.hours_and_certificates(id)
    Fetched.signups(signups)
  } catch OddRecord(odd) {
    :odd(odd)
  }
}

// Reads several volunteers at once. It leaves out anyone who has an odd item, since a pair that
// wasn't checked mustn't be suggested.
fn signups_by_candidate(
  server: Center,
  merges: [Account],
  candidates: [Candidate],
) -> Map<VolunteerId, List<Item>> {
  claim if succeeds {
    every id, signups in result {
      any own_and_stranded_signups(_, _, owner) returned fetched {
        owner == id and fetched == signups
      }
    }
  }

  claim if succeeds {
    every pair in candidates {
      (result.has(pair.first) or has_odd_item(pair.first))
        and (result.has(pair.second) or has_odd_item(pair.second))
    }
  }

  ids = Set.of(candidates.flat_map(pair => [pair.first, pair.second])).keys()
  answers =
    tasks.map(ids, max_tasks: max_calls_at_once, id => (id, signups_unless_odd(server, merges, id)))
  prove every at, id in ids { answers[at].0 == id }
  prove every answer in answers {
    if answer.1 is :odd(_) { has_odd_item(answer.0) }
  }

  var found = Map<VolunteerId, List<Item>>()
  for at, (id, fetched) in answers {
    invariant every done in 0..at { found.has(ids[done]) or has_odd_item(ids[done]) }

    match fetched {
      :signups(signups) => found[id] = signups
      :odd(odd) => warn_of(odd)
    }
  }

  prove every id in ids { found.has(id) or has_odd_item(id) }
  prove every pair in candidates { ids.has(pair.first) and ids.has(pair.second) }
  found
}

spec fn has_odd_item(id: VolunteerId) -> Bool {
  any signups_unless_odd(_, _, owner) returned fetched { owner == id and fetched is :odd(_) }
}
