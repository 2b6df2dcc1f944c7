// The `suggest` command.
import tasks
import ./archive { Archive }
import ./center { Center }
import ./clashes
import ./dialog { say }
import ./likeness { Candidate }
import ./records { Item, VolunteerId }
import ./wording

const max_calls_at_once = 8

pub fn run(server: Center, store: Archive) {
  undone = store.accounts().filter(account => account.stage is :undone)
  volunteers = server.volunteers()
  candidates = likeness.candidates(volunteers)
  suggested = clashes.without_clashes(candidates, signups_of(server, candidates))
  if suggested.is_empty() { return say("No likely duplicates.") }

  labels = Map.of(volunteers, volunteer => (volunteer.id, wording.volunteer(volunteer)))
  for pair in suggested {
    clues = pair.clues.map(clue => clue.label).join(", ")
    mistake =
      undone.last_where(account => account.involves(pair.first) and account.involves(pair.second))
    warning = if mistake is some(account) { " (but merge {account.number} was undone)" } else { "" }
    say("{labels[pair.first]} and {labels[pair.second]}: {clues}{warning}")
  }
}

// Fails if anyone's can't be read, since a pair that wasn't checked mustn't be suggested.
fn signups_of(server: Center, candidates: [Candidate]) -> Map<VolunteerId, List<Item>> {
  ids = Set.of(candidates.flat_map(pair => [pair.first, pair.second])).keys()
  Map.of_pairs(tasks.map(ids, max_tasks: max_calls_at_once, id => (id, server.signups(id))))
}
