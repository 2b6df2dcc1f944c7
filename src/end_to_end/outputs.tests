// What the program prints, for the tests in this folder.
import server/scenarios { CommandResult }

// ## Lines

pub const plan = """
  Keep 1 (Ann Lee) and retire 2 (A. Lee).
    name: keep "Ann Lee", not "A. Lee"
    email: change "ann@old.example" to "ann@new.example"
    phone: keep "555-0101", not "555 0101"
    address: change nothing to "12 Elm St"
    void as a double: sign-up 11 (Pantry on 2027-01-04 09:00 UTC)
    void as a double: hours 11 (60 minutes on 2027-01-04)
    move: sign-up 20 (Pantry on 2027-01-04 09:00 UTC, attended)
    move: sign-up 21 (Pantry on 2027-01-04 14:00 UTC, void)
    void as a double: sign-up 22 (Pantry on 2027-01-04 01:00 UTC)
    move: hours 20 (110 minutes on 2027-01-04)
    move: certificate 20 (Food safety)

  """

pub const merge_done = "Merged 2 into 1. This is merge 1.\n"

pub const already_merged = "2 is already merged into 1, by merge 1.\n"

pub const nothing_merged = "Nothing was merged.\n"

pub const undo_done = "Merge 1 is undone: 1 (Ann Lee) and 2 (A. Lee) are separate again.\n"

pub const anns_separate = "Merge 1 is undone: 1 (Ann Lee) and 2 (Ann Lee) are separate again.\n"

pub const whose = "Does it belong to 1 (Ann Lee) or 2 (A. Lee)? [1/2]\n"

pub const no_duplicates = "No likely duplicates.\n"

pub const anns_line = "1 (Ann Lee) and 2 (Ann Lee): same name, same email\n"

pub const other_pair_line = "3 (Bo Li) and 4 (Bo Li): same name, same email\n"

pub const what_now = "What now? [merge/mark/keep ID/take FIELD=ID/skip/quit]\n"

pub const plan_changed = "The plan has changed since it was shown, so nothing was merged.\n"

pub fn counts(merged: Int, marked: Int, skipped: Int) -> Text {
  "Merged {merged}, marked {marked}, skipped {skipped}.\n"
}

// ## Failures

pub fn stopped(exit_code: Int, message: Str) -> CommandResult {
  CommandResult { exit_code, stderr: "volunteer-merge: {message}\n" }
}

pub fn failed_to_merge(message: Str) -> CommandResult {
  CommandResult { exit_code: 3, stderr: nothing_merged + stopped(3, message).stderr }
}

// ## Reading the output

// Returns the ids in each line that suggests a pair.
pub fn pairs_in(output: Str) -> List<(Int, Int)> {
  output.lines().filter_map(line => {
    [first, _, _, "and", second, ..] = line.words().list() else return none
    (try first.to_int(), try second.to_int())
  })
}

pub fn drops_in(output: Str) -> Text {
  output.lines().filter(line => line.starts_with("Shift")).join("\n")
}

// Returns the ids of the sign-ups that an undo reported.
pub fn unrestored_in(output: Str) -> List<Int> {
  output.lines().filter_map(line => {
    [_, "sign-up", id, ..] =
      (try line.strip_prefix("Not as it was, and now with ")).words().list() else return none
    id.to_int()
  })
}
