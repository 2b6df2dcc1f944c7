# volunteer-merge
A command that merges duplicate volunteers on a server that has no merge feature. It suggests likely duplicates, moves the sign-ups, hours and certificates of an approved pair to one record, retires the other, and saves an account so that the merge can be reversed. [API.md](API.md) says what the server has to offer.

## Running it
Build it with `stet release -o out/volunteer-merge`, and keep the files in out/ together. Set `CENTER_URL` to the server's address and `CENTER_TOKEN` to its token.

    volunteer-merge suggest        # list likely duplicates, likeliest first
    volunteer-merge preview 1 2    # show what merging volunteers 1 and 2 would do
    volunteer-merge merge 1 2      # show the same, ask, and merge them
    volunteer-merge history        # list past merges, with their numbers
    volunteer-merge undo 1         # reverse merge 1, asking whose each later addition is

`merge` takes `--keep ID` to choose the survivor, `--yes` to approve without being asked, and `--allow-clash` to merge two records that were booked at different places at once.

If a merge or an undo is cut off, run it again to finish it. An unfinished merge can also be undone.

Accounts are JSON files in `MERGE_ACCOUNTS`, or else in ~/.local/share/volunteer-merge. They hold personal details, so only their owner can read them. **Run every merge for a server from the same folder, and back it up:** it's the only way to undo one, and what keeps two merges from running at once.

The exit code is 0 if it's done, 1 if the command or the person running it declined, 2 for a wrong option or setting, and 3 if the server or the disk failed.

## What's proved
- **Each shift counts once.** Combining two histories leaves no shift with two sign-ups or two entries of hours. It loses no booking, no attendance and no shift's longest entry, and it only voids an item that has a double. A merge's writing only ends in success once a fresh read shows the spare retired, every item with the survivor and no doubles.
- **Nobody is in two places.** Given their sign-ups, the filter on suggestions passes no pair that's booked at different places at any one moment. That it passes the others is only tested, as are fetching the sign-ups and printing the list.
- **Approval comes first.** A merge only goes ahead after a yes, a `--yes`, or from the saved account of an unfinished one. `suggest`, `preview` and `history` send no changes. Reading the answer is only tested.
- **It's written down first.** No change is sent until the account has been saved, and a merge's account names each move, void and new field value before it's sent.
- **An undo is the inverse.** If a merge's items were written in one batch and nothing has changed since, the undo's rule gives each item back exactly as it was. An undo doesn't plan a change, or end, while the survivor has an item that's neither in the account nor answered for.

## What's only tested
- That the HTTP calls carry out those plans. Generated histories are merged, counted and undone against a fake server.
- That a merge or an undo can be finished, and a merge undone, after a lost or late call, a kill, a power cut or a failing disk, and that other people's edits and a second run at the same time are handled.
- Which registrations look alike, which record survives, which field values win, and restoring and asking about fields.
- The built program, against a stand-in server with 50,000 volunteers and a pair that has 8,000 items. It has never been run against a real center's server.
