# Notes

## Rules that must always hold
1. After a merge, every shift that I worked counts exactly once: none is lost and none is doubled.
2. I'm never suggested as a duplicate of someone who was booked at another place at the same time as me, even if a booking is still on a retired record.
3. Nothing on the server changes unless staff approved it, and nobody else's records change.
4. Whatever a merge changes was written down first, so a merge that's cut off at any point can be finished or reversed.
5. Reversing a merge gives me back what I had, late items included. But a shift that I booked again counts once.
6. Reversing a merge never guesses whose something is. It asks about whatever was added since, and who attended or canceled a shift that we'd both booked.
7. What someone else changes while the command runs isn't overwritten.
8. Unless staff allowed it, no approved plan gives me fewer minutes for a shift than either record had, exact repeats aside. A late entry adds to those that the merge took from its record.
9. Once staff have marked me and someone else as two people, we're never suggested, and no chain of merges puts us on one record, until that mark is removed.
10. Triage keeps every rule of suggesting and merging, and each of its merges can be finished or reversed like any other.
11. Once my merge is forgotten, none of the names, text fields or items that were saved for it are left in the folder of accounts. Other merges keep their own copies.
12. Forgetting changes nothing on the server, and a merge that began on the given date or later can be undone just as before.
13. A merge's number, once printed, always means that merge.

## Other rules
**The server**
- It's the one in API.md. Only src/center.stet knows the routes.
- It can't say who made a change, so rules 5 to 7 have a blind spot. A change that's just what this program had planned is taken for its own, and one that just reverses its write is taken for a write that never landed. README.md lists what that does to an undo.
- A volunteer or an item is odd if it breaks API.md, even if it's retired or void, or is an item that's listed for someone else. The message gives the volunteer's id, and the item's kind and id, as far as they can be read. It stops a preview, a merge or an undo of that volunteer, with exit 3. An odd volunteer can't be marked either.

**Suggesting**
- A pair is likely if the names are the same or similar, and they share an email, a phone number, a birth date or an address. Case, accents, punctuation, word order, and a country or area code that only one of them gave, are ignored. A similar name has an initial or a shortened given name, other middle names, or a typo in a word of four letters or more.
- The family name is the last word, or what comes before a comma, unless only a suffix such as Jr. follows that. One name of a pair may also begin with it, with no comma.
- A pair with different family names needs the same given name and birth date, and one more detail. A pair with different birth dates needs the same name and email.
- Places are the same only if they're spelled the same. Canceled sign-ups don't clash, and nor do shifts that only touch. A sign-up of no length lasts one minute.
- For `suggest`, `triage`, a preview or a new merge, a volunteer's bookings include those still on any retired record that was merged into them, through any chain of merges that aren't undone, even forgotten ones. An odd sign-up there counts as their own, but nothing else that's odd there does. A record that the server no longer has, or that has been brought back by hand, is passed over. A plan for late items only compares its own two records.
- The two volunteers of a merge or an undo that's under way are left out, with a warning, since their sign-ups may be on each other's records.
- It reads every volunteer, and all the items of those in a likely pair, even hours and certificates. Anyone with an odd record among those is left out, with a warning. If a call fails or a page can't be read, nothing is suggested.
- A pair whose merge was undone is still suggested, with a warning until that merge is forgotten.

**Marks**
- A mark stays on its two ids, and changes nothing on the server. An undo never makes, removes or asks about one.
- It holds apart those two, and whichever records they've been merged into, through any chain of merges that aren't undone, even forgotten ones. A merge counts from when its approval is saved until its undo has ended.
- `suggest` omits a pair that's held apart. Its plan names each such mark, and `merge` declines whatever its options, even for late items.
- `mark` refuses the same id twice, and anyone who is unknown, retired or in an unfinished merge or undo, even if the mark is there already. An unknown id exits with 3, as it does for `merge`. If someone has brought a spare back by hand, it's also refused while a record that they were merged into is in one. It doesn't read their items.
- `unmark` only needs the mark, so it works on retired volunteers too.

**Merging**
- The record with more items that count survives, and in a tie, the one that registered first.
- For each field, any value beats a blank, a plausible one beats one that isn't, a name with more words that aren't initials beats one with fewer, and then the value that was given last wins. A birth date isn't plausible if it's after it was given, or more than 115 years before. A field that's edited on the survivor after the approval is left alone.
- `--take FIELD=ID` gives the survivor that volunteer's value in place of the best one, even a blank, and the value keeps its age. For a merge that was already approved, or its late items, it changes nothing, with a warning. An id outside the pair is refused even then.
- A PATCH may change `updated`. So a value that's unchanged since a merge or its undo is as old as it was before that merge, on the record that it came from. If both had it, however it was typed, that's the newer, even after an undo. Any other value was given at its record's `updated`. A forgotten merge dates nothing.
- Of double sign-ups, an attended one is kept. Of double hours, the longest is kept. In a tie it's the survivor's. The others are voided and filed under the survivor, and nothing is deleted. All certificates are kept, and so are all hours outside any shift, even with the same date and length.
- A shift would drop if one record's entries of hours for it add up to more than the entry that's kept. Void entries don't count, and those with the same date and length count once. The plan has a line for each such shift, in order, and the merge is declined without `--allow-lost-hours`. Like a clash, this is only judged when the plan is shown.
- A merge doesn't ask again after its approval. Items that arrive before it ends are merged by the same rules, it finishes even if a clash has appeared, and the survivor gets the field values that were approved, even if the spare's have been edited.
- Late items are those that the spare has after its merge has ended, even void ones. Running the merge again shows a plan for them, and merges them with the usual approval, rules and refusals, under the same number. Text fields are left alone. It's declined if a later merge that isn't undone shares a volunteer with it. A forgotten merge takes none, so merging that pair exits with 1 while the spare is retired. `preview` only says that the spare is retired.
- For a shift with a late entry that counts, the spare's minutes include its earlier entries that this merge moved or voided, as they now stand. Those that staff voided or gave to someone else don't count. So a drop that was allowed is shown again if that shift gets another late entry.
- If someone voids or removes the kept item while a merge is under way, its double stays void, and staff are told to check it.
- An unfinished merge or undo holds up any other merge of its two volunteers, and any preview. A merge, an undo, a `forget` or a change to the marks waits a minute for another to end, and then gives up with exit 3. A merge or an undo also gives up after 20 batches of writes, and can be run again.
- If the server or the disk fails before a merge's approval is saved, it says `Nothing was merged.` and names no number. That includes late items, triage once staff have answered `merge`, and a failure before the plan is shown. It's about that run, so it's also said if the accounts can't be locked or read.
- A merge or an undo is only called unfinished if its account is safely on the disk and says so. If a merge had begun and that can't be confirmed, staff are sent to `history`.
- If the server refuses to cancel a write of a merge or an undo that was cut off, staff are asked whether to go on, even with `--yes`. If they do, that write could still land.
- A folder of accounts and marks belongs to one `CENTER_URL`. If the server's address changes, edit `server` in each file.

**Triage**
- It goes through the pairs that `suggest` lists at its start, in order, and lists all volunteers only once.
- Each pair is read again when its turn comes, and a record that has been merged since the start is replaced by its survivor. The pair is passed over if `suggest` wouldn't list it now, or if those two ids have been shown already. Such pairs aren't counted. That goes by ids, so if staff skip 1 and 2, and merge 1 into 3, it still asks about 2 and 3.
- It holds nothing up while it waits for an answer. So on `merge` it reads the pair again, and if any line of the plan has changed, it says so, merges nothing, and judges the pair afresh. Any `keep` and `take` still stand, if it has the same two ids. It also judges the pair afresh if `mark` is refused by then.
- It has no way to allow lost hours. That takes the `merge` command.
- Answers may be in any case. A `keep` or a `take` with an id outside the pair changes nothing, and asks again.
- A failure of the server or the disk ends it with exit 3, and without the line of counts.

**Undoing**
- Merges that share a volunteer are undone newest first.
- It asks about each item on the survivor that wasn't its own at the approval and that the merge didn't move there, and about each of its fields that has been edited. There's no default answer. If an edit is the spare's, the spare gets it and the survivor gets its old value back.
- If the merge kept an unattended sign-up for a shift that both had booked, and it's now attended or canceled, it asks about that too, after the added items. If staff don't name its first owner, the two trade their sign-ups for that shift, and the one that the merge voided counts again, by the rules below. A trade isn't reported as "Not as it was".
- A kept sign-up that was itself added since the merge is first asked about as added, since that says whether both had booked. One that came in a later merge's trade is only asked about as added, and takes the place of the one that it was traded for.
- Late items go back to the spare as they were, without a question. What the survivor has gained is still judged from the first approval. The spare's old hours come back beside the late ones, since both may be rightful, even if a late entry only repeats an old one.
- Where the spare booked a shift again after the merge took its sign-up, the newest one that's attended counts, or else the newest. The others are void, and are reported as "Not as it was". An undo voids nothing for any other reason. The newer one may have been merged or not, or be one on the survivor that staff say is the spare's. One that someone else canceled stays canceled, and takes no part.
- The newer of two sign-ups is the one that the program saw later, or the one with the higher id if it saw them together. If the server refuses to void one and staff leave it, the other comes back all the same, so that no attendance is lost.
- A moved item goes back with any corrections that were made to it since, such as a mark of attendance. One that has been deleted or given to a third person is reported, and left alone.
- A voided double stays void if its owner now has that shift by another item that they didn't have for it before, such as a new one, one that they've been given, or one whose shift was corrected. But items that counted together on the survivor when late items were approved may count together again.
- A double that someone canceled before the merge got to it stays canceled, apart from the blind spot above.
- An item that reached the survivor during the merge, and was voided by it, is asked about too. If it and an older double would give one person the same shift, only the one that the server lists first comes back.
- Two other doubles stay void, and are only reported as "Not as it was": one that someone gave back to the spare by hand, and the first spare's in a chain of two merges, if a newer item for its shift kept it void when the second was undone.
- If the server refuses to restore an item, staff are asked whether to leave it. If it refuses a volunteer's own record, the undo stops until that's put right on the server.

**Forgetting**
- `forget --before DATE` takes the merges that were first approved before the start of that day in UTC, however recent their late items or their undo. DATE may be in the future.
- It keeps such a merge, with a warning, if that merge or its undo is unfinished, or if it would have to be undone before one that's kept. Those aren't listed or counted, and it still exits with 0.
- It goes oldest first, so if it's cut off, each merge is whole or forgotten, and the whole ones can still be undone.
- All that stays of a merge is its number, the server's address, when it began, the two ids, how often it took late items, and whether it was undone. Its number is never given out again.
- `undo` of a forgotten merge exits with 1, even if it had been undone.
- Unless staff decline, it also removes any half-saved file that a killed run left in the folder.
