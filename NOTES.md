# Notes

## Rules that must always hold
These hold in triage just as in the other commands. README.md's Limits say where the program falls short of them.

1. After a merge, every shift that I worked counts exactly once: none is lost and none is doubled. Unless staff allowed it, no approved plan gives me fewer minutes for a shift than either record had, exact repeats aside.
2. I'm never suggested as a duplicate of someone who was booked at another place at the same time as me, even if a booking is still on a retired record.
3. Nothing on the server changes unless staff approved it, and nobody else's records change. What someone else changes while the command runs isn't overwritten.
4. Whatever a merge changes was written down first, so a merge that's cut off at any point can be finished or reversed. Its number, once printed, always means that merge.
5. Reversing a merge gives me back what I had, late items included. But a shift that I booked again counts once.
6. Reversing a merge never guesses whose something is. It asks about whatever was added since, and who attended or canceled a shift that we'd both booked.
7. Once staff have marked me and someone else as two people, we're never suggested, and no chain of merges puts us on one record, until that mark is removed.
8. Once my merge is forgotten, none of the names, text fields or items that were saved for it are left in the folder of accounts, apart from other merges' own copies. Forgetting changes nothing on the server, and a merge that began on the given date or later can be undone just as before.

## Other rules
These add to SPEC.md and README.md.

**The server and the folder**
- A change that's just what this program had planned is taken for its own, and one that just reverses its write is taken for a write that never landed.
- A volunteer or an item is odd if it breaks API.md, even if it's retired or void, or is an item that's listed for someone else. A birth date that's text is never odd. The message gives the volunteer's id, and the item's kind and id, as far as they can be read, and a command that it stops exits with 3. So does one that's given an unknown volunteer.
- A folder of accounts and marks belongs to one `CENTER_URL`. If the server's address changes, edit `server` in each file.
- A merge, an undo, a `forget` or a change to the marks waits a minute for another to end, and then gives up with exit 3.
- Marks and bookings follow any chain of merges that aren't undone, even forgotten ones. A merge counts from when its approval is saved until its undo has ended.

**Suggesting**
- A pair is likely if the names are the same or similar, and they share an email, a phone number, a birth date or an address. A pair with different family names needs the same given name and birth date, and one more detail. A pair with different birth dates needs the same name and email.
- Names and addresses are compared word by word, without case, accents or apostrophes, and any other punctuation counts as a space. Only a name's words may be in another order. Emails are compared without case, and phone numbers by their digits, without a country or area code that only one of them gave.
- A similar name has an initial or a shortened given name, other middle names, or a typo in a word of four letters or more. The family name is the last word, or what comes before a comma, unless only a suffix such as Jr. follows that. One name of a pair may also begin with it, with no comma.
- Places are the same only if they're spelled the same. Canceled sign-ups don't clash, and nor do shifts that only touch. A sign-up of no length lasts one minute.
- An odd sign-up on a retired record counts as its survivor's own, but nothing else that's odd there does. A merged record that the server no longer has, or that has been brought back by hand, adds no bookings. A plan for late items only compares its own two records.
- The two volunteers of a merge or an undo that's under way are left out, with a warning, since their sign-ups may be on each other's records.
- It reads every volunteer, and all the items of those in a likely pair, so odd hours or certificates leave someone out too. If a call fails or a page can't be read, nothing is suggested.
- A pair whose merge was undone is still suggested, with a warning.

**Marks**
- A mark stays on its two ids, and changes nothing on the server. Only `mark`, `unmark` and triage's `mark` change the marks.
- A plan names each mark that holds its pair apart, and that stops late items too.
- `mark` refuses the same id twice, and anyone who is unknown, odd, retired or in an unfinished merge or undo, even if the mark is there already. It doesn't read their items, so an odd item doesn't stop it. If someone has brought a spare back by hand, it's also refused while a record that they were merged into is in an unfinished one.
- `unmark` only needs the mark, so it works on retired volunteers too.

**Merging**
- The record with more items that count survives, and in a tie, the one that registered first.
- For each field, any value beats a blank, a plausible one beats one that isn't, a name with more words that aren't initials beats one with fewer, and then the value that was given last wins. A birth date isn't plausible if it's in another form, is after it was given, or is more than 115 years before. A field that's edited on the survivor after the approval is left alone.
- A value was given at its record's `updated`. But a PATCH may change that, so one that's unchanged since a merge or its undo is as old as it was before that merge, on the record that it came from, even if `--take` picked it. If both had it, however it was typed, that's the newer, even after an undo.
- `--take` changes nothing in a merge that was already approved, or its late items, and warns of that. An id outside the pair is refused even then.
- Of double sign-ups, an attended one is kept. Of double hours, the longest is kept. In a tie it's the survivor's. The others are voided and filed under the survivor. All certificates are kept. Items that arrive before the merge ends are merged by the same rules.
- A plan has a line for each shift that would drop, in order. Void entries don't count toward that. For a shift with a late entry that counts, the spare's minutes include its earlier entries that this merge moved or voided, as they now stand, but not those that staff voided or gave to someone else. So a drop that was allowed is shown again if that shift gets another late entry.
- Late items include void ones. They're merged with the usual approval, rules and refusals, and text fields are left alone. They're declined if a later merge that isn't undone shares a volunteer. `preview` only says that the spare is retired, and so does `merge` once their merge is forgotten. Both exit with 1.
- An unfinished merge or undo holds up any other merge of its two volunteers, and any preview. A merge or an undo gives up after 20 batches of writes, and can be run again.
- `Nothing was merged.` is about that run, and follows any failure of the server or the disk before its approval is saved. That includes late items, triage once staff have answered `merge`, a failure before the plan is shown, and accounts that can't be locked or read.
- A merge or an undo is only called unfinished if its account is safely on the disk and says so. If a merge had begun and that can't be confirmed, staff are sent to `history`.
- If the server refuses to cancel a write of a merge or an undo that was cut off, staff are asked whether to go on, even with `--yes`. If they do, that write could still land.

**Triage**
- It goes through the pairs that `suggest` lists at its start, in order, and lists all volunteers only once.
- Each pair is read again when its turn comes, and a record that has been merged since the start is replaced by its survivor. The pair is passed over if `suggest` wouldn't list it now, or if those two ids have been shown already. Such pairs aren't counted. That goes by ids, so if staff skip 1 and 2, and merge 1 into 3, it still asks about 2 and 3.
- A pair is judged afresh if any line of its plan has changed by the answer `merge`, or if `mark` is refused by then. Any `keep` and `take` still stand, if it has the same two ids.
- It has no way to allow lost hours. That takes the `merge` command.
- Answers may be in any case. A `keep` or a `take` with an id outside the pair changes nothing, and asks again.
- A failure of the server or the disk ends it without the line of counts.

**Undoing**
- Merges that share a volunteer are undone newest first.
- It asks about each item on the survivor that wasn't its own at the first approval and that the merge didn't move there, even one that the merge voided, and about each of its fields that has been edited. There's no default answer. If an edit is the spare's, the spare gets it and the survivor gets its old value back.
- It asks about a shared sign-up after the added items. If staff don't name its first owner, the two trade their sign-ups for that shift, and the one that the merge voided counts again, by the rules below. A trade isn't reported as "Not as it was".
- A kept sign-up that was itself added since the merge is first asked about as added, since that says whether both had booked. One that came in a later merge's trade is only asked about as added, and takes the place of the one that it was traded for.
- Late items go back to the spare as they were, without a question. If late hours were merged, the spare's old ones come back beside them, since both may be rightful, even if a late entry only repeats an old one.
- Of several sign-ups for a shift that the spare booked again, the newest that's attended counts, or else the newest. The newer of two is the one that the program saw later, or the one with the higher id if it saw them together. It may have been merged or not, or be one on the survivor that staff say is the spare's. One that someone else canceled takes no part. An undo voids nothing for any other reason.
- A moved item goes back with any corrections that were made to it since, such as a mark of attendance. One that has been deleted or given to a third person is reported, and left alone. A double that someone canceled before the merge got to it stays canceled.
- A voided double stays void if its owner now has that shift by another item that they didn't have for it before, such as a new one, one that they've been given, or one whose shift was corrected. But items that counted together on the survivor when late items were approved may count together again. If an older double and one that was added during the merge would give one person the same shift, only the one that the server lists first comes back.
- If the server refuses to restore an item, staff are asked whether to leave it. If it refuses a volunteer's own record, the undo stops until that's put right on the server.

**Forgetting**
- A merge began at its first approval, however recent its late items or its undo. DATE may be in the future.
- An old merge that's kept isn't listed or counted, and `forget` still exits with 0.
- It goes oldest first, so if it's cut off, each merge is whole or forgotten, and the whole ones can still be undone.
- The file that stays also has the server's address, and how often the merge took late items.
- `undo` of a forgotten merge exits with 1, even if it had been undone.
- Unless staff decline, it also removes any half-saved file that a killed run left in the folder.
