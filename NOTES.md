# Notes

## Open questions
- **Should `suggest` look at hours and certificates?** It does, for anyone in a likely pair, so that negative minutes leave their volunteer out. That takes three calls for each of them, where sign-ups alone would take one.
- **Should an undo give back both old and late hours for one shift?** It does, as both were the spare's and both may be rightful. If the late entry only repeats the old one, the spare then has that shift twice. The alternative is to leave the old one void and report it, as with a sign-up.
- **After an undo, is a value that both records had still as new as the newer?** It is, as after a merge. The alternative is for each record to get its own date back, since they turned out to be two people.

## Rules that must always hold
1. After a merge, every shift that I worked counts exactly once: none is lost and none is doubled.
2. I'm never suggested as a duplicate of someone who was booked at another place at the same time as me.
3. Nothing on the server changes unless staff approved it, and nobody else's records change.
4. Whatever a merge changes was written down first, so a merge that's cut off at any point can be finished or reversed.
5. Reversing a merge gives me back what I had, late items included.
6. Reversing a merge never guesses whose something is. It asks about whatever was added since.
7. What someone else changes while the command runs isn't overwritten.
8. Unless staff allowed it, no approved plan gives me fewer minutes for a shift than either record had, exact repeats aside.

## Other rules
**The server**
- It's the one in API.md. Only src/center.stet knows the routes.
- It can't say who made a change, so rules 5 to 7 have a blind spot. A change that's just what this program had planned is taken for its own, and one that just reverses its write is taken for a write that never landed. README.md lists what that does to an undo.
- A volunteer or an item is odd if it breaks API.md, even if it's retired or void, or is an item that's listed for someone else. The message gives the volunteer's id, and the item's kind and id, as far as they can be read. It stops a preview, a merge or an undo of that volunteer, with exit 3.

**Suggesting**
- A pair is likely if the names are the same or similar, and they share an email, a phone number, a birth date or an address. Case, accents, punctuation, word order, and a country or area code that only one of them gave, are ignored. A similar name has an initial or a shortened given name, other middle names, or a typo in a word of four letters or more.
- The family name is the last word, or what comes before a comma, unless only a suffix such as Jr. follows that. One name of a pair may also begin with it, with no comma.
- A pair with different family names needs the same given name and birth date, and one more detail. A pair with different birth dates needs the same name and email.
- Places are the same only if they're spelled the same. Canceled sign-ups don't clash, and nor do shifts that only touch. A sign-up of no length lasts one minute.
- The two volunteers of a merge or an undo that's under way are left out, with a warning, since their sign-ups may be on each other's records.
- It reads every volunteer, and the items of those in a likely pair. Anyone with an odd record among those is left out, with a warning. If a call fails or a page can't be read, nothing is suggested.
- A pair whose merge was undone is still suggested, with a warning.

**Merging**
- The record with more items that count survives, and in a tie, the one that registered first.
- For each field, any value beats a blank, a plausible one beats one that isn't, a name with more words that aren't initials beats one with fewer, and then the value that was given last wins. A birth date isn't plausible if it's after it was given, or more than 115 years before. A field that's edited on the survivor after the approval is left alone.
- A PATCH may change `updated`. So a value that's unchanged since a merge or its undo is as old as it was before that merge, on the record that it came from. If both had it, however it was typed, that's the newer. Any other value was given at its record's `updated`.
- Of double sign-ups, an attended one is kept. Of double hours, the longest is kept. In a tie it's the survivor's. The others are voided and filed under the survivor, and nothing is deleted. All certificates are kept, and so are all hours outside any shift, even with the same date and length.
- A shift would drop if one record's entries of hours for it add up to more than the entry that's kept. Void entries don't count, and those with the same date and length count once. The plan has a line for each such shift, in order, and the merge is declined without `--allow-lost-hours`. Like a clash, this is only judged when the plan is shown.
- A merge doesn't ask again after its approval. Items that arrive before it ends are merged by the same rules, it finishes even if a clash has appeared, and the survivor gets the field values that were approved, even if the spare's have been edited.
- Late items are those that the spare has after its merge has ended, even void ones. Running the merge again shows a plan for them, and merges them with the usual approval, rules and refusals, under the same number. Text fields are left alone. It's declined if a later merge that isn't undone shares a volunteer with it. `preview` only says that the spare is retired.
- If someone voids or removes the kept item while a merge is under way, its double stays void, and staff are told to check it.
- An unfinished merge or undo holds up any other merge of its two volunteers, and any preview. A run waits a minute for another run to end, and then gives up. It also gives up after 20 batches of writes, and can be run again.
- If the server refuses to cancel a write of a merge or an undo that was cut off, staff are asked whether to go on, even with `--yes`. If they do, that write could still land.
- A folder of accounts belongs to one `CENTER_URL`. If the server's address changes, edit `server` in each file.

**Undoing**
- Merges that share a volunteer are undone newest first.
- It asks about each item on the survivor that wasn't its own at the approval and that the merge didn't move there, and about each of its fields that has been edited. There's no default answer. If an edit is the spare's, the spare gets it and the survivor gets its old value back.
- Late items go back to the spare as they were, without a question. What the survivor has gained is still judged from the first approval. If the spare has booked a shift again, its old booking that the merge voided stays void. Its old hours come back beside the late ones, since both may be rightful.
- A moved item goes back with any corrections that were made to it since, such as a mark of attendance. One that has been deleted or given to a third person is reported, and left alone.
- A voided double stays void if its owner now has that shift by another item that they didn't have for it before, such as a new one, one that they've been given, or one whose shift was corrected. But items that counted together on the survivor when late items were approved may count together again.
- A double that someone canceled before the merge got to it stays canceled, apart from the blind spot above.
- An item that reached the survivor during the merge, and was voided by it, is asked about too. If it and an older double would give one person the same shift, only the one that the server lists first comes back.
- Two other doubles stay void, and are only reported as "Not as it was": one that someone gave back to the spare by hand, and the first spare's in a chain of two merges, if a newer item for its shift kept it void when the second was undone.
- If the server refuses to restore an item, staff are asked whether to leave it. If it refuses a volunteer's own record, the undo stops until that's put right on the server.
