# volunteer-merge
People often register twice at a volunteer center, which splits their shifts, hours and certificates between two records. This command lets staff put those together, on a server that has no merge feature. It suggests likely duplicates. For a pair that staff approve, it moves every sign-up, entry of hours and certificate (the *items*) to one record (the *survivor*), and retires the other (the *spare*). It saves an *account* of each merge, so that a mistaken one can be undone.

## Trying it
This example needs Python 3, but no real server. Run `stet build` in the project's folder, which writes the program to tmp/main. The first line below starts a small stand-in for a center's server, where Ann has registered twice, and points this shell at it. The last line stops the stand-in, which otherwise ends after half an hour.

```console
$ eval "$(python3 test/stand_in.py)"
$ tmp/main suggest
1 (Ann Lee) and 2 (A. Lee): similar name, same phone
$ tmp/main merge 1 2 --yes
Keep 1 (Ann Lee) and retire 2 (A. Lee).
  name: keep "Ann Lee", not "A. Lee"
  phone: keep "555-0101", not "555 0101"
  address: change nothing to "12 Elm St"
  void as a double: hours 2 (60 minutes on 2020-01-02)
  void as a double: sign-up 3 (Pantry on 2020-01-02 08:00 UTC, attended)
  move: hours 3 (90 minutes on 2020-01-02)
  move: certificate 1 (First aid)
Merged 2 into 1. This is merge 1.
$ tmp/main undo 1
Merge 1 is undone: 1 (Ann Lee) and 2 (A. Lee) are separate again.
$ kill $STAND_IN
```

Both records had the shift on January 2, so the merge kept one sign-up and the longer entry of hours. It *voided* their doubles, which stay on the server but don't count.

## Running it
Build it with `stet release -o out/volunteer-merge`, and keep the files in out/ together. Set `CENTER_URL` to the server's address and `CENTER_TOKEN` to its token. [API.md](API.md) says what the server has to offer.

    volunteer-merge suggest        # list likely duplicates, likeliest first
    volunteer-merge triage         # go through them, and ask what to do about each
    volunteer-merge preview 1 2    # show what merging volunteers 1 and 2 would do
    volunteer-merge merge 1 2      # show the same, ask, and merge them
    volunteer-merge history        # list past merges, with their numbers
    volunteer-merge undo 1         # reverse merge 1, asking whose each later change is
    volunteer-merge mark 1 2       # record that 1 and 2 are two people
    volunteer-merge unmark 1 2     # remove that mark
    volunteer-merge marks          # list the marks
    volunteer-merge forget --before 2026-03-02   # erase the personal details of older merges

`merge` takes `--keep ID` to choose the survivor, `--yes` to approve without being asked, and `--allow-clash` to merge two records that were booked at different places at once (a *clash*).

`merge` and `preview` take `--take FIELD=ID`, as in `--take address=1`, to give the survivor that volunteer's value, even a blank. The fields are `name`, `email`, `phone`, `address`, `birth_date` and `emergency_contact`.

`triage` shows each suggestion with its plan, and takes `merge`, `mark`, `keep ID`, `take FIELD=ID`, `skip` or `quit`. Other commands can run while it waits. If the plan has changed by the time that you answer `merge`, it's shown again.

A mark keeps two people out of the suggestions and stops their merge, whatever the options, until it's removed. It does the same for any records that they're merged into.

A shift keeps just one entry of hours. If a record has several that add up to more, the plan says `Shift 7 would drop from 330 to 180 minutes.` and `merge` declines. Correct the entries on the server, or add `--allow-lost-hours`.

If a merge or an undo is cut off, run it again to finish it. An unfinished merge can also be undone. One that fails before its approval is saved says `Nothing was merged.` and has no number, so run it again with the same options.

If items reach the retired spare later (*late items*), run the same `merge` again. It shows a plan for them, asks, and adds them to that merge, so its undo gives them back too. Late hours are added to what the spare had for that shift, so they may need `--allow-lost-hours`. Until they're moved, its bookings count as the survivor's when a clash is looked for.

If the spare booked a shift again after the merge took its sign-up, an undo lets the newer one count, unless only the older is attended. The other is void, and is reported as "Not as it was".

If both had booked a shift, and the sign-up that was kept has since been attended or canceled, an undo prints `Changed since the merge:` and asks whose it is. Name the one who came or canceled, and the other gets the remaining sign-up.

Accounts and marks are JSON files in `MERGE_ACCOUNTS`, or else in ~/.local/share/volunteer-merge. They hold personal details, so only their owner can read them. **Run every merge for a server from the same folder, and back it up:** it's the only way to undo one, the only record of the marks, and what keeps two merges from running at once.

If a volunteer or an item breaks API.md, other than by the form of a birth date, the message says which. `suggest` and `triage` warn and leave that volunteer out, and a preview, a merge or an undo stops until it's put right on the server.

The exit code is 0 if it's done, 1 if the command or the person running it declined, 2 for a wrong option or setting, and 3 if the server or the disk failed.

## Forgetting old merges
`forget --before DATE` lists the merges that began before that day in UTC, undone or not, and asks, unless you add `--yes`. It then erases the names, text fields and items from their accounts. It makes no call to the server, and if it's cut off, run it again.

**It can't be taken back.** For each merge that's forgotten, you give up:
- **Its undo.** If they were two people after all, you have to separate them by hand, with no record of whose each item was or of the values that the merge replaced. An earlier undo stands.
- **Its late items.** Whatever reaches the retired spare stays there, even if it has arrived already. So run the same `merge` once more before you forget it. Afterward, someone has to move them, or bring the spare back, on the server.
- **The age of its values.** They count as given when their record was last updated, so in a later merge an old phone number may beat a newer one. `--take` overrides that.
- **The warning that it was undone.** `suggest` lists the pair like any other, so if they're two people, `mark` them.
- **Its line in `history`.** Its number is never used again.

A small file stays for each, with its number, when it began, the two ids and how it ended, so that marks still hold. Don't delete it. Other merges keep their own copies of a person's details, and so do the server and **your backups of the folder**.

An old merge is kept, with a warning, while it or its undo is unfinished. Finish or undo it, and run `forget` again. It's also kept if it would have to be undone before another that's kept, which only happens if the clock was wrong.

## Limits
**The server**
- It has to keep to API.md, and there are two limits that API.md doesn't give. A page of 15 MB is read, but one of 31 MB, or one that takes 11 seconds, stops the command with exit 3.

**`suggest` and `triage`**
- A title is taken for the given name, and a suffix for the family name. So "Mr. John Smith" is similar to "Mrs. Mary Smith", and "Mary Jones, RN" to "Mark Patel, RN", but neither "Dr. Ann Lee" nor "Ann Lee, RN" matches "Ann Lee".
- Punctuation splits a word, and the order of an address's words counts. So "Al-Hassan" differs from "Alhassan", "P.O. Box 12" from "PO Box 12", and "Apt 4, 12 Elm St" from "12 Elm St, Apt 4".
- A birth date in another form than 1990-02-28 is ignored with no warning, so it can't tell a father from his son.
- A merge can hide a third registration, if the only detail that it shared was a value that lost. It can also erase a clash, if the double that it voids was the longer booking.
- The warning that a pair's merge was undone doesn't follow either of them into a later merge.
- Each turn of `triage` reads all the accounts, which takes about a tenth of a second with 11 MB of them.

**`preview` and `merge`**
- Hours outside any shift are all kept, so work that was logged on both records counts twice.
- A shift's hours can shrink with no warning. Those that are split between the two records aren't added up, even on different dates, and two equal entries on one record and date count as one.
- The worse value can win, so check the plan and use `--take`. A newer "555-2233" replaces "+1 212 555 2233", a newer "Mrs. Lee" replaces "Ann Lee", "JOSE DIAZ" is kept over a newer "José Díaz", and a birth date of "n/a" beats a blank.
- A field that's changed after a merge and then changed back counts as unchanged, and so as old as it was.
- A merge doesn't ask again after its approval, even if a clash or a second entry of hours appears, or the spare's fields are edited. If someone voids the item that was kept, the shift is left uncounted, with a warning.
- If the server always refuses one item, the merge can't finish, though it can be undone.
- A `merge` that's left at its question holds up everyone else's, which give up after a minute.

**`undo`**
- The server can't say who made a change, so someone else's can be taken for the program's own. An undo:
  - revives a double of the survivor's that someone canceled between the merge's read and its write, or whose write was the very one that the merge was cut off at;
  - revives a double a second time if someone canceled it again while the undo was unfinished;
  - takes back, without a question, a field value or an item of the spare's that someone gave to the survivor by hand while the merge was cut off.
- It leaves the spare without a shift, and only reports "Not as it was", if someone gave its voided double back to it by hand, or switched which of two doubles counts.
- In a chain of two merges, a double stays void for good if a newer item for its shift kept it void when the second was undone. That can leave the first spare or the survivor without the shift, and for the survivor, the last undo says nothing of it.
- A voided entry of hours stays void if its owner gets a new one for that shift, even a shorter one. That includes late hours on the spare that were never merged. It's reported as "Not as it was", but can cost minutes.
- If staff corrected the kept entry to include its double's minutes, the double still comes back, and those minutes count twice with no warning.
- It gives the attendance of a shared shift to just one of the two. If both came, mark the other on the server afterward.
- If the spare got a late sign-up for one of the survivor's shifts, the undo only asks about an attendance that was marked after that was merged. Any other stays with the survivor, though the spare may have been the one who came.
- If the server won't void the spare's second sign-up for a shift, and you agree to leave it, the other still comes back, so that no attendance is lost. Both may then count.
- An item that you agreed to leave can't be tried again, once the undo has ended.
- An edit that you say is the spare's replaces any that was made to the retired spare's own field, which you aren't shown.
- If it writes to a record on a server that then sets `updated`, an edit that was made since the merge looks newer than it is in a later merge.

**`mark` and `forget`**
- A mark only binds this program, from the version that added marks. It doesn't stop anyone from moving items on the server by hand.
- Two who are separated by hand after their merge was forgotten stay one for marks, so a mark on the spare holds the survivor apart too.
- You can't merge late items before forgetting, if a later merge shares a volunteer and isn't undone. `forget` then leaves them on the spare with no warning.
- `forget` replaces files, and doesn't wipe the disk blocks that they were in.

**Earlier builds**
- Those from before an undo asked about shared shifts can't read the accounts that this one saves, and stop with exit 3.
- Their accounts don't say which items were late, so an undo goes by the order in which they were first seen. If such a merge took late items, two sign-ups that the spare always had for one shift may be taken for a shift that it booked again. One that it booked again before the merge had ended is missed.

## What's proved
These rules are proved of what the program decides from what it has read. They suppose that the server keeps to API.md, and that nobody else makes a change that looks just like the program's own.

- **Each shift counts once.** Combining two histories leaves no doubles, and loses no booking, no attendance and no shift's longest entry. A merge only ends once a fresh read shows every item with the survivor, and no doubles.
- **Lost hours need permission.** Without `--allow-lost-hours`, no plan is approved that leaves a shift with fewer minutes than either record had, counting exact repeats once.
- **People who clash aren't suggested.** Neither `suggest` nor `triage` offers two who are booked at different places at once.
- **A merge needs approval.** It only begins once staff have been shown its plan and said yes, or given `--yes`. It only changes those two volunteers and their items, though that includes items which arrive after the plan is shown.
- **Changes are written down first.** A merge's account is saved with each change before that's sent, and every write names the version that was read. A new merge's number is higher than any saved one.
- **An undo gives items back.** If nobody else has changed or added an item, its plan puts each one back exactly as it was. Otherwise, it's proved to take back from the survivor what the merge moved, unless staff traded or left it, but not that everyone gets each shift back.
- **An undo asks first.** It asks about the survivor's added items and edited fields, and about a shared sign-up that has been attended or canceled. It only records the owner that staff type.
- **Marks hold.** No pair is suggested, and no merge is begun or given late items, while a mark holds it apart, through any chain of merges.
- **Forgetting takes just what staff approved.** It only forgets a merge that has ended and began before the date, and saves it with no name, text field or item. It makes no call to the server.

## What's only tested
The rest is tested against a fake server, with generated histories, lost calls, kills, power cuts, failing disks and runs at the same time. That includes:
- That the program reads every item, account and mark, and that its calls, files and printed lines say what it decided.
- That an account stays right, as the rules for undoing suppose: after a cut-off, in which sign-ups it notes as shared, and once anyone else has added or changed an item, as with late items.
- That a merge or an undo which was cut off does finish, and that runs keep out of each other's way.
- Which registrations look alike, which record and values win, and the order in which merges may be undone.
- That no other file in the folder keeps a forgotten merge's details.

The built program is also run against the stand-in, with 50,000 volunteers and a pair that has 12,000 items. **It has never been run against a real center's server.**
