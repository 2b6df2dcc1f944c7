# volunteer-merge
People often register twice at a volunteer center, which splits their shifts, hours and certificates between two records. This command lets staff put those together, on a server that has no merge feature. It suggests likely duplicates. For a pair that staff approve, it moves every sign-up, entry of hours and certificate (the *items*) to one record (the *survivor*), and retires the other (the *spare*). It saves an *account* of each merge, so that a mistaken one can be undone.

## Trying it
This example needs Python 3, but no real server. Run `stet build` in the project's folder, which writes the program to tmp/main. The first line below starts a small stand-in for a center's server, where Ann has registered twice, and points this shell at it. The last line stops the stand-in, which otherwise ends after half an hour.

```console
$ eval "$(python3 test/stand_in.py)"
$ tmp/main suggest
1 (Ann Lee) and 2 (A. Lee): similar name, same phone
$ tmp/main merge 1 2 --yes
Keep 1 (Ann Lee) and retire 2 (A. Lee).
  name: keep "Ann Lee", not "A. Lee"
  phone: keep "555-0101", not "555 0101"
  address: change nothing to "12 Elm St"
  void as a double: hours 2 (60 minutes on 2020-01-02)
  void as a double: sign-up 3 (Pantry on 2020-01-02 08:00 UTC, attended)
  move: hours 3 (90 minutes on 2020-01-02)
  move: certificate 1 (First aid)
Merged 2 into 1. This is merge 1.
$ tmp/main undo 1
Merge 1 is undone: 1 (Ann Lee) and 2 (A. Lee) are separate again.
$ kill $STAND_IN
```

Both records had the shift on January 2, so the merge kept one sign-up and the longer entry of hours. It *voided* their doubles, which stay on the server but don't count.

## Running it
Build it with `stet release -o out/volunteer-merge`, and keep the files in out/ together. Set `CENTER_URL` to the server's address and `CENTER_TOKEN` to its token. [API.md](API.md) says what the server has to offer.

    volunteer-merge suggest        # list likely duplicates, likeliest first
    volunteer-merge triage         # go through them, and ask what to do about each
    volunteer-merge preview 1 2    # show what merging volunteers 1 and 2 would do
    volunteer-merge merge 1 2      # show the same, ask, and merge them
    volunteer-merge history        # list past merges, with their numbers
    volunteer-merge undo 1         # reverse merge 1, asking whose each later change is
    volunteer-merge mark 1 2       # record that 1 and 2 are two people
    volunteer-merge unmark 1 2     # remove that mark
    volunteer-merge marks          # list the marks
    volunteer-merge forget --before 2026-03-02   # erase the personal details of older merges

`merge` takes `--keep ID` to choose the survivor, `--yes` to approve without being asked, and `--allow-clash` to merge two records that were booked at different places at once.

`merge` and `preview` take `--take FIELD=ID`, as in `--take address=1`, to give the survivor that volunteer's value, even a blank. The fields are `name`, `email`, `phone`, `address`, `birth_date` and `emergency_contact`.

`triage` shows each suggestion with its plan, and takes `merge`, `mark`, `keep ID`, `take FIELD=ID`, `skip` or `quit`. Other commands can run while it waits. If the plan has changed by the time that you answer `merge`, it's shown again.

A mark keeps two people out of the suggestions and stops their merge, whatever the options, until it's removed. It does the same for any records that they're merged into.

A shift keeps just one entry of hours. If a record has several that add up to more, the plan says `Shift 7 would drop from 330 to 180 minutes.` and `merge` declines. Correct the entries on the server, or add `--allow-lost-hours`.

If a merge or an undo is cut off, run it again to finish it. An unfinished merge can also be undone. One that fails before its approval is saved says `Nothing was merged.` and has no number, so run it again with the same options.

If items reach the retired spare later, run the same `merge` again. It shows a plan for them, asks, and adds them to that merge, so its undo gives them back too. Late hours are added to what the spare had for that shift, so they may need `--allow-lost-hours`. Until they're moved, its bookings count as the survivor's when a clash is looked for.

If the spare booked a shift again after the merge took its sign-up, an undo lets the newer one count, unless only the older is attended. The other is void, and is reported as "Not as it was".

If both had booked a shift, and the sign-up that was kept has since been attended or canceled, an undo prints `Changed since the merge:` and asks whose it is. Name the one who came or canceled, and the other gets the remaining sign-up.

Accounts and marks are JSON files in `MERGE_ACCOUNTS`, or else in ~/.local/share/volunteer-merge. They hold personal details, so only their owner can read them. **Run every merge for a server from the same folder, and back it up:** it's the only way to undo one, the only record of the marks, and what keeps two merges from running at once.

If a volunteer or an item breaks API.md, the message says which. `suggest` and `triage` warn and leave that volunteer out, and a preview, a merge or an undo stops until it's put right on the server.

The exit code is 0 if it's done, 1 if the command or the person running it declined, 2 for a wrong option or setting, and 3 if the server or the disk failed.

## Forgetting old merges
`forget --before DATE` lists the merges that began before that day in UTC, undone or not, and asks, unless you add `--yes`. It then erases the names, text fields and items from their accounts. It makes no call to the server, and if it's cut off, run it again.

**It can't be taken back.** For each merge that's forgotten, you give up:
- **Its undo.** If they were two people after all, you have to separate them by hand, with no record of whose each item was or of the values that the merge replaced. An earlier undo stands.
- **Its late items.** Whatever reaches the retired spare stays there, even if it has arrived already. So run the same `merge` once more before you forget it. Afterward, someone has to move them, or bring the spare back, on the server.
- **The age of its values.** They count as given when their record was last updated, so in a later merge an old phone number may beat a newer one. `--take` overrides that.
- **The warning that it was undone.** `suggest` lists the pair like any other, so if they're two people, `mark` them.
- **Its line in `history`.** Its number is never used again.

A small file stays for each, with its number, when it began, the two ids and how it ended, so that marks still hold. Don't delete it. Other merges keep their own copies of a person's details, and so do the server and **your backups of the folder**.

An old merge is kept, with a warning, while it or its undo is unfinished. Finish or undo it, and run `forget` again. It's also kept if it would have to be undone before another that's kept, which only happens if the clock was wrong.

## Limits
- It only works with a server that keeps to API.md.
- That server can't say who made a change, so someone else's can be taken for the program's own. An undo:
  - revives a double of the survivor's that someone canceled between the merge's read and its write, or whose write was the very one that the merge was cut off at;
  - revives a double a second time if someone canceled it again while the undo was unfinished;
  - takes back, without a question, a field value or an item of the spare's that someone gave to the survivor by hand while the merge was cut off.
- Hours outside any shift are all kept, so work that was logged on both records counts twice.
- A merge doesn't ask again after its approval, even if a clash or a second entry of hours appears, or the spare's fields are edited. If someone voids the item that was kept, the shift is left uncounted, with a warning.
- An undo leaves the spare without a shift, and only reports "Not as it was", in two cases. One is a double that someone gave back to the spare by hand. The other is the first spare's double in a chain of two merges, if a newer item for its shift kept it void when the second was undone.
- An undo gives the attendance of a shared shift to just one of the two. If both came, mark the other on the server afterward.
- If the server won't void the spare's second sign-up for a shift, and you agree to leave it, both may count.
- A field that's changed after a merge and then changed back counts as unchanged, and so as old as it was.
- A mark only binds this program, from the version that added marks. It doesn't stop anyone from moving items on the server by hand.
- `forget` replaces files, and doesn't wipe the disk blocks that they were in.
- Earlier builds can't read the accounts that this one saves, and stop with exit 3.
- Their accounts don't say which items were late, so an undo goes by the order in which they were first seen. If such a merge took late items, two sign-ups that the spare always had for one shift may be taken for a shift that it booked again. One that it booked again before the merge had ended is missed.
- Each turn of `triage` reads all the accounts, which takes about a tenth of a second with 11 MB of them.

## What's proved
The numbers are those of the rules in NOTES.md. Only the part of each rule that's given here is proved, and REVIEWS.md has cases in which the rest fails. Several rules share these gaps:
- They suppose that the server keeps to API.md.
- They're about what the program decides from what it has read. It's only tested that it reads every account and mark in the folder, that a merge or an undo reads every item, and that a PATCH, a saved file or a printed line says what was decided.
- Rules 5 and 6 go by the account's record of whose each item was, of what was moved and voided, and of which sign-ups were kept for a double or booked again. Once anyone else has added or changed an item, it's only tested that a merge keeps that record right. That includes any merge of late items.
- Rules 5 to 7 don't cover someone else's change that looks just like one which the program had planned (see Limits).

1. **Each shift counts once.** Combining two histories leaves no shift with two sign-ups or two entries of hours. It loses no booking, no attendance and no shift's longest entry, and it only voids an item that has a double. A merge's writing only ends in success once a fresh read shows the survivor active, the spare retired, every item with the survivor and no doubles. `merge` never exits with 0 if its latest read shows an item with the spare.
2. **Records that clash aren't suggested.** Two records clash if they're booked at different places at the same moment.
   - `suggest` only prints a pair after fetching each record's sign-ups and finding no clash. No sign-up on a fetched page is left out, and each line begins with the two who were checked. That includes the sign-ups on each record that was merged into them, through any chain, unless it's gone or active again. Telling that from the server's answer is only tested.
   - Every likely pair with no clash is printed, unless a mark holds it apart, or one of the two is in a merge or an undo that's under way, or has a record or an item that breaks API.md. Which records break it, and the warnings, are only tested.
3. **Only what staff approved changes.**
   - A merge only goes ahead after a typed yes, a `--yes`, the answer `merge` in triage, or from the saved account of an unfinished one. `suggest`, `preview`, `history`, `mark`, `unmark`, `marks` and `forget` send no changes.
   - If the two were booked at different places at once when the plan was shown, it also needs `--allow-clash`. For a new merge, that includes the bookings on their retired records.
   - Late items need the same approval, after a line for each item that would change. They join the saved account of their merge, only if no later merge that isn't undone shares a volunteer with it, and no text field is written for them.
   - It's of the two volunteers that staff named. Before they're asked about a new merge, they get a line for the survivor and for each field and item that would change. The account has that survivor, spare and field changes, and the merge writes no other text field. Items are planned again from each read, so later arrivals are merged without being shown.
   - The plan of a new merge leaves the survivor with each value that `--take` picked, and gives it no other blank. Reading the option is only tested.
   - An undo works on the account whose number was given.
   - Every change is to one of the account's two volunteers, or to an item that one of them had at the latest read, and gives nothing to anyone else. The only other writes are empty PATCHes, for what the account lists as in flight.
4. **It's written down first.** No change is sent until the account has been saved, and a merge's account names each move, void and new field value before it's sent. Each write waits for the one before it to land. Before a later run plans anything, it cancels the write that may still be on its way, with an empty PATCH. If the server refuses that, it only goes on after a typed yes.
5. **An undo gives back what the merge moved.**
   - If nobody else has changed or added an item, the undo's plan puts each one back exactly as it was, wherever the merge or the undo was cut off. After a cut-off, the program takes it that the write which it canceled, and those after it, never landed. That's only tested, and so is that the account notes no attended sign-up as one to ask about.
   - Whatever others have done, it only ends once a fresh read shows the spare active, no moved item with the survivor unless it was traded, and each of the survivor's fields either as it was or with an edit that staff said is its own. A double that the merge voided only stays void on the survivor if another of its items counts for that shift, even a shorter one. The exception is an item that the server refused, and that staff agreed to leave.
   - If others have changed or added items, it isn't proved that the spare gets each shift back, or that everyone does once a chain of merges is undone. They may not (see Limits and REVIEWS.md).
   - It only voids a sign-up of the spare's, for a shift that's noted as booked again, and its plan then leaves the spare another for that shift, which is attended if that one was. It doesn't end while a sign-up that's so noted counts beside another of the spare's, unless staff agreed to leave one. That it's the newer which counts is only tested.
   - It never revives an item for someone who, at the latest read, has that shift by another, with two exceptions. One is if each of the two counted for that person when the merge first saw it, so old hours and late ones can both come back. The other is if both counted on the survivor when late items were approved.
6. **An undo asks about added items, shared shifts and edited fields.**
   - Before it plans a change or ends, it asks about each item on the survivor that wasn't its own at the approval or moved there by the merge, and about each field whose value is neither the old one nor the merge's. It also asks about each sign-up on the survivor that's noted as kept for both, and is now attended or canceled. It asks about no other change to an item.
   - An owner is only ever recorded from the id that staff typed in answer to that question.
   - An item only changes hands if the merge took it from the spare, staff said that it's the spare's, or it's traded because of their answer, and the undo doesn't end until it has or staff have agreed to leave it. The spare only gets a field value that staff said is its own, and does get it unless its own field has changed since that answer.
7. **No write is blind.** Each change is made from an item or a volunteer exactly as it was at the latest read, and its PATCH has that version in `If-Match`. There's no other way for the program to write to the server.
8. **No shift drops below either record's minutes.** Without `--allow-lost-hours`, a plan is only approved if it leaves each shift with at least the minutes that either record had when the plan was shown, counting exact repeats once. For a shift with a late entry, the spare's minutes include those that the account says the merge took from it. The two records' minutes aren't added together. That no other plan is declined for this, and the lines that name the shifts, are only tested.
9. **Two people stay two.**
   - No pair is suggested, and no merge is begun or given late items, if a mark holds it apart as of the latest read of the marks and the accounts. That follows chains of any length. Any other merge leaves two marked people on separate records, if they were before.
   - Forgetting a merge leaves each mark holding apart just the pairs that it did.
   - No mark is made that holds apart the two of an unfinished merge.
   - `mark` and `unmark` save just that one change. Nothing else changes the marks, apart from the answer `mark` in triage.
10. **Triage keeps those rules.**
    - It lists the volunteers at most once. It only asks about two whom it has just read again, who have no clash, whom no mark holds apart, and who were in no merge or undo meanwhile.
    - It only merges after the answer `merge`, once the pair has passed those checks again, and if the plan from that fresh read has the very lines that it last showed. It never allows a clash or lost hours.
    - Its merges are written down and sent by the same code as any other, so rules 1, 4, 5 and 7 cover them.
11. **A forgotten account has no details.** All that `forget` saves is accounts with no name, text field or item, and it only succeeds once it has saved one for each merge that began before the date. The exceptions are a merge that's unfinished or half undone, and one that would have to be undone before another that's kept. A forgotten merge is never undone or given late items, and its number is never given out again. That no other file still has the details is only tested.
12. **Forgetting takes nothing else.** It makes no call to the server. It only forgets a merge that began before the date and has ended, after showing its line, and after a typed yes or a `--yes`. It never forgets one that would have to be undone before another that it keeps. That the undo then works as before is only tested.
13. **A number means one merge.** A new merge's number is higher than any in the accounts that were read, and a merge only succeeds once its account is saved under that number. Once it has sent a change, its failure is never reported as `Nothing was merged.` That it's only called unfinished if `history` agrees is only tested.

## What's checked as it runs
- The server sent the volunteer that was asked for, listed only that volunteer's items, and gave no shift an end before its start.
- The marks and each account are for this server, and an account is filed under its own number.

## What's only tested
- The routes, the bodies of the PATCHes, following a page's cursor, and reading a volunteer's items for a merge or an undo. Generated histories and fields are merged, counted and undone against a fake server, cut off at generated points.
- That a saved account, or the saved marks, read back the same.
- That a change to the marks is all or nothing after a kill, a power cut or a failing disk, and that marks, merges and triages which run at once keep out of each other's way.
- That each merge is whole or forgotten after a kill, a power cut or a failing disk, that a second `forget` does the rest and removes any half-saved copy, and that it keeps out of the way of other runs. Generated merges, undos and dates are compared with a model.
- That a forgotten merge is left out of `history`, dates no value and raises no warning.
- Which pairs triage asks about and in what order, its counts, `keep` and `take`, and that it holds nothing up while it waits. Generated answers are compared with a model, and so are generated marks, merges and undos.
- That a merge or an undo does finish, and a merge can be undone, after a lost or late call, a kill, a power cut or a failing disk, with someone else's edit between a read and a write, with a second run at the same time, and on a server that takes as few as two writes from each run.
- That an undo gives late items back exactly as they were, apart from a shift that was booked again, along with the survivor's own entries that merging them voided.
- Which sign-ups a merge notes as kept for both, that a traded double counts again for the spare, following a trade through a chain of merges, and undoing what earlier builds saved. Generated bookings, changes and late hours are compared with models.
- That a double which someone cancels ahead of a cut-off merge stays canceled.
- Which registrations look alike, which record survives, which field values win and how old each is, the order in which merges may be undone, and the wording of what's printed.
- The built program, against a stand-in server with 50,000 volunteers, a pair that has 8,000 items and 4,000 late ones, an undo that trades 2,000 shifts, a triage of 497 pairs, and forgetting its merges. It has never been run against a real center's server.
