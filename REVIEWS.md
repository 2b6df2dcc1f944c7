# Reviews

## 2027-01-07, of 1faf7d9
I read the code, and ran the built program against a stand-in server that was written from API.md. These turned up no bug:
- Odd times, cursors, ids, names and extra fields, a URL with a path, and a server that answers 429.
- Eleven merges at once, `suggest` piped into `triage`, and accounts that are cut short or reached by a link.
- `forget`, with odd dates and with a chain of merges.
- `suggest` for 50,000 volunteers who all have one birth date, which took 25 s.
- 600 random histories of chained merges, late items and undos, with kills and failed writes. Each shift counted once after each merge. Undoing them all gave everything back, apart from doubles that a late item kept void.

### Bugs, worst first
Unless it says otherwise, volunteers 1, 2 and 3 are Ann Lee with one email, and have only the items named. "Rule" means one in NOTES.md.

**1. Merging late items loses hours without `--allow-lost-hours`.**
- Input: 2 has 180 minutes for shift 7. Run `merge 1 2 --keep 1 --yes`. Then 150 more minutes for shift 7, on the same date, are logged for 2. Run `merge 1 2 --yes`.
- Right: `Shift 7 would drop from 330 to 180 minutes.` and exit 1. Both entries were logged on one record, and late items get "the usual approval, rules and refusals" (see also rule 8). That's the answer if both are there before the first merge, or if this merge is undone and tried again.
- Got: it voids the 150 "as a double", has no line about a drop, and exits 0. Ann has 180 minutes.

**2. People who are booked at different places at once are suggested, if one booking is a late item.**
- Input: run `merge 1 2 --yes`. Then the retired 2 is booked at the Pantry from 09:00 to 12:00, and 3 at the Park at the same time. Run `suggest`, or `triage` with the answer `merge`.
- Right: 1 and 3 aren't suggested (SPEC.md, rule 2), since merge 1 says that 1 and 2 are one person. They aren't if `merge 1 2` is run again first, but nothing tells staff to do that.
- Got: `1 (Ann Lee) and 3 (Ann Lee): same name, same email`. Triage merges them with no word of a clash. After that, `merge 1 2` declines to move the late booking.

**3. An undo makes a worked shift count twice, with no warning.**
- Input: 2 has an attended sign-up for shift 7. Run `merge 1 2 --keep 1 --yes`. Then 2, whose record is now empty, gets another attended sign-up for shift 7. Run `merge 1 2 --yes`, which voids that one, and then `undo 1`.
- Right: one sign-up for shift 7 counts for 2, who never had two at once (SPEC.md: "counted exactly once"). That's the outcome if 1 was also booked for shift 7 at the start. NOTES.md only lets hours come back beside a late entry.
- Got: the undo revives the second sign-up, so both count for 2. It only prints `Merge 1 is undone: …`.

**4. An undo leaves someone without a shift that they worked, beyond the two cases that README.md allows.** In both of these, the right answer is that the old item counts again, since its owner has no other for that shift (rule 5).
- Input: 1 has 120 minutes for shift 7, and 3 has 200. Run `merge 1 2 --yes` and `merge 1 3 --yes`. The person who was 2 then logs 30 minutes for shift 7, on record 1. Run `undo 2` and answer 1, as the entry isn't 3's. Run `undo 1` and answer 2.
  Got: 1, the survivor, has no hours. `undo 2` reports the 120 as "Not as it was", while 1 still has the 30. `undo 1` takes those away, leaves the 120 void and says nothing of it.
- Input: 1 and 2 each have an attended sign-up for shift 7. Run `merge 1 2 --yes`. A third person's sign-up for shift 7 is then filed under 2 by mistake. Run `merge 1 2 --yes`, give that sign-up to its owner on the server, and run `undo 1`.
  Got: 2's own sign-up stays void, and is reported as "Not as it was".

**5. A suffix is taken for the family name.**
- Input: "Mary Jones, RN" and "Mark Patel, RN" share only a birth date. "Ann Lee, RN" and "Ann Lee" share an email, a phone and an address, and gave no birth date. Run `suggest`.
- Right: just the two Ann Lees. Jones and Patel are different family names. NOTES.md's "the last word" can be read to allow this, but it treats a suffix as no part of the name proper.
- Got: just `1 (Mary Jones, RN) and 2 (Mark Patel, RN): similar name, same birth date`. "Jr." does the same.

### Gaps for the owner to decide
I saw each of these. README.md, NOTES.md or a claim allows them, but they could hurt someone.
- **An undo doesn't ask about changes to a shared sign-up.** 1 and 2 both book shift 7 and are merged. The person who was 2 works it. After the undo, 1 has the attendance and 2 doesn't, even though staff gave the hours to 2. A cancellation also stays with 1, and 2 is booked again. Nothing is reported.
- **An undo can trade a long entry for a short one.** 2's 120 minutes are voided by the merge, and 30 more are logged for that shift. If staff say that those are 2's, 2 ends with 30. Likewise, a late booking that wasn't attended keeps an attended one void. Both are reported.
- **An undo can overcount a corrected entry.** After 180 and 150 minutes are merged with `--allow-lost-hours`, staff correct the 180 to 330. The undo revives the 150, making 480, and says nothing.
- **An undo can overwrite the spare's newer value.** The survivor's phone is edited, and then the retired spare's. If staff say that the first edit is the spare's, it replaces the second, which they're never shown.
- **Hours that are split between the two records aren't added up,** even on different dates. With 180 minutes on one and 150 the next day on the other, as for a night shift, the merge keeps 180 and shows no drop.
- **A merge can erase a clash.** 1's sign-up for shift 7 ends at 11:00 and 2's at 15:00, and 3 is elsewhere from 13:00. Once 2's is voided as a double, triage offers 3, and merges it.
- **"Run the same `merge` once more before you forget it" fails for someone who registered three times.** It's declined for the earlier merge, unless the later one is undone. `forget` then strands the late hours with no warning.
- **An item that staff agreed to leave can't be tried again.** Once the server unlocks it, `undo` only says that the merge is already undone.
- **A page has a size limit that API.md doesn't give.** One of 15 MB was read, and one of 31 MB stopped `suggest` with exit 3.

The owner has settled these already, and they happen as README.md's Limits say: hours outside a shift count twice, a clash or a second entry that arrives while `merge` waits for its y is merged unannounced, voiding the kept item during a merge leaves the shift uncounted, an undo revives a double that was canceled just before the merge's write, and the spare goes without a shift in the two cases named there.
