# Reviews
Each review describes the program as it was then. Bugs 1, 2, 3, 6 and 7 have since been mended, and so have the gaps about a shared sign-up and about a late booking that kept an attended one void.

## 2027-01-07, of 1faf7d9
I read the code, and ran the built program against a stand-in server that was written from API.md. These turned up no bug:
- Odd times, cursors, ids, names and extra fields, a URL with a path, and a server that answers 429.
- Eleven merges at once, `suggest` piped into `triage`, and accounts that are cut short or reached by a link.
- `forget`, with odd dates and with a chain of merges.
- `suggest` for 50,000 volunteers who all have one birth date, which took 25 s.
- 600 random histories of chained merges, late items and undos, with kills and failed writes. Each shift counted once after each merge. Undoing them all gave everything back, apart from doubles that a late item kept void.

### Bugs, worst first
Unless it says otherwise, volunteers 1, 2 and 3 are Ann Lee with one email, and have only the items named. "Rule" means one in NOTES.md.

**1. Merging late items loses hours without `--allow-lost-hours`.**
- Input: 2 has 180 minutes for shift 7. Run `merge 1 2 --keep 1 --yes`. Then 150 more minutes for shift 7, on the same date, are logged for 2. Run `merge 1 2 --yes`.
- Right: `Shift 7 would drop from 330 to 180 minutes.` and exit 1. Both entries were logged on one record, and late items get "the usual approval, rules and refusals" (see also rule 8). That's the answer if both are there before the first merge, or if this merge is undone and tried again.
- Got: it voids the 150 "as a double", has no line about a drop, and exits 0. Ann has 180 minutes.

**2. People who are booked at different places at once are suggested, if one booking is a late item.**
- Input: run `merge 1 2 --yes`. Then the retired 2 is booked at the Pantry from 09:00 to 12:00, and 3 at the Park at the same time. Run `suggest`, or `triage` with the answer `merge`.
- Right: 1 and 3 aren't suggested (SPEC.md, rule 2), since merge 1 says that 1 and 2 are one person. They aren't if `merge 1 2` is run again first, but nothing tells staff to do that.
- Got: `1 (Ann Lee) and 3 (Ann Lee): same name, same email`. Triage merges them with no word of a clash. After that, `merge 1 2` declines to move the late booking.

**3. An undo makes a worked shift count twice, with no warning.**
- Input: 2 has an attended sign-up for shift 7. Run `merge 1 2 --keep 1 --yes`. Then 2, whose record is now empty, gets another attended sign-up for shift 7. Run `merge 1 2 --yes`, which voids that one, and then `undo 1`.
- Right: one sign-up for shift 7 counts for 2, who never had two at once (SPEC.md: "counted exactly once"). That's the outcome if 1 was also booked for shift 7 at the start. NOTES.md only lets hours come back beside a late entry.
- Got: the undo revives the second sign-up, so both count for 2. It only prints `Merge 1 is undone: …`.

**4. An undo leaves someone without a shift that they worked, beyond the two cases that README.md allows.** In both of these, the right answer is that the old item counts again, since its owner has no other for that shift (rule 5).
- Input: 1 has 120 minutes for shift 7, and 3 has 200. Run `merge 1 2 --yes` and `merge 1 3 --yes`. The person who was 2 then logs 30 minutes for shift 7, on record 1. Run `undo 2` and answer 1, as the entry isn't 3's. Run `undo 1` and answer 2.
  Got: 1, the survivor, has no hours. `undo 2` reports the 120 as "Not as it was", while 1 still has the 30. `undo 1` takes those away, leaves the 120 void and says nothing of it.
- Input: 1 and 2 each have an attended sign-up for shift 7. Run `merge 1 2 --yes`. A third person's sign-up for shift 7 is then filed under 2 by mistake. Run `merge 1 2 --yes`, give that sign-up to its owner on the server, and run `undo 1`.
  Got: 2's own sign-up stays void, and is reported as "Not as it was".

**5. A suffix is taken for the family name.**
- Input: "Mary Jones, RN" and "Mark Patel, RN" share only a birth date. "Ann Lee, RN" and "Ann Lee" share an email, a phone and an address, and gave no birth date. Run `suggest`.
- Right: just the two Ann Lees. Jones and Patel are different family names. NOTES.md's "the last word" can be read to allow this, but it treats a suffix as no part of the name proper.
- Got: just `1 (Mary Jones, RN) and 2 (Mark Patel, RN): similar name, same birth date`. "Jr." does the same.

### Gaps for the owner to decide
I saw each of these. README.md, NOTES.md or a claim allows them, but they could hurt someone.
- **An undo doesn't ask about changes to a shared sign-up.** 1 and 2 both book shift 7 and are merged. The person who was 2 works it. After the undo, 1 has the attendance and 2 doesn't, even though staff gave the hours to 2. A cancellation also stays with 1, and 2 is booked again. Nothing is reported.
- **An undo can trade a long entry for a short one.** 2's 120 minutes are voided by the merge, and 30 more are logged for that shift. If staff say that those are 2's, 2 ends with 30. Likewise, a late booking that wasn't attended keeps an attended one void. Both are reported.
- **An undo can overcount a corrected entry.** After 180 and 150 minutes are merged with `--allow-lost-hours`, staff correct the 180 to 330. The undo revives the 150, making 480, and says nothing.
- **An undo can overwrite the spare's newer value.** The survivor's phone is edited, and then the retired spare's. If staff say that the first edit is the spare's, it replaces the second, which they're never shown.
- **Hours that are split between the two records aren't added up,** even on different dates. With 180 minutes on one and 150 the next day on the other, as for a night shift, the merge keeps 180 and shows no drop.
- **A merge can erase a clash.** 1's sign-up for shift 7 ends at 11:00 and 2's at 15:00, and 3 is elsewhere from 13:00. Once 2's is voided as a double, triage offers 3, and merges it.
- **"Run the same `merge` once more before you forget it" fails for someone who registered three times.** It's declined for the earlier merge, unless the later one is undone. `forget` then strands the late hours with no warning.
- **An item that staff agreed to leave can't be tried again.** Once the server unlocks it, `undo` only says that the merge is already undone.
- **A page has a size limit that API.md doesn't give.** One of 15 MB was read, and one of 31 MB stopped `suggest` with exit 3.

The owner has settled these already, and they happen as README.md's Limits say: hours outside a shift count twice, a clash or a second entry that arrives while `merge` waits for its y is merged unannounced, voiding the kept item during a merge leaves the shift uncounted, an undo revives a double that was canceled just before the merge's write, and the spare goes without a shift in the two cases named there.

## 2027-01-07, a second review, of 0b9a90f
The code hasn't changed since the review above, so its bugs are still open. I read the code, and tried what that review didn't, with the built program and a stand-in server. These turned up no bug:
- Undoing and forgetting accounts that two earlier builds saved, both finished and cut off.
- Answers of 302, 401 and 403, a limit of 20 calls a second, pages that overlap, and a write that arrives after the undo.
- Saving and undoing with times in the years 0 and 9999 and a leap second, and answers that are too long.
- 3,000 accounts (triage took 0.3 s a pair), a pair with 40,000 items (3 s to merge), and 1,000 identical registrations.

### Bugs, worst first
Unless it says otherwise, volunteers 1, 2 and 3 are Ann Lee with one email, were registered and updated in order of id, and have only the items named.

**6. An undo doubles a worked shift if the spare has a late sign-up that was never merged.** It has the outcome of bug 3, but needs no second `merge`, and nothing is voided or revived.
- Input: 2 has an attended sign-up for shift 7. Run `merge 1 2 --keep 1 --yes`. Then 2, whose record is now empty, gets another attended sign-up for shift 7. Run `undo 1`.
- Right: the shift counts once for 2, who never had two at once, or staff are asked or told (SPEC.md: "counted exactly once", and "asks about anything added since"). NOTES.md only lets hours come back beside a late entry.
- Got: both sign-ups count for 2. It only prints `Merge 1 is undone: …`, and exits 0.

**7. A merge that fails just after its approval is given a number, but doesn't exist.**
- Input: run `merge 1 2 --keep 2 --take phone=1`, where each has a phone, and answer y. The server answers 503 from then on, until the command has ended. Volunteers 3 and 4 are both Bo Li.
- Right: it prints ``Merge 1 isn't finished. To finish it, run `volunteer-merge merge 2 1`.`` So that command should finish the approved plan, and `undo 1` should reverse it (README.md, and NOTES.md: "A merge counts from its approval"). Or else it should say that nothing was merged.
- Got: after that message, `history` prints `No merges yet.` The command that it names offers a new plan, the opposite of the approved one: it keeps 1, with 2's phone. If `merge 3 4 --yes` is run first, that becomes merge 1, and `undo 1`, meant for the Ann Lees, separates the Bo Lis without a question.
- The same happens for late items. It says that merge 1 isn't finished, but `history` shows it as finished, and `forget` takes it with no warning, which strands the late hours.

**8. A title is taken for the given name.** Bug 5 is the like at the other end of the name.
- Input: "Mr. John Smith" and "Mrs. Mary Smith" share only an address, and gave no birth date. "Dr. Ann Lee" and "Ann Lee" share an email, a phone, an address and a birth date. Run `suggest`.
- Right: just the two Ann Lees. John and Mary aren't similar by NOTES.md, and aren't suggested without their titles.
- Got: `1 (Mr. John Smith) and 2 (Mrs. Mary Smith): similar name, same address`, and no line for the Ann Lees. A plan also replaces "Ann Lee" with a newer "Mrs. Lee".

**9. Punctuation and word order hide duplicates.**
- Input: two Ann Lees share only an address, typed as "P.O. Box 12" and "PO Box 12". Run `suggest`. Likewise "12 Elm St, Apt 4-B" and "12 Elm St, Apt 4B", or "Apt 4, 12 Elm St" and "12 Elm St, Apt 4". Likewise "Ali Al-Hassan" and "Ali Alhassan", who share only an email.
- Right: each pair is listed (NOTES.md: "Case, accents, punctuation, word order … are ignored"). That may mean the word order of names only, but "12 Elm St." does match "12 Elm St".
- Got: `No likely duplicates.` each time.

**10. A birth date that breaks API.md is ignored with no warning.**
- Input: two John Smiths share only an address. The father's birth date is "03/04/1960", and the son's is "1990-07-08". Run `triage`, and answer `merge`.
- Right: the father is left out with a warning, as README.md says of a volunteer who breaks API.md, which gives the form 1990-02-28. The owner may prefer to tolerate such dates, but no rule says so. With "1960-03-04" the two aren't suggested.
- Got: `same name, same address`, and they're merged. A plan also offers to write "n/a" as the birth date of a survivor who has none.

### Gaps for the owner to decide
I saw each of these. README.md or NOTES.md allows them, or is silent, but they could hurt someone.
- **One merge can hide a third registration for good.** 1 and 2 share an email, and 2 and 3 only a phone. Merging 2 into 1 keeps 1's newer phone. Triage then passes over 3 without a word, and `suggest` no longer lists it, so its hours stay apart.
- **One locked item means that a merge can't finish.** If the server always answers 409 for 2's 180 minutes, every run stops there, with 1's 120 for that shift already void and 2's certificate not moved. Unlike an undo, it doesn't offer to leave the item. It can be undone.
- **An undo can leave the spare without a shift if staff chose the other double.** The merge keeps 2's 180 minutes and voids 1's 120. Staff switch those by hand. After the undo, 2 has no hours for the shift. It's reported as "Not as it was".
- **Two equal halves of a shift count as one.** With 120 minutes in the morning and 120 in the afternoon on one record, the merge keeps 120, shows no drop and needs no `--allow-lost-hours`.
- **The worse spelling of a value can win.** A newer "555-2233" replaces "+1 212 555 2233", though `suggest` calls them the same phone. A newer "José Díaz" doesn't replace "JOSE DIAZ".
- **An undo makes an edit look new.** 1's phone is edited in February, after a merge that gave it an address, and 3's is from March. Once the merge is undone in April, on a server whose PATCH sets `updated`, February's beats March's.
- **The warning of an undone merge doesn't follow a later merge.** After 1 and 2 are merged and separated, and 2 is merged into 3, `suggest` lists 1 and 3 with no warning.
- **Two who are separated by hand after `forget` stay one for marks.** Merge 2 into 1, forget it, and bring 2 back, as README.md advises. `mark 2 3` then also holds 1 and 3 apart, and the only way to merge those is to remove that rightful mark.
- **A `merge` that's left at its question stops everyone's merges.** A colleague's triage of another pair waits a minute, and ends with exit 3.
- **A call has a time limit that API.md doesn't give.** A server that takes 11 s over a page of volunteers stops `suggest` with exit 3.
