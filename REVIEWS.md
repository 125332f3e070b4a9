# Reviews

Each describes the program at its commit. All the bugs below have since been fixed, and the owner has settled the questions.

## 2027-01-08, at bc1efb6

Everything here was seen through HTTP, on Postgres. Unless it says otherwise, letters are from Wien, whose ruler has the last Julian day 1584-01-06 and the first Gregorian day 1584-01-17, and the years are 1695 to 1705.

### Bugs, worst first

1. **A weekday that's counted from a feast loses its day if the switch lies between the two** (rules 3 and 4).
   - Input: "Dienstag nach Epiphaniae 1584".
   - Right: 1584-01-17, with no flag. Wien kept the feast on its last Julian day, and the next day was a Tuesday. The program itself gives 1584-01-16 for "Montag Epiphaniae 1584", and 1584-01-17 for "Dienstag 17. Jan. 1584".
   - Got: no day, for the reason `calendar_not_in_use`. The letter is flagged `impossible_date`, and listed behind one of 1590. Without its year, in 1584 to 1585, it gets 1585-01-08 alone, with no flag and no doubt.
   - With Bavaria's switch (1583-10-05, 1583-10-16), "Sonntag nach Michaelis 1583" should be 1583-10-16, and "Freitag vor Galli 1583" should be 1583-10-14. Neither has a day.
2. **A short year ahead of a month is taken for the day, though the words call it a year** (rule 4, and "Nothing is guessed").
   - Input: "Anno Domini 02, im Mai", "im Jahr 02, im Mai" or "Anno 2 im Mai".
   - Right: unreadable, as "Anno 02 im Mai" is, or else all of May 1702.
   - Got: 2 May of each of the eleven years, with only `year_uncertain`. If it answers "10. Mai 1702", it gets 2 May of 1703 to 1705, so no true day is left. If "1. Juni 1702" then answers it, both of those correct dates are flagged.
   - "Anno Domini 02, Mai 03" gets 1703-05-02, with no doubt. "Anno 02, Mai 03" and "Anno Domini 1702, Mai 03" both get 1702-05-03.
3. **Among unplaced letters, a likely day puts a letter behind one that's certainly later.** This is minor. Rule 10 only covers `entries`, but README.md, NOTES.md and the ticket all say that unplaced letters are ordered in the same way.
   - Input: "2. Mai 1690" answers "1. Mai 1690", which mentions it. "1. Mai 1699", with the likely day 1710-01-01, and "1. Mai 1704" both answer "2. Mai 1690".
   - Right: 1699 ahead of 1704, as it is without the mention.
   - Got: 1704 ahead of 1699, which only "may have been written before" it.

### For the owner to decide

These follow NOTES.md, but could mislead a reader.

- **A slip in a date without its year is blamed on its neighbors.** "den 2. Mai" answers "10. Mai 1702", and "1. Juni 1702" answers it. The two full dates are flagged, and 1 June is said to be "dated too early" to follow 10 May. The letter between them has no flag, and no flag names it. All three are then listed in 1695, ahead of a letter of 1699.
- **An undated reply cancels a likely day, and nothing says so.** "den 2. Junij", likely 1702-06-02, goes back to 1695 once an undated letter answers it, even if "1. Juli 1702" answers that one. Nothing speaks against 1702.
- **A likely day that's impossible gets no flag or doubt, and can move unrelated letters.** "1699", likely 1699-06-15, is listed ahead of "im Mai 1699", likely 1699-07-01. They change places once "1. Mai 1720", likely 1730-01-01, and "1. Mai 1725" are added.
- **Marks of doubt in a place are ignored,** though they make a date unreadable. With a Gregorian Hall and a Julian Halle, "3. Mai 1699" from "Hall..." or "Hall[?]" gets 1699-05-03 alone, with no doubt. From Halle it would be 1699-05-13.
- **A correspondence within all the limits can have no chronology.** 2,000 letters over 100 years, each with five yearless readings of its date and two of its place, get 507, even with `limit=1`.

### Tried, with no fault found

- About 100 other wordings: short and missing years, double dates, limits and feasts at a switch, and the years 1 and 9999. Both Easters and a conversion in each year from 1583 to 1899, against separate formulas.
- 600 random exchanges with limits, missing years and likely days, for rules 2, 10 and 11. The 487 without a contradiction also matched a separate model in their first and last days and their order.
- Malformed and extreme likely days, patches and offsets, and odd Unicode in the original wording.
- Strangers and each role, a replaced token, 16 repeats of one key at once, patches at once, deleting a letter while another comes to refer to it, 2,100 letters racing for 2,000 places, and a restart.
- 2,000 letters with 40 references each, with long contradictions, with circles of 500 and of 1,000, and with five readings. The slowest page took 7 s.

## 2027-01-08, a second review, at a55d2b4

This looked where the first didn't, in the same way and with the same Wien and years. The code hasn't changed, so the three bugs above are still open.

### Bugs, worst first

All four need an uncommon wording. The first three lose the true day (rule 4), and can get a correct date flagged (rule 3).

1. **A word that changes a date's sense is ignored.** NOTES.md says that a date is unreadable "if its words may mean something else where they stand".
   - Input: "am Tage Sancti Mart. 1699", which is St. Martin's day.
   - Right: 1699-11-11, as "am Tage Sancti Martini 1699" gets, or else unreadable, as "am Tage Sancti Mich. 1699" is.
   - Got: all of March 1699, with only `date_imprecise`. If it answers "1. Nov. 1699", both letters are flagged and lose their dates. Likewise "am Tage Sancti Januarii 1699", which is 19 September, gets all of January.
   - Input: "vor Tage, den 3. Mai 1699" or "Vor Tag, am 3. Mai 1699", which is before daybreak on 3 May.
   - Right: 1699-05-03, or else unreadable, as "den 3. Mai 1699 vor Tage" and "vor Mittag, den 3. Mai 1699" are.
   - Got: every day up to 1699-05-02, with only `date_imprecise`. If it answers "1. Mai 1699", it's listed ahead of "2. Mai 1699".
2. **An editor's mark in round brackets gives a wrong day, as if it were certain** ("Nothing is guessed").
   - Input: "1(.). Mai 1699" or "1( ). Mai 1699", where the day's second digit is illegible.
   - Right: unreadable, as "1[.]. Mai 1699", "1[ ]. Mai 1699" and "1(..) Mai 1699" are.
   - Got: 1699-05-01, with no doubt. If it answers "10. Mai 1699", both letters are flagged and lose their dates. "(.)3. Mai 1699" gets 1699-05-03 alone.
   - A supplied digit can do it too. "(2)3.05." gets 1705-03-02, with no doubt, though "23.05." is unreadable.
3. **A numbered month ahead of its day is swapped with the day, if a calendar or a weekday stands between them.**
   - Input: "des 3. Monats neuen Stils am 5. Tage 1699".
   - Right: unreadable, as NOTES.md says and "des 3. Monats am 5. Tage 1699" is. It means 1699-03-05.
   - Got: 1699-05-03, with no doubt. "des 3. Monats am Donnerstag, dem 5. Tage 1699" gets no day, for the reason `wrong_weekday`, though 5 March was a Thursday.
4. **A double date isn't flagged if it names the wrong calendar for a half** (rule 3). This is minor.
   - Input: "20. März st. v./10. März 1699" or "10. März st. n./20. März 1699".
   - Right: impossible, since the halves as written aren't the same day, or else unreadable. The program itself gives 1699-03-30 for "20. März 1699 st. v.".
   - Got: 1699-03-20, with no flag and no doubt.

### For the owner to decide

- **An impossible reading beside a possible one gets no flag or doubt.** With the readings "1. Mai 1699" and "30. Febr. 1699", the letter looks certain, and only its alternatives show the slip. README.md says that a date is all its readings together.
- **A letter that was written over two days is called impossible.** "3./4. Mai 1699" is taken for a double date, as NOTES.md says. So it's flagged, and listed behind "1. Mai 1704".
- **Renaming a territory can erase its switch.** `PUT /territories/:id` with only a `name` gets 204, and its places then have both calendars. That's how a PUT works, but there's no other way to rename one, and the old switch isn't kept.
- **`calendar_uncertain` is given where no day's calendar is in doubt.** Under Hannover's switch (1700-02-18, 1700-03-01), "1700" gets it, and so do the readings "1. Mai 1699" and "1. Mai 1701" together. NOTES.md only asks for this when a date has no year.

### Tried, with no fault found

- 3,000 days and months around a switch, in 200 random gazetteers with shared and dated names, gaps and overlaps in control, gradual and corrected switches, and deleted records. Their possible days, and each open alternative's calendar, place and ruler, matched a separate day-by-day model.
- About 90 other wordings, and place names with ß, long s, combining marks and old hyphens.
- The editors' routes: impossible switches and periods, duplicate names, misspelled fields, deleting twice or through another place's id, and paging through 602 places. Readings that look like SQL arrays came back unchanged.
- One `Idempotency-Key` used by two accounts, with two bodies and on two paths. Twelve callers filling their own correspondences at once.
- Killing the server halfway through 600 writes by eight callers, and repeating them all after a restart. No letter or reference was lost or doubled.
- 2,000 letters from a name that 30 places share, with 20 periods of control each. The slowest page took 6 s. While eight readers loaded a large chronology, small reads and writes took under 0.3 s.

Not tried: two servers on one database, and losing the database while the server runs.
