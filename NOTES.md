# Notes

## Open questions about the spec
- **How long does the post take?** The spec doesn't say, so no travel time is assumed: a reply may be written on the same day as the letter that it answers.
- **Who may see and change what?** Everyone with an account reads everything. A correspondence is changed by the translator who began it, or by an editor.
- **When does a year begin?** Always on 1 January. For a writer who began it at Christmas or on 25 March, the translator gives a reading with the modern year.

## Rules that must always hold
1. Converting a valid date to the other calendar and back gives the same date, and both name the same day.
2. A reply is never placed before the letter that it answers.
3. What can't be true is flagged, and what can be true isn't.
4. No day on which a letter could have been written is dropped, and every alternative stays visible.
5. A letter's original wording comes back exactly as it was entered, and never changes.
6. Only editors change places and calendars, and no translator changes another's correspondence.
