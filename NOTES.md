# Notes

## Open questions
SPEC.md is silent on these. Each has the answer that the program gives today.

- **Does a permanent version end a temporary one that's still running?** No. It changes the
  underlying value, which shows when the temporary one expires. To cut a temporary value short,
  cover its remaining days with another.
- **Does a new permanent version cancel one that's already scheduled for a later day?** No. To
  cancel that one, enact another for the same day.
- **Does a version of a section keep what it doesn't mention?** No. It replaces the whole section,
  with any amendments that are written inside the version that it replaces.
- **May an amendment be recorded late,** with an enactment date before others in the file? Yes, so
  that old law can be entered in any order. It changes views from its enactment date on.

## Rules that must always hold
1. An amendment never changes what I see for a day of knowledge before its enactment.
2. I'm shown the version that was in force on my day, out of those enacted by my day of knowledge.
3. When a temporary value expires, I get what I'd have got if it had never been there.
4. Band thresholds strictly increase on every day, as known on every day. A file or an amendment
   that breaks this is refused.
5. A decimal comes out exactly as it was written, and is never rounded to be compared.
6. Amending only adds to my file. Every comment and old version stays, and an amendment that's
   refused or interrupted leaves the file as it was.
7. The list of changes misses nothing, even a value that came and went between my two dates.
