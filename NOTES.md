# Notes

## Rules that must always hold
A household here is an entry in the register. README.md explains the other terms, and gives the limits of these rules, including how one home can have two entries.

1. Erasing someone changes nothing in the report: no total, count for a cause, adjustment or count of withdrawals. Nor does changing only a complaint's resident, whether its quarter is open or closed, and whether or not it's withdrawn.
2. An erased resident's complaint names an area only while the register has the required number of households there. Otherwise it has no location. No two in an area have the same address (below), and a blank address doesn't count.
3. An erased resident's complaint keeps its day or its month only if more than the required number of households complained from its area then, and more than that number in its group had arrived by the end of it. In each count, the required number aren't the resident's own. It never rests on their own complaints, on one that was withdrawn or moved out of it, or on a household whose complaint was given to another.
4. If an erased resident had one home, then at erasure the required number of other households could each have led to all the same descriptions, taken together. That's so whenever more than that number had arrived by the groups' quarter, and the home's area hasn't been changed. For any resident, that many others could have led to each named area, taken alone.
5. Erasure removes all the words and details that are under a resident, whether or not a complaint was withdrawn: name, contact, free text, callback, sound reading, time of day, machine, earlier version and reason. None remains in Postgres's statistics, or shows in the order in which retained complaints are stored. That includes each callback with them and each version that was under them, whoever has the complaint now. Housemates keep all of their own records apart from those.
6. An auditor sees counts, and nothing about a person, a household or a place. The report depends only on each complaint's quarter and cause, on which were withdrawn, and on what was counted when a quarter closed.
7. A complaint is under exactly one resident at a time, and is counted once. A closed quarter never reopens, and its reported counts never change. With its adjustments, they always equal its counted complaints, named and retained. All of that holds even when requests race.
8. A withdrawal is for good, and is counted in the report for good. After it, a complaint can only change hands.
9. A correction keeps the version that it replaces, which can't be edited, and says whom the complaint was under. Only erasure deletes one.

## Other rules
**Complaints**
- Days and times are the district's local ones, with no zone, and quarters are calendar quarters. A day that hasn't begun anywhere on Earth is refused.
- A complaint is placed where its author's household is when it's logged, and stays there if they move.
- A PUT clears any contact, notes or machine that it leaves out. A correction that changes nothing keeps no version and no reason.
- A reason is kept as it was typed. It's refused as blank if it has only spaces and what Unicode calls ignorable characters, such as U+200B.
- A withdrawn complaint is counted as withdrawn in the quarter that it was last corrected to. Its history, callbacks and readings can still be read.
- A callback can be with a resident who lives anywhere.
- A write of personal data that's repeated under the same `Idempotency-Key` gets 409 `already_done`, since no reply is stored. A repeated erasure gets 404.

**The register**
- If a household's area is changed without a new `since`, it counts as having lived there all along.
- A household that a resident or a complaint refers to can't be deleted.
- Areas side by side may share an address.
- An address is the same whatever its capitals, Unicode form or invisible characters. Spaces, commas and full stops matter only between two of the digits 0 to 9, so "12 a" is "12a", but "1, 2" isn't "12". An address needs a letter or a digit, and is kept as it was typed.
- In an address, U+0060, U+00B4, U+02BB, U+02BC, U+2018, U+2019, U+201B and U+2032 are the same as an apostrophe, and none is a letter. U+2010 to U+2015, U+2043 and U+2212 are the same as a hyphen.

**Erasure**
- A home that a resident complained from is still their own if that complaint was withdrawn, but not if it was given away. A home that they've left and that isn't their own stays in the register when they're erased.
- A retained complaint doesn't count toward sharing another's day or month.
- Whether a group had arrived by a day or a month is asked only at erasure. A household that arrived after the groups' quarter doesn't count toward that, even for a later complaint. With no location, the quarter is kept if the district has no group.
- When a household loses its last complaint in a retained day or month, that widens however many others shared it. It goes for any household, including the author's and one that complained after the erasure, and for a complaint that's given to someone next door. With no location, the household's complaints from anywhere are looked at.

**The report**
- It leaves out causes at zero, and quarters that are open and have no counted or withdrawn complaint. It includes the present quarter, so an auditor who asks every day learns when each complaint was logged, recounted or withdrawn.
- Quarters can be closed in any order. One is written as 2026-Q3, from the year 0001, and anything else gets 404.
