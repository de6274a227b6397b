# Notes

## Open questions
- What should a withdrawn complaint answer to a correction that changes nothing but names an unknown `resident_id`? That isn't another resident, so for now it's 409 `withdrawn`, like any other correction. A complaint that counts gives 400 `unknown_resident`.

## Rules that must always hold
A household here is an entry in the register. README.md gives the limits of these rules, including how one home can have two entries.

1. Erasing someone changes nothing in the report: no total, count for a cause, adjustment or count of withdrawals.
2. An erased resident's complaint names an area only while the register has the required number of households there. Otherwise it has no location. No two in an area have the same address (below), and a blank address doesn't count.
3. An erased resident's complaint keeps its day or its month only if more than the required number of households complained from its area then, and the required number of those aren't the resident's own. Their own complaints don't count. It never rests on a complaint that was withdrawn or moved out of it, or on a household whose complaint was given to another.
4. Erasure removes all the words and details that are under a resident, whether or not a complaint was withdrawn: name, contact, free text, callback, sound reading, time of day, machine, earlier version and reason. None remains in Postgres's statistics, or shows in the order in which retained complaints are stored. No callback with them remains, whoever's complaint it was about, and no version that was under them, whoever has the complaint now.
5. Housemates keep all of their own records, apart from callbacks that were with the erased resident, and versions that were under them.
6. An auditor sees counts, and nothing about a person, a household or a place. The report depends only on each complaint's quarter and cause, on which were withdrawn, and on what was counted when a quarter closed.
7. If an erased resident had one home, then at erasure the required number of other households could each have led to all the same descriptions, taken together. That's so whenever more than that number had arrived by the groups' quarter, and the home's area hasn't been changed. For any resident, that many others could have led to each named area, taken alone. A day or a month is kept only if more than that number in the complaint's group had arrived by its end, and that many aren't the resident's own.
8. A closed quarter's reported counts never change, and it never reopens. With its adjustments, they always equal its counted complaints, named and retained, even when requests race.
9. A withdrawal is for good, and is counted in the report for good. After it, a complaint can only change hands. A correction keeps the version that it replaces, which can't be edited, and says whom the complaint was under. Only erasure deletes one.
10. A complaint is under exactly one resident at a time, and is counted once, even when requests race. Changing only its resident changes nothing in the report, whether the quarter is open or closed, and whether or not it's withdrawn.

## Other rules
- An area is shared by the households that *live* in it, and a day or a month by those that *complained* from that area during it. The time stops at the quarter, whoever complained, since the totals need that.
- Days and times are the district's local ones, with no zone, and quarters are calendar quarters. A day that hasn't begun anywhere on Earth is refused.
- A complaint can be corrected or withdrawn, but only erasure deletes it. A callback or a reading can't be edited or deleted, except by erasure. Nor can an area or a machine.
- A correction replaces the day, time, cause, machine and notes, so a machine or notes that it leaves out are cleared. One that changes none of those, nor the resident, keeps no version and no reason.
- A reason has at most 1,000 characters, and is kept as it was typed. One that has only spaces and what Unicode calls ignorable characters, such as U+200B, is blank.
- A withdrawn complaint is counted as withdrawn in the quarter that it was last corrected to. Its history, callbacks and readings can still be read. Erasure retains nothing for it, but the home that it came from is still one of its author's own.
- A quarter can be closed once the next has begun anywhere on Earth, and in any order. It's written as 2026-Q3, from the year 0001, and anything else gets 404.
- A closed quarter's counts may include a complaint under a cause that was later corrected, or one that was later withdrawn. They stay when its author is erased.
- A complaint is placed where its author's household is when it's logged, and stays there if they move. A correction that names another resident places it where their household is then, even if it was theirs before. One that names nobody, or its present author, leaves it where it is.
- A complaint that's given to someone else is wholly theirs, with its notes and readings, and is retained only when they're erased. Its former author no longer counts as having complained from that home. When they're erased, it loses the versions that were under them, so its history gets shorter.
- A callback is with one resident, who may live anywhere. One that names nobody is with whoever was the complaint's author when it was added, even after the complaint changes hands, so it goes when either of the two is erased. Other people's notes, reasons, readings and callbacks are never changed, even if they mention the erased resident.
- A household counts toward its area with or without named residents. If erasure removes one where people still live, the liaison can enter it again.
- Every household with no area is outside the district, and so in the district's pool. That includes one whose blank address an upgrade took out of its area.
- A resident's own households are their present one, and any that they've complained from. A home that they left without complaining from it stays in the register when they're erased.
- One neighbor who complains from two homes counts as two households. A household whose area is changed without a new `since` counts as having lived there all along.
- When a retained complaint is looked at again, every household in its area counts, since its author's is no longer known. So once a neighbor leaves or the number is raised, a named area may have too few *other* households, by as many as the author had there. For the same reason, a retained complaint doesn't count toward sharing another's day or month.
- A retained day or month stays when the neighbors who shared it are erased later, since they did complain then. It may then be the only complaint that's listed for that day.
- If a correction or a withdrawal leaves a household with no complaint in a retained complaint's area (or anywhere, if it has none) during its day or month, that widens to its quarter, however many others shared it. That includes giving the complaint to someone in another household, even next door. It goes for any household that had one, including the author's and one that complained after the erasure. Only named complaints that still count are looked at.
- Whether a group had arrived by a day or a month is asked only at erasure. A household that arrived after the groups' quarter doesn't count toward that, even for a later complaint. With no location it's the district's group, so if the district has none, the quarter is kept.
- Raising the required number widens every retained day and month to its quarter.
- A household can't be added or changed to have another's address (409 `address_taken`) if they're in one area, if one's area is within the other's at any depth, or if both are outside the district. Areas side by side may share an address.
- An address is the same whatever its capitals, Unicode form or invisible characters. Spaces, commas and full stops matter only between two of the digits 0 to 9, so "12 a" is "12a", but "1, 2" isn't "12". "1 Main St" and "1 Main Street" count as two homes. An address needs a letter or a digit, and is kept as it was typed.
- In an address, U+0060, U+00B4, U+02BB, U+02BC, U+2018, U+2019, U+201B and U+2032 are the same as an apostrophe, and none is a letter. U+2010 to U+2015, U+2043 and U+2212 are the same as a hyphen.
- A household that a resident or a complaint refers to can't be deleted.
- A write of personal data that's repeated under the same `Idempotency-Key` gets 409 `already_done`, since no reply is stored. A repeated erasure gets 404.
- A report leaves out causes at zero, and quarters that are open and have no counted or withdrawn complaint. It includes the present quarter, so an auditor who asks every day learns when each complaint was logged, recounted or withdrawn.
- Areas nest at most 10 deep, a reading is 0 to 200 dB, and a page has at most 100 items. Notes have at most 10,000 characters, an address or a contact 300, a resident's name 200, and any other name 100.
