# Notes

## Open questions
- **Should a kept day or month wait for the group to have arrived?** A group counts everyone who arrived by the end of the quarter, while a day is shared with the whole area. Say that a village's group is one farm and five homes that arrived on June 30, and that a road with its own group complained on April 2. The farmer's complaint of that day is kept as the village on April 2, and the farm was the only one of its group there then. The time is chosen as the owner asked, so rule 7 covers the area and the quarter, and not a shorter period. Keeping a day or a month only if enough of the group had arrived by its end would close the gap.

## Rules that must always hold
1. Erasing someone never changes a quarter's count of complaints, in total or for any cause.
2. An erased resident's complaint names an area only while the required number of households live there. Otherwise it has no location. A home counts once in its area, however its address is spaced or capitalized, and a blank address doesn't count.
3. An erased resident's complaint keeps its day or its month only if enough other households complained then too. Their own household never counts as one of the others.
4. Nothing that an erased resident said remains: no name, contact, free text, callback, sound reading, time of day or machine. That includes Postgres's statistics, and the order in which rows are stored. No callback with them remains, whoever's complaint it was about.
5. Housemates keep all of their own records, apart from callbacks that were with the erased resident.
6. An auditor sees counts, and nothing about a person, a household or a place. The report depends only on each complaint's quarter and cause.
7. At erasure, someone who knows the register and the rule can't narrow a named area down to fewer than the required number of other households.

## Other rules
- An area is shared by the households that *live* in it, and a day or a month by those that *complained* from that area during it. The time stops at the quarter, whoever complained, since the totals need that.
- Days and times are the district's local ones, with no zone, and quarters are calendar quarters. A day that hasn't begun anywhere on Earth is refused.
- A complaint, a callback or a reading can't be edited or deleted, except by erasure. Nor can an area or a machine.
- A complaint is placed where its author's household is when it's logged, and stays there if they move.
- A callback is with one resident, who may live anywhere. One that names nobody is with the complaint's author, as is every one that an earlier release stored. Other people's notes, readings and callbacks are never changed, even if they mention the erased resident.
- A household counts toward its area with or without named residents. If erasure removes one where people still live, the liaison can enter it again.
- Every household with no area is outside the district, and so in the district's pool. That includes one whose blank address an upgrade took out of its area.
- A resident's own households are their present one, and any that they've complained from. A home that they left without complaining from it stays in the register when they're erased.
- One neighbor who complains from two homes counts as two households. A household whose area is changed without a new `since` counts as having lived there all along.
- When a retained complaint is looked at again, every household in its area counts, since its author's is no longer known. So once a neighbor leaves or the number is raised, a named area may have one *other* household too few. For the same reason, a retained complaint doesn't count toward sharing another's day or month.
- A retained day or month stays when the neighbors who shared it are erased later, since they did complain then. It may then be the only complaint that's listed for that day.
- Raising the required number widens every retained day and month to its quarter.
- A household can't be added or changed to have another's address (409 `address_taken`) if they're in one area, if one's area is within the other's at any depth, or if both are outside the district. Areas side by side may share an address.
- An address is the same whatever its capitals, Unicode form, invisible characters, or shape of apostrophe or dash. Spaces, commas and full stops matter only between two digits, so "12 a" is "12a", but "1, 2" isn't "12". "1 Main St" and "1 Main Street" count as two homes. An address needs a letter or a digit, and is kept as it was typed.
- A household that a resident or a complaint refers to can't be deleted.
- A write of personal data that's repeated under the same `Idempotency-Key` gets 409 `already_done`, since no reply is stored. A repeated erasure gets 404.
- A report leaves out quarters and causes that have no complaints. It includes the present quarter, so an auditor who asks every day learns when each complaint was logged.
- Areas nest at most 10 deep, a reading is 0 to 200 dB, and a page has at most 100 items. Notes have at most 10,000 characters, an address or a contact 300, a resident's name 200, and any other name 100.
