# Reviews

## 2027-01-09, of cc82864

### Bugs
**1. A kept day or month can point to one home.**
- **Input:** Five households are required. A road has homes 1 to 6, all there since 2020, each with a resident who stays. Homes 1 to 5 each log `blasting` on 2026-05-02. Ann, who also lives at home 6, logs `haulage` that day, and is erased.
- **Right answer:** A description that five other households could have led to, such as the road in 2026-Q2. README.md said that a kept day or month can't be narrowed down by elimination, and rule 7 in NOTES.md says so of a named area.
- **What it did:** It kept the road and `2026-05-02`. I ran this six times, with Ann in each home. The households, residents, named complaints and report that were left were the same each time. Homes 1 to 5 gave `2026-Q2`, and only home 6 gave the day. So a liaison who lists the complaints and knows the rule can tell that it came from home 6, which is still in the register.
- **Also seen:** If the five complain on other days of May, `2026-05` points to home 6 in the same way. So does the day if all six homes are outside the district. On a road of nine, the day leaves four homes, which is three besides Ann's.
- **The owner has to decide this one.** The program follows its stated rule for days, and case 6 of the ticket in 1f841dd asks for a day that has the same weakness (eight homes, of which five others complained).

**2. A home counts twice if its apostrophe is typed as ´ or `` ` ``.**
- **Input:** Five households are required. A road, the only area, has "1 O'Brien Rd" to "5 O'Brien Rd". Add "1 O´Brien Rd" (U+00B4) or ``"1 O`Brien Rd"`` there. A resident of number 1 then complains, and is erased.
- **Right answer:** 409 `address_taken`, and then no location, as with "1 O’Brien Rd". NOTES.md says that an address is the same whatever its shape of apostrophe or dash, and rule 2 that a home counts once.
- **What it did:** 201, and the retained complaint names the road, where only four other homes are.
- **Also accepted as a second home:** the apostrophes U+201B, U+2032 and U+02BB, and the dashes U+2015 and U+2043.

**3. Two homes are taken for one if their digits aren't 0 to 9.** This is minor.
- **Input:** Add "१, २३ Main" and then "१२, ३ Main" in one area. "١ ٢٣ Main" and "١٢ ٣ Main" do the same.
- **Right answer:** 201, as for "1, 23 Main" and "12, 3 Main". NOTES.md says that a space or a comma matters between two digits.
- **What it did:** 409 `address_taken`.

### For the owner to decide
README.md or NOTES.md names each of these gaps. I saw each happen, and each could hurt someone.
- **The register shows who left.** Erasing the only resident of 4 Main leaves numbers 1 to 3 and 5 to 9, and one retained complaint that names their road.
- **Erasing the wrong Lee takes the right one's records.** Bo's complaint is logged under Ann, gets a callback that names nobody, has its cause corrected, and is given to Bo. Once Ann is erased, it has no callback and no history. These are the two open questions in NOTES.md.
- **A complaint that's given away keeps its former author's words.** Notes of "Ann Lee: my baby woke", repeated in the correction, are still there after Ann is erased.
- **Giving a complaint away and back doesn't undo it.** Ann complains from Old Farm and moves. Her complaint is given to Bo by mistake, and back. It's then retained in her new area, and Old Farm stays in the register after she's erased.
- **A named area can end up with no other household.** With two required, Ann has two homes on a road of four, and housemates stay in both. She's erased, and the other two homes are deleted. Her complaint still names the road. NOTES.md allows for only *one* other household too few.
- **Later widening can be undone by elimination.** A complaint widens from a road that has thinned to one home to a village whose other road has its own group, so it's plainly from the first road.
- **A day can rest on fewer people than it seems.** With two required, one neighbor who complained from two homes is enough to keep it. And once the neighbors who shared a day are erased, it's the only complaint listed for that day.

### What else I tried, and found nothing wrong
- The edges of days, times, notes, decibels, ids, quarter names, the policy, filters and paging, with odd text and unknown fields.
- No token, a wrong one, an auditor's and a liaison's on a sample of routes, and repeats under one `Idempotency-Key`.
- About 34,000 mixed writes from 12 clients on two copies of the server, one of which was killed three times. None got a 5xx. The report equaled the named and retained complaints, every named area had enough homes, and a dump had no id or words of the 1,187 erased residents.
- Upgrading databases that the builds of 515e2e6 and 8424491 had filled, and then erasing people. On the second I also changed complaints' residents.
- 10,000 households and 100,000 complaints, in 521 areas and in one that's ten deep. With no other writes, nothing took over 2 s. Under nonstop writes an erasure took up to 8 s, and one of 20,000 complaints once got 503, which is the server library giving up after repeated conflicts.

## 2027-01-09, second review, of bb55c60
The code is as it was at the review above, so that one's bugs still stand. Here too five households are required, and homes have been there since 2020, unless it says otherwise.

### Bugs
**1. Two complaints from different quarters can point to one home.**
- **Input:** A village has roads A and B, added in that order, with 7 homes each, and a track with one farm. An eighth home arrives on A on 2026-04-15. Each home has a resident who stays. Ann complains on 2026-02-03 and on 2026-05-02, and is erased.
- **Right answer:** Descriptions that five other households could have led to. Rule 7 in NOTES.md says that someone who knows the register and the rule can't narrow a named area down to fewer.
- **What it did:** I ran it with Ann in each home. A's first seven gave the village in Q1 and A in Q2. B's gave B in Q1 and the village in Q2. Only the farm gave the village in both. A liaison sees the two appear at one erasure, and someone who reads the database can link them later. Either can then tell that they came from the farm.
- **The owner has to decide this one.** The program follows the steps of the ticket in 74f3399, and so breaks that ticket's first "Must hold". README.md claims only that an area is safe "taken alone", and doesn't say what that leaves open.

**2. A complaint with no location can point to one home.**
- **Input:** A village has roads of 22 and 9 homes, and a farm whose `since` is 2026-07-01. Each has a resident who stays. Ann lives at the farm. A complaint of hers is logged for 2026-06-30, and she's erased. It's the same if she lived on the long road that night, and it's logged after she moves to the farm.
- **Right answer:** A description that five other households could have led to. SPEC.md widens a complaint "until enough other households share that description", and case 4 of the ticket in 74f3399 asks that a lone home not be the only one with no location.
- **What it did:** It accepted the complaint, and kept it as 2026-Q2 with no location. The same complaint from either road names that road. So a liaison who lists the households can tell that it came from the farm.
- **The owner has to decide this one too,** since the program follows that ticket's steps here as well.

**3. The order of the stored totals gives away an erased complaint's day.**
- **Input:** A road has 9 homes. Each complaint is logged on its day: Bo's `rail` on 2026-05-01, Ann's `haulage` on 05-02, and Cy's `blasting` on 05-03. Ann is erased, and hers is kept as 2026-Q2. Run `pg_dump`.
- **Right answer:** The same rows in the same order, whichever day of the quarter hers was on. Rule 4 in NOTES.md covers "the order in which rows are stored".
- **What it did:** The table `total` lists `rail`, `haulage`, `blasting`. Bo's and Cy's days are in the same dump, so hers was May 1 to 3. With hers on April 10, `haulage` is first, and with June 20 it's last. The order survives `vacuum full`. No route shows it, and it isn't among the things that README.md says a reader of the database can learn.

**4. A home's second entry still helps to keep its own resident's day, after it's mended.**
- **Input:** A road has 9 homes, and another area has 6. "1 Main" is entered on the road again, as "1 Main Street". Ann is under the first entry, and her housemate Al under the second. They and four other homes on the road complain on 2026-05-02. Mend it as README.md says for a home that's entered twice: move Al to the first entry, and set the second's `area_id` to null, since deleting it gets 409. Then erase Ann.
- **Right answer:** The road in 2026-Q2, since only four other households complained. README.md says that the second entry now "counts toward no area", and rule 3 that her own household never counts as one of the others.
- **What it did:** It kept the road and `2026-05-02`.

**5. A house number with a fraction counts twice.** This is minor.
- **Input:** Add "1 ½ Ash" and then "1½ Ash" in one area.
- **Right answer:** 409 `address_taken`. Rule 2 says that a home counts once however its address is spaced.
- **What it did:** 201 for both.

**6. A reason that shows nothing is accepted.** This is minor.
- **Input:** Withdraw a complaint with `{"reason": "\u0001"}`. So too with `\u001b`, `\u001f` and `\u007f`.
- **Right answer:** 400, as for `\u200b`. NOTES.md says that a reason with only invisible characters is blank.
- **What it did:** 204, and a withdrawal can't be undone.

### For the owner to decide
I saw each of these happen. NOTES.md allows the first three, and nothing rules out the last.
- **A withdrawn copy under the wrong Lee outlasts the erasure.** Ann's complaint is logged under Bo, withdrawn, and entered again under Ann, which TICKET.md says was the only remedy. Once she's erased, the copy still has her day, time and notes ("Ann Lee: my baby woke"), and its callback. Giving it to her first gets 409 `withdrawn`, so only erasing Bo removes it.
- **Erasure deletes a home where another family now lives.** Ann complains from a road of six and moves away, and her old home gets a new `since` for its unnamed occupants. Erasing her deletes it, and the road's complaint from an earlier erasure loses its location. Entering the home again doesn't bring that back.
- **One home that's entered on two roads counts twice in their village.** The village has five homes on road A, and "1 Main" is entered again on road B. Its resident is erased, and the complaint names the village, where only four other homes are.
- **Searching by name can miss a resident.** "O'Brien" doesn't find "Zoë O’Brien", and "οδυσσεας" doesn't find "ΟΔΥΣΣΕΑΣ". A liaison could conclude that there's nobody to erase.

### What else I tried, and found nothing wrong
- 240 races on two copies of the server. An erasure raced a higher required number, a neighbor's home being deleted or given a later `since`, a new housemate, and a housemate's erasure. Three homes also raced for one address.
- 150 erasures while their database connections were being cut. Each was whole or not begun, and the report didn't change.
- Restoring a dump into an empty database, comparing every list, and then erasing someone.
- Every list a row at a time, each list's `next` given to the others, fractions of a second, and days in the years 1, 999 and 1582.
- One `Idempotency-Key` after a refusal, with another body, and from three accounts. A new account's token isn't stored, and a deleted one stops working on the other copy at once.
- The counters in `st_rule_turns`, which were the same whichever of two roads the erased resident lived on.
- 10,000 households and 100,000 complaints, all in one quarter, all on one road, and without running `analyze`. The slowest erasure took 4.4 s, and raising the required number took up to 6 s.
