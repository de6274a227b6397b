# Reviews

## 2027-01-09, of cc82864

### Bugs
**1. A kept day or month can point to one home.**
- **Input:** Five households are required. A road has homes 1 to 6, all there since 2020, each with a resident who stays. Homes 1 to 5 each log `blasting` on 2026-05-02. Ann, who also lives at home 6, logs `haulage` that day, and is erased.
- **Right answer:** A description that five other households could have led to, such as the road in 2026-Q2. README.md said that a kept day or month can't be narrowed down by elimination, and rule 7 in NOTES.md says so of a named area.
- **What it did:** It kept the road and `2026-05-02`. I ran this six times, with Ann in each home. The households, residents, named complaints and report that were left were the same each time. Homes 1 to 5 gave `2026-Q2`, and only home 6 gave the day. So a liaison who lists the complaints and knows the rule can tell that it came from home 6, which is still in the register.
- **Also seen:** If the five complain on other days of May, `2026-05` points to home 6 in the same way. So does the day if all six homes are outside the district. On a road of nine, the day leaves four homes, which is three besides Ann's.
- **The owner has to decide this one.** The program follows its stated rule for days, and case 6 of the ticket in 1f841dd asks for a day that has the same weakness (eight homes, of which five others complained).

**2. A home counts twice if its apostrophe is typed as ´ or `` ` ``.**
- **Input:** Five households are required. A road, the only area, has "1 O'Brien Rd" to "5 O'Brien Rd". Add "1 O´Brien Rd" (U+00B4) or ``"1 O`Brien Rd"`` there. A resident of number 1 then complains, and is erased.
- **Right answer:** 409 `address_taken`, and then no location, as with "1 O’Brien Rd". NOTES.md says that an address is the same whatever its shape of apostrophe or dash, and rule 2 that a home counts once.
- **What it did:** 201, and the retained complaint names the road, where only four other homes are.
- **Also accepted as a second home:** the apostrophes U+201B, U+2032 and U+02BB, and the dashes U+2015 and U+2043.

**3. Two homes are taken for one if their digits aren't 0 to 9.** This is minor.
- **Input:** Add "१, २३ Main" and then "१२, ३ Main" in one area. "١ ٢٣ Main" and "١٢ ٣ Main" do the same.
- **Right answer:** 201, as for "1, 23 Main" and "12, 3 Main". NOTES.md says that a space or a comma matters between two digits.
- **What it did:** 409 `address_taken`.

### For the owner to decide
README.md or NOTES.md names each of these gaps. I saw each happen, and each could hurt someone.
- **The register shows who left.** Erasing the only resident of 4 Main leaves numbers 1 to 3 and 5 to 9, and one retained complaint that names their road.
- **Erasing the wrong Lee takes the right one's records.** Bo's complaint is logged under Ann, gets a callback that names nobody, has its cause corrected, and is given to Bo. Once Ann is erased, it has no callback and no history. These are the two open questions in NOTES.md.
- **A complaint that's given away keeps its former author's words.** Notes of "Ann Lee: my baby woke", repeated in the correction, are still there after Ann is erased.
- **Giving a complaint away and back doesn't undo it.** Ann complains from Old Farm and moves. Her complaint is given to Bo by mistake, and back. It's then retained in her new area, and Old Farm stays in the register after she's erased.
- **A named area can end up with no other household.** With two required, Ann has two homes on a road of four, and housemates stay in both. She's erased, and the other two homes are deleted. Her complaint still names the road. NOTES.md allows for only *one* other household too few.
- **Later widening can be undone by elimination.** A complaint widens from a road that has thinned to one home to a village whose other road has its own group, so it's plainly from the first road.
- **A day can rest on fewer people than it seems.** With two required, one neighbor who complained from two homes is enough to keep it. And once the neighbors who shared a day are erased, it's the only complaint listed for that day.

### What else I tried, and found nothing wrong
- The edges of days, times, notes, decibels, ids, quarter names, the policy, filters and paging, with odd text and unknown fields.
- No token, a wrong one, an auditor's and a liaison's on a sample of routes, and repeats under one `Idempotency-Key`.
- About 34,000 mixed writes from 12 clients on two copies of the server, one of which was killed three times. None got a 5xx. The report equaled the named and retained complaints, every named area had enough homes, and a dump had no id or words of the 1,187 erased residents.
- Upgrading databases that the builds of 515e2e6 and 8424491 had filled, and then erasing people. On the second I also changed complaints' residents.
- 10,000 households and 100,000 complaints, in 521 areas and in one that's ten deep. With no other writes, nothing took over 2 s. Under nonstop writes an erasure took up to 8 s, and one of 20,000 complaints once got 503, which is the server library giving up after repeated conflicts.
