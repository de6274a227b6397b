# Notes

## Open questions
- **Who "shares a description"?** The spec says that of both place and time, but ties an area only to who lives there. So the area widens until enough other households *live* in it, and the time widens until enough other households *complained* from that area during it. The time stops at the quarter, whoever complained, since the totals need that.
- **What is the required number?** The spec gives none. It starts at 5, and an admin can change it.

## Rules that must always hold
1. Erasing someone never changes a quarter's count of complaints, in total or for any cause.
2. An erased resident's complaint names an area only while the required number of households live there. Otherwise it has no location.
3. An erased resident's complaint keeps its day or its month only if enough other households complained then too. Their own household never counts as one of the others.
4. Nothing that an erased resident said remains: no name, contact, free text, callback or sound reading.
5. Housemates keep all of their own records.
6. An auditor sees counts, and nothing about a person, a household or a place.
