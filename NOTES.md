# Notes

## Rules that must always hold
1. A planned beam is really in the log: its diagonal fits under the bark at the narrow end of its section.
2. The beams planned from a log, with their cutting allowances, never overlap or add up to more than its length, in whole millimeters.
3. No customer's beam is planned from the wrong species, or from a worse grade than they ordered.
4. Demand that's already covered, by yard stock or by beams on the way, adds nothing to a lot's ranking or to a purchase, even when requests race. None of those beams is counted for two orders.
5. A lot gets no credit for more beams than the yard lacks.
6. A lot never ranks below one that covers less demand for its price.
7. A seller never sees or changes another seller's lots, and never sees the mill's orders, stock, plans, beams on the way, ranking or suggestions.
8. When at most 12 lacking beams in all are of a lot's species, no way of sawing it covers more unfilled demand than its plan does. For a lot of several species, that's 12 between them.
9. No lot gets less than it would if its logs were sawn one at a time, poorest first, each for the most that it can give. Where a log could give its most in several ways, that means one of them.
10. A lot's volume in the ranking is the volume of its plan.
11. A lot is bought at most once, at the price that the buyer gave, and its beams are never both on the way and in stock.
12. A suggestion never exceeds its budget, and buying its lots in order, with nothing else changing, covers exactly what it said.
13. A suggestion of fewer than ten lots leaves no offered lot that fits the rest of the budget and would cover something if bought next.
14. An order is delivered at most once, even when requests race. That lowers the stock by exactly what the reply lists, and no count goes below zero.
15. A delivery never leaves more beams lacking than before, even when requests race. That counts the beams in the shortages, whatever their grades.
16. No request that changes anything has its body ignored. Delivering or closing an order, withdrawing or canceling a lot, and replacing a token take no body or `{}`, and give any other a 400.
17. A refused delivery, closing or canceling changes nothing.

Once a lot is bought its plan is fixed, so rules 1 to 5, 8 and 9 are about the moment of buying.

## Other rules
- Stock, like beams on the way, counts only at the ordered species and size, though it may be of a better grade.
- The mill sets one thickness of bark for each species. Sellers measure over the bark.
- Grades are A (the best) to D, for logs and beams alike. A beam has the grade of its log.
- A log narrows evenly from end to end. One whose small end is wider than its large end is refused.
- Every beam takes one cutting allowance, on the side toward the large end, so a log that's exactly a beam's length doesn't give it.
- A beam's width and height can be swapped. Stock, shortages and plans show the smaller as the width.
- Spare stock of a better grade goes to the best grade that's still lacking.
- Each offered lot is ranked as if it were the next one bought. Of equally good buys the older comes first, and lots that cover nothing come last.
- The poorest log is the one of the worst grade, and then the thinnest at its small end, the shortest, and the thinnest at its large end.
- Of plans that cover the same volume, any may be shown.
- Any change that a lot's status doesn't allow gets a 409.
- Buying gets a 409 if the lot's price isn't the one given, or it covers less than `min_covered_m3`. A lot that covers nothing can be bought.
- A purchase that's repeated under its `Idempotency-Key` gets its first reply, unless that was over 1 MiB. It then gets a 409 with the code `already_done`.
- A lot that has been bought shows the plan that it had then, even once it's sawn or canceled. Only the lot's status in it changes.
- Beams on the way have the grades that their plan shows, and count against any open order as stock would.
- Sawing gets a 409 if a count would pass its limit. `"lines": []` adds nothing, and `"lines": null` gets a 400.
- When at most five offered lots both cover something and fit the budget, no choice and order of them covers more, or as much for less.
- Any suggestion covers at least as much as any one lot within the budget, and as much as buying the top-ranked lot that still fits, up to ten times, ranking afresh each time. Leaving out any one of its lots, with the others in the same order, covers less.
- For up to 25,000 ordinary logs and 1,000 lines on order, a suggestion takes under half a minute, on four cores. Where large lots nearly tie, that time gives way, so that it still covers as much as going down the ranking. More lines or very long logs may be slow, there and in the ranking.
- A millisecond on each message to the database adds no more than about a second to a ranking or a suggestion, however many lots there are.
- A lot's id is a random number of up to 15 digits, so that it says nothing of other lots. Lots are listed oldest first.
- A closed order can't be changed or reopened. A lot's logs can't be changed, so its seller withdraws it and offers another.
- The first admin, account 1, signs in only with `ADMIN_TOKEN`. To replace that token, change the setting and restart. Asking the service to gets a 409.
- A species has to be in `/species`, spelled just as it is there.
- Lengths are 300 to 30,000 mm, diameters 1 to 5,000, a beam's sides 1 to 2,000, bark 0 to 200 and the allowance 0 to 1,000. A price or a budget is 0.01 to 1,000,000,000, in one currency.
- A seller has at most 50 lots on offer, of 1 to 500 logs each. An order has 1 to 200 lines, and a sawn lot's `lines` 0 to 200. A line or a count has at most 1,000,000 beams.
- A species' name has 1 to 60 characters, and any other name 1 to 100, none of them NUL. A species' name is sent in a path, with a slash as `%2F`, so it can't have an ASCII control character, or be `.` or `..`, alone or beside a slash.
