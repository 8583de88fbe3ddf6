# Notes

## Open questions
- Is it all right that very long logs are ranked slowly? 25,000 ordinary logs take the few seconds that were asked for, but as many of 30 m can take half a minute, and several sellers' worth could get the whole ranking a 504. Most of that is for rule 9, which is kept. The alternatives are to let such logs fall a little short of their most, or to take fewer or shorter logs from a seller.
- Should a seller's changes have a rate limit? There's none, and each `Idempotency-Key` is kept for a day, at about 400 bytes. So a seller who sent them without pause could add tens of GB to the database, until an admin replaced their token.
- May a seller learn how many accounts were added before theirs? Account ids run in sequence, and a seller's lots show their own. The alternative is random ids, as lots have.
- Rule 9 doesn't say what happens when a log could give its most in several ways, which leave different beams for the later logs. It's taken to mean one such sawing, and not the luckiest, since finding that is as hard as finding the best plan.

## Rules that must always hold
1. A planned beam is really in the log: its diagonal fits under the bark at the narrow end of its section.
2. The beams planned from a log, with their cutting allowances, never overlap or add up to more than its length, in whole millimeters.
3. No customer's beam is planned from the wrong species, or from a worse grade than they ordered.
4. Demand that yard stock already covers adds nothing to a lot's ranking, and no beam in stock is counted for two orders.
5. A lot gets no credit for more beams than the yard lacks.
6. A lot never ranks below one that covers less demand for its price.
7. A seller never sees or changes another seller's lots, and never sees the mill's orders, stock or ranking.
8. When a lot has at most 6 logs, and at most 12 lacking beams in all are of its species, no way of sawing it covers more unfilled demand than its plan does. For a lot of several species, that's 12 between them.
9. No lot gets less than it would if its logs were sawn one at a time, poorest first, each for the most that it can give.
10. A lot's volume in the ranking is the volume of its plan.

## Other rules
- A section of a log gives one beam, so a thick log gets no credit for its side boards.
- Stock counts only at the ordered species and size, though it may be of a better grade.
- Demand is measured by the volume of the beams.
- The mill sets one thickness of bark for each species. Sellers measure over the bark.
- Grades are A (the best) to D, for logs and beams alike. A beam has the grade of its log.
- A log narrows evenly from end to end. One whose small end is wider than its large end is refused.
- Every beam takes one cutting allowance, on the side toward the large end, so a log that's exactly a beam's length doesn't give it.
- A beam's width and height can be swapped. Stock, shortages and plans show the smaller as the width.
- Spare stock of a better grade goes to the best grade that's still short.
- Each lot is ranked as if it were the only one bought. Of equally good buys the older comes first, and lots that cover nothing come last.
- The poorest log is the one of the worst grade, and then the thinnest at its small end, the shortest, and the thinnest at its large end.
- Of plans that cover the same volume, any may be shown, but the same data always gives the same one.
- The order in which a seller lists their logs doesn't change what the lot supplies.
- Closing an order doesn't change the stock, and nor does removing a lot. The sales office sets the new count.
- A lot's id is a random number of up to 15 digits, so that it says nothing of other lots. Lots that were offered while ids ran in sequence keep theirs. Lots are listed oldest first.
- A closed order can't be changed or reopened. A lot's logs can't be changed, so its seller withdraws it and offers another.
- The first admin, account 1, signs in only with `ADMIN_TOKEN`. To replace that token, change the setting and restart. Asking the service to gets a 409.
- A species has to be in `/species`, spelled just as it is there.
- Lengths are 300 to 30,000 mm, diameters 1 to 5,000, a beam's sides 1 to 2,000, bark 0 to 200 and the allowance 0 to 1,000. A price is 0.01 to 1,000,000,000, in one currency.
- A seller has at most 50 lots, of 1 to 500 logs each. An order has 1 to 200 lines. A line or a count has at most 1,000,000 beams.
- A species' name has 1 to 60 characters, and any other name 1 to 100, none of them NUL. A species' name is sent in a path, with a slash as `%2F`, so it can't have an ASCII control character, or be `.` or `..`, alone or beside a slash.
