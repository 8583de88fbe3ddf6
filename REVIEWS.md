# Reviews

## 2027-01-07, of 4118d7f

One bug was found, and it's about time. No wrong answer, lost data or panic was seen.

### Bug: a suggestion among ordinary logs can take well over half a minute, or get a 504

**Input.** Oak has 12 mm of bark. One seller offers lots of 500 logs, each at 50,000. The logs are the project's own ordinary ones, of 3 to 12 m (`any_log` in test/largest.py). Enter the orders in the table, 200 lines to an order, and send `GET /suggestion?budget=1000000000`.

**The right answer** is a suggestion in under 30 s. NOTES.md promises that for 25,000 ordinary logs, whatever is on order, and only excuses very long logs.

**What it did,** on four cores with no other request:

| Lots | Logs in all | Lines on order | Ranking | Suggestion |
|-|-|-|-|-|
| 5 | 2,500 | 1,000 short | 1.2 s | **41 s** |
| 6 | 3,000 | 1,000 short | 1.0 s | 17 s |
| 50 | 25,000 | 1,000 short | 6 s | **43 s** |
| 5 | 2,500 | 3,000 short | 2.5 s | **92 s** |
| 50 | 25,000 | 3,000 mixed | 3.5 s | **31 s** |
| 50 | 25,000 | 5,000 mixed | 6 s | **64 s** |
| 50 | 25,000 | 10,000 mixed | 15 s | **a 504** |

Mixed lines are `any_line` in test/largest.py. Short ones are `short_line` in slow/ranking.py: five sections, in lengths of 300 to 2,000 mm. It takes a large order book. Against 200 lines of either sort, or 1,000 mixed, every suggestion took under 20 s.

To repeat a mixed row, call `suggest_and_buy(25_000, 500, 5000, 20, 50000)` from slow/suggestion.py. For a short row, put `short_line` in place of its `any_line`, and call `suggest_and_buy(2500, 500, 1000, 200, 50000)`. Its own check of the time then fails.

### For the owner to decide

Each of these was seen, and each is allowed by the tickets or the notes. X is an oak beam of 150 × 200 × 3,000 mm.

1. **A delivery can use up the beams that another order needs.** The stock is 2 X of grade A, and 2 of grade B are on the way. One order is for 2 A and another for 2 B, so nothing is lacking. Delivering the B order sends out the A beams. The A order then gets a 409, 2 A have to be bought, and the B beams on the way are spare. This is the second open question in NOTES.md.
2. **Delivering ignores a body.** An order is for 5 X. Sending `{"lines": […]}` with 2 X, as one would for sawing, gets a 200, takes all 5 and closes the order for good. Buying and sawing refuse a field that they don't know.
3. **Closing a delivered order gets a 204.** Someone who calls an order off isn't told that it has already gone out. Both kinds of order show as `closed`.
4. **A count can undo a delivery.** README.md has the office record a part delivery with `PUT /stock`. With 10 X in stock, one clerk works out 8, while another delivers an order for 4. Setting 8 then gets a 204, though the yard has 4.
5. **Sawing with `{}` stocks the ordered grade, and not the log's.** A grade A log that's bought for 2 X of grade C puts 2 C in stock. If that order is called off, one for 2 A shows as lacking and can't be delivered. The ticket asked for this, but NOTES.md also says that a beam has the grade of its log.
6. **A slow lot can't be bought while orders keep coming, even for another species.** 500 oak logs of 30 m, tapering from 700 to 200 mm, took 6 s to plan against 1,000 short lines. With an order for ash entered every 3 s, buying them got a 503 after two minutes. The lot stayed on offer.
7. **A small lot can be credited with 5% too little.** 329 lots of 5 to 7 logs were cut to fill an order of 13 to 21 beams exactly. 26 got less than the order. The worst, of 6 logs and 16 beams, got 0.671 of 0.707 m³. README.md's "none is over 1% short" only holds for its own sample.

### What else was tried

All of it was on the built server.
- **An independent model,** over 8,100 random steps, with allowances of 0, 10 and 1,000 mm and logs at the very limits of length and diameter. It agreed on the stock, the shortages, the beams on the way, deliveries and the ranking's order. 1,288 small plans matched trying every way, and buying each suggestion covered what it said.
- **Races and restarts.** Two servers shared a database, and one was killed three times during 2,000 deliveries, purchases and sawings, sent 24 at once and retried under their keys. Each happened once, and the stock added up. Racing offers stopped at each seller's 50.
- **Strangers and repeats:** another seller's lots, the wrong role, no token, and a key that's reused for another order, route or caller.
- **Odd input:** 28 species' names with quotes, braces, slashes or unusual characters, each taken from offer to delivery. Also malformed prices, budgets, ids and bodies, and paging through 840 counts and 1,509 lots.
- **Size:** 25,000 lots of one log, 300,000 open lines, and buying, reading back and sawing 500 of the largest logs, of a species with the longest name.

### What's called proved

Three slips were made in a scratch copy, and all 153 claims were still proved. README.md called these parts proved, and is corrected in the next commit. The program itself got them right.
- A suggestion halved each lot's volume.
- A suggestion ignored what its earlier lots supply, and so counted the same beams twice.
- A purchase was planned with half the mill's cutting allowance.
