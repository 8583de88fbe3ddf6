# Reviews

## 2027-01-07, of 4118d7f

One bug was found, and it's about time. No wrong answer, lost data or panic was seen.

### Bug: a suggestion among ordinary logs can take well over half a minute, or get a 504

**Input.** Oak has 12 mm of bark. One seller offers lots of 500 logs, each at 50,000. The logs are the project's own ordinary ones, of 3 to 12 m (`any_log` in test/largest.py). Enter the orders in the table, 200 lines to an order, and send `GET /suggestion?budget=1000000000`.

**The right answer** is a suggestion in under 30 s. NOTES.md promises that for 25,000 ordinary logs, whatever is on order, and only excuses very long logs.

**What it did,** on four cores with no other request:

| Lots | Logs in all | Lines on order | Ranking | Suggestion |
|-|-|-|-|-|
| 5 | 2,500 | 1,000 short | 1.2 s | **41 s** |
| 6 | 3,000 | 1,000 short | 1.0 s | 17 s |
| 50 | 25,000 | 1,000 short | 6 s | **43 s** |
| 5 | 2,500 | 3,000 short | 2.5 s | **92 s** |
| 50 | 25,000 | 3,000 mixed | 3.5 s | **31 s** |
| 50 | 25,000 | 5,000 mixed | 6 s | **64 s** |
| 50 | 25,000 | 10,000 mixed | 15 s | **a 504** |

Mixed lines are `any_line` in test/largest.py. Short ones are `short_line` in slow/ranking.py: five sections, in lengths of 300 to 2,000 mm. It takes a large order book. Against 200 lines of either sort, or 1,000 mixed, every suggestion took under 20 s.

To repeat a mixed row, call `suggest_and_buy(25_000, 500, 5000, 20, 50000)` from slow/suggestion.py. For a short row, put `short_line` in place of its `any_line`, and call `suggest_and_buy(2500, 500, 1000, 200, 50000)`. Its own check of the time then fails.

### For the owner to decide

Each of these was seen, and each is allowed by the tickets or the notes. X is an oak beam of 150 × 200 × 3,000 mm.

1. **A delivery can use up the beams that another order needs.** The stock is 2 X of grade A, and 2 of grade B are on the way. One order is for 2 A and another for 2 B, so nothing is lacking. Delivering the B order sends out the A beams. The A order then gets a 409, 2 A have to be bought, and the B beams on the way are spare. This is the second open question in NOTES.md.
2. **Delivering ignores a body.** An order is for 5 X. Sending `{"lines": […]}` with 2 X, as one would for sawing, gets a 200, takes all 5 and closes the order for good. Buying and sawing refuse a field that they don't know.
3. **Closing a delivered order gets a 204.** Someone who calls an order off isn't told that it has already gone out. Both kinds of order show as `closed`.
4. **A count can undo a delivery.** README.md has the office record a part delivery with `PUT /stock`. With 10 X in stock, one clerk works out 8, while another delivers an order for 4. Setting 8 then gets a 204, though the yard has 4.
5. **Sawing with `{}` stocks the ordered grade, and not the log's.** A grade A log that's bought for 2 X of grade C puts 2 C in stock. If that order is called off, one for 2 A shows as lacking and can't be delivered. The ticket asked for this, but NOTES.md also says that a beam has the grade of its log.
6. **A slow lot can't be bought while orders keep coming, even for another species.** 500 oak logs of 30 m, tapering from 700 to 200 mm, took 6 s to plan against 1,000 short lines. With an order for ash entered every 3 s, buying them got a 503 after two minutes. The lot stayed on offer.
7. **A small lot can be credited with 5% too little.** 329 lots of 5 to 7 logs were cut to fill an order of 13 to 21 beams exactly. 26 got less than the order. The worst, of 6 logs and 16 beams, got 0.671 of 0.707 m³. README.md's "none is over 1% short" only holds for its own sample.

### What else was tried

All of it was on the built server.
- **An independent model,** over 8,100 random steps, with allowances of 0, 10 and 1,000 mm and logs at the very limits of length and diameter. It agreed on the stock, the shortages, the beams on the way, deliveries and the ranking's order. 1,288 small plans matched trying every way, and buying each suggestion covered what it said.
- **Races and restarts.** Two servers shared a database, and one was killed three times during 2,000 deliveries, purchases and sawings, sent 24 at once and retried under their keys. Each happened once, and the stock added up. Racing offers stopped at each seller's 50.
- **Strangers and repeats:** another seller's lots, the wrong role, no token, and a key that's reused for another order, route or caller.
- **Odd input:** 28 species' names with quotes, braces, slashes or unusual characters, each taken from offer to delivery. Also malformed prices, budgets, ids and bodies, and paging through 840 counts and 1,509 lots.
- **Size:** 25,000 lots of one log, 300,000 open lines, and buying, reading back and sawing 500 of the largest logs, of a species with the longest name.

### What's called proved

Three slips were made in a scratch copy, and all 153 claims were still proved. README.md called these parts proved, and is corrected in the next commit. The program itself got them right.
- A suggestion halved each lot's volume.
- A suggestion ignored what its earlier lots supply, and so counted the same beams twice.
- A purchase was planned with half the mill's cutting allowance.

## 2027-01-07, a second review, of 76670b5

This looked where the first didn't: large markets of several species, a database that's distant or failing, upgrades, and years of history. Two bugs were found. No lost data or panic was seen. The program is unchanged, so the first review's bug is still open.

### Bug 1: among many lots, a suggestion can leave a whole order unfilled, or pay far too much

**Input.** Oak and ash have 10 mm of bark, and the allowance is 10 mm. Everything is of grade B. One order is for 40 oak and 30 ash beams, all 150 × 200 × 3,000 mm. Offer these lots in this order, from two sellers or more, and send `GET /suggestion?budget=10000`.

| Lots | Price of each | Logs in each (length, large end, small end) | Each covers |
|-|-|-|-|
| 10 | 40 | one oak of 3,100, 320, 300 | 0.09 m³ |
| 80 | 2,000 | 20 oak of 6,100, 360, 280 | 3.6 m³, which is all the oak |
| 1 | 1,800 | 15 ash of 6,100, 360, 280 | 2.7 m³, which is all the ash |

**The right answer** is one large oak lot and the ash lot, which cover 6.3 m³ for 3,800. Buying those two leaves no shortages, and it's what's suggested when there are only 10 large oak lots. The suggestion does meet the minimums in NOTES.md. But the ticket's complaint was that going down the ranking lost 22%, and this loses 43%. README.md's worst case is 5.37%, in markets of up to 30 lots. Of larger ones it says that the best isn't known, and only warns of lots of hundreds of logs.

**What it did.** It suggested one oak lot alone, 3.6 m³ for 2,000. That leaves 8,000 and nine places unused, and no ash is bought. A buyer would take it that nothing else on offer helps. Budgets of 3,800 and 1,000,000,000 get the same.
- **It can pay 9,999 for what 3,800 buys.** Offer one more lot, of 20 such oak logs and 15 such ash, at 9,999. That lot alone is then suggested.
- **It can lose 75%.** Add elm, fir and yew, each ordered and offered as the ash is. It still suggests 3.6 m³, where 9,200 buys 14.4.
- **One seller's 50 lots can shut out another's.** The ash lot is also left out with 40 large oak lots in place of 80, though not with 30 or 50.

It happens in random markets too. These had 100 to 400 lots of 1 to 40 ordinary logs, at 80 to 160 for a cubic meter of log. Each lot was of one of two to four species, most often oak, and each species had 5 to 20 lines on order.
- In 13 of 100, the suggestion left both a place and the money for a lot that would have covered more. The worst covered 9.21 m³ for 6,981 of a budget of 10,000, and adding three lots to it gave 12.64 m³ for 9,950.
- In 17 of 40, a larger budget got less than a smaller one. The worst got 30.24 m³ from a budget of 50,000, and 27.94 m³ from 100,000, at a higher price.

### Bug 2: with the database a millisecond away, many small lots miss the promised times

**Input.** 25,000 ordinary logs are on offer, against 200 mixed lines (`any_log` and `any_line` in test/largest.py). `DATABASE_URL` names a proxy that holds each message to Postgres for 1 ms, to stand for a database on another machine. Send `GET /ranking`, and then `GET /suggestion?budget=30000`.

**The right answer** is a suggestion in under 30 s (NOTES.md), and a ranking in "a few seconds at most" (the ticket in dd94ef7). Neither depends on the size of the lots.

**What it did.** The times in parentheses are through the same proxy with no delay. Only a market of very many lots is hit, so this is the lesser bug.

| Lots | Logs in each | Ranking | Suggestion |
|-|-|-|-|
| 1,000 | 25 | 2.2 s (0.9) | 3.8 s (2.5) |
| 4,166 | 6 | 6.4 s (1.1) | 8.1 s (2.6) |
| 25,000 | 1 | **34 s** (3.4) | **36 s** (4.1) |

### For the owner to decide

1. **Sawing takes any `lines`, whatever the lot's logs were.** A lot of one 6 m oak log of grade B was marked sawn as 1,000 ash beams of grade A and 30 m, and got a 204. So a mistyped lot id ends the wrong lot for good, and stocks beams that it couldn't have given.
2. **`/healthz` says `ok` while the database can't be reached,** and the ranking gets a 503. A monitor that goes by it wouldn't notice.

### What else was tried

All of it was on the built server, and nothing was wrong.
- **A failing database.** Connections were cut at random, often at a commit, during 1,090 purchases, sawings, deliveries and new orders. Retried under their keys, each happened once, and the stock added up. Of 600 more deliveries with no key, each that was told "it can't be done now" was still open. The server came back by itself after an outage.
- **Upgrades** from the builds of af193de and 0985dc8, with 250 lots, and with the old server still running. Lots and their order, orders, stock, tokens, used keys and each seller's 50 carried over. The old builds then refused to start, as README.md says.
- **Many callers:** 16 suggestions or 32 rankings at once, and 60 purchases or 60 deliveries of 200 lines. All succeeded, and small requests stayed quick during the suggestions. A suggestion stops when its caller hangs up, and a server on one core gives the same one.
- **Years of history:** 100,000 closed orders, 20,000 sawn lots and 20,000 counts, put in by SQL. With 25,000 logs on offer, a ranking took 1 s and a suggestion 4 s.
- **Small lots past the limit of 12 beams.** Of 22,460 lots of 2 to 4 logs, all but 12 matched trying every way. The worst was 2.7% short.
- **Odd requests:** a `next` from another caller or list, a field or a parameter sent twice, `HEAD` from a seller, and paging with the database in another time zone and style of date.
