# Measurements

The programs in this folder measure how good and how quick the answers are. They take too long for the gate, so they're run by hand, as the top of each file says. The times are for four cores.

## How near a plan comes to the most

Once more than 12 lacking beams are of a lot's species, a bounded search starts by sawing the logs one at a time, poorest first, each for the very most, and keeps only what covers more. The plan can be sawn, but might be bettered, so a lot can even get a little less than some of its own logs would as a lot. These random lots of mixed logs were measured against a ceiling that no plan can pass, so the true gap is no larger:

| Lots | Logs in each | Kinds of beam on order | Short on average | At worst |
|-|-|-|-|-|
| 200 | 8 | 10 | 0.48% | 10.49% |
| 80 | 25 | 10 | 0.21% | 2.10% |
| 10 | 25 | 200 | 0.11% | 0.41% |
| 20 | 100 | 20 | 0.10% | 0.94% |
| 5 | 100 | 200 | 0.62% | 0.82% |
| 3 | 500 | 200 | 0.10% | 0.11% |
| 1 | 500 | 1,000 | 1.74% | 1.74% |

The ceiling is loose for small lots. `slow/nearness.stet` makes the table.

A test in src/plan.tests compares 100 random lots of 7 logs, against 25 beams, with trying every way. At least 98 get the very most, and none is over 1% short. That holds only for its sample. Of 329 lots of 5 to 7 logs that were cut to fill an order of 13 to 21 beams exactly, 26 got less than the order, and the worst got 5% less.

## How long a ranking takes

`slow/ranking.py` took these times, against 200 kinds of beam.

| Logs | Beams on order | Time |
|-|-|-|
| 25,000 of 3 to 12 m | Mixed sections | 1 s |
| Half a million of those | Mixed sections | 17 s |
| 25,000 of 20 to 30 m | Short lengths of five sections | 2 s |
| 25,000 of 30 m, strongly tapered | Lengths of two sections | 15 s |

Finding a log's very most is slowest where it's long and many lengths nearly tie. `test/slowest.py` tries logs and orders of many such shapes, of which the worst took about 50 times the CPU time of an ordinary log. More kinds of beam take longer too, and rankings that are asked for at once share the cores.

## How near a suggestion comes to the best

With at most five lots that cover something and fit the budget, every choice and order is tried. With more, it starts from the better of the largest lot and going down the ranking, and a bounded search keeps what covers more, or as much for less. The search judges each lot by what the others leave lacking, so many lots of one species don't crowd out another's.

These random markets were compared with trying every choice and order. `slow/budgets.stet` makes the table.

| Markets | Lots in each | Logs in a lot | Beams on order | Budget, in average logs | Got the most | Short on average | At worst |
|-|-|-|-|-|-|-|-|
| 100 | 8 | 1 to 4 | 1 to 4 of 6 kinds | 10 | 98 | 0.09% | 5.37% |
| 100 | 12 | 1 to 4 | 1 to 4 of 10 kinds | 6 | 98 | 0.05% | 4.58% |
| 40 | 30 | 1 to 6 | 1 to 4 of 10 kinds | 4.5 | 38 | 0.10% | 2.45% |
| 40 | 8 | 1 to 25 | 1 to 10 of 20 kinds | 40 | 38 | 0.01% | 0.41% |
| 40 | 16 | 1 to 10 | Plenty of 10 kinds | 30 | 36 | 0.07% | 1.58% |
| 40 | 16 | 1 to 10 | Plenty of 10 kinds | 60 | 39 | 0.01% | 0.26% |

The best isn't known for larger markets. Lots of hundreds of logs get only a few tries, so they may fall further short.

**A larger budget can still get less,** past five lots, since the search takes another path. The same program tried eight budgets, from 5,000 to 1,000,000,000, in each of 40 random markets of 100 to 400 lots and two to four species. In 23 of them, some budget got less than a smaller one. The loss was 0.7% in the middle case, and 2.05% at worst.

## How long a suggestion takes

NOTES.md promises half a minute, for up to 25,000 ordinary logs and 1,000 lines on order. `slow/suggestion.py` took these times. Short beams are 300 to 2,000 mm, in five sections.

| Lines on order | Five lots of 500 logs | 25,000 logs, in lots of up to 500 |
|-|-|-|
| 200 of mixed sections | 5 s | 1 to 11 s |
| 1,000 of mixed sections | 8 s | 2 to 15 s |
| 1,000 short | 12 s | 5 to 11 s |
| 1,000 of nine other shapes | 3 to 17 s | 4 to 18 s |
| 3,000 short | 26 s | 17 s |
| 3,000 of mixed sections | | 22 s |
| 5,000 of mixed sections | | 41 s |
| 10,000 of mixed sections | | 89 s |

That time gives way where large lots nearly tie. Fifty lots at one price, which differed in just one of their 500 logs, took 37 s against 1,000 short lines that each had a section of its own. Very long logs are slower too: 25,000 strongly tapered ones of 30 m took 44 s.

## A distant database

With each message to the database held for 1 ms, 25,000 lots of one log took 1 s to rank and 2 s for a suggestion, as they did without the delay (`slow/distant.py`).
