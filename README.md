# Logs That Fill Orders

This HTTP service helps a sawmill decide which logs to buy. Sellers offer lots of logs, and the sales office enters customers' orders for beams and the stock in the yard. The service works out which beams would fit along each tapering log, and ranks the lots by the volume of lacking beams that each would supply for its price.

It also suggests what a budget should buy. A bought lot's beams are *on the way*, and count against the orders until they're sawn into stock. Delivering an order takes its beams out again. The data is in Postgres 14 or later.

## Ranking a first lot

These commands build the server, and start it at http://127.0.0.1:8080 on a new, empty database.

    stet build
    export ADMIN_TOKEN=$(openssl rand -hex 16)
    DATA=$(mktemp -d) kit/bin/with-database tmp/main &
    curl -s --retry 30 --retry-delay 1 --retry-connrefused 127.0.0.1:8080/healthz

In the same shell, add a species and a seller, who offers one log. Then enter an order for five beams, of which the yard has four.

    api() { curl -s "127.0.0.1:8080$2" -X "$1" -H "Authorization: Bearer ${TOKEN:-$ADMIN_TOKEN}" ${3:+--json} ${3:+"$3"}; echo; }

    api PUT /species/oak '{"bark_mm": 10}'
    api POST /accounts '{"name": "Ann", "role": "seller"}'
    ann=$(api POST /accounts/2/token | cut -d'"' -f4)

    lot=$(TOKEN=$ann api POST /lots '{"name": "North wood", "price": 90, "logs": [
      {"species": "oak", "grade": "B", "length_mm": 6100, "large_end_mm": 360, "small_end_mm": 280}]}' | tr -dc 0-9)

    beam='{"species": "oak", "grade": "B", "width_mm": 150, "height_mm": 200, "length_mm": 3000}'
    api POST /orders '{"customer": "Barn Builders", "lines": [{"beam": '"$beam"', "quantity": 5}]}'
    api PUT /stock '{"beam": '"$beam"', "quantity": 4}'

    api GET /ranking

The log could give two beams, but the yard lacks only one, so the lot is credited with one. Your lot will have another id.

```json
{"items":[{"rank":1,"lot":{"id":90417722356081,"seller_id":2,"name":"North wood","price":90.00,"status":"offered"},"covered_m3":0.090000000,"price_per_m3":1000.00}]}
```

Now see where the beam would lie and what a budget of 100 should buy. Then buy the lot, mark it sawn, deliver the order, and stop the server.

    api GET /lots/$lot/plan
    api GET '/suggestion?budget=100'
    api POST /lots/$lot/buy '{"price": 90, "min_covered_m3": 0.09}'
    api POST /lots/$lot/sawn '{}'
    api POST /orders/1/deliver
    kill $!

In production, build with `stet release` and set `DATABASE_URL`. The server doesn't start without an `ADMIN_TOKEN` of at least 16 bytes. `HOST` and `PORT` say where to listen, and `CUT_ALLOWANCE_MM` is the length lost to each saw cut, which is 10 unless it's set.

When you upgrade from a build without purchases, stop it before anything is bought. It would go on ranking the bought lots, and it won't start again on the new database.

## Routes

An account's role is `seller`, or one of the staff's: `buyer`, `sales` and `admin`, each of whom may do all that the one before may.

| Route | Who | What |
|-|-|-|
| `GET /ranking` | buyer | Every offered lot, the best buy first |
| `GET /suggestion?budget=240` | buyer | Up to ten lots that fit the budget, in the order to buy them |
| `GET /lots/:id/plan` | buyer | What a lot supplies, and its cuts, measured from each log's large end. Buying the lot fixes these |
| `GET /shortages` | buyer | Open orders, less the stock and the beams on the way that cover them |
| `POST /lots/:id/buy` | buyer | Buy an offered lot, if it still has this `price` and covers any `min_covered_m3`. The reply is its plan |
| `GET /incoming` | buyer | The beams on the way, which are the supplies of the bought lots |
| `POST /lots/:id/cancel` | buyer | Cancel a bought lot for good, which leaves the stock alone |
| `POST /lots/:id/sawn` | sales | Add a bought lot's supplies to stock, or else the `lines` that came off the saw |
| `POST /lots`, `PUT /lots/:id/price` | seller | Offer a lot, or change an offered lot's `price` |
| `GET /lots?status=offered`, `GET /lots/:id`, `DELETE /lots/:id` | its seller, or buyer | See lots, or withdraw an offered one. `status` is optional, and may also be `bought`, `sawn` or `canceled` |
| `POST /orders`, `PUT /orders/:id` | sales | Enter or replace an order |
| `POST /orders/:id/deliver` | sales | Take an open order's beams out of stock, and close it. The reply lists the beams that were taken |
| `POST /orders/:id/close` | sales | Close an order, and leave the stock alone |
| `PUT /stock` | sales | Set the count of one beam |
| `GET /orders?status=open`, `GET /orders/:id`, `GET /stock`, `GET /accounts` | buyer | See those. `status` is optional |
| `GET /species` | anyone signed in | The species, and their bark |
| `PUT /species/:name`, `POST /accounts`, `POST /accounts/:id/token` | admin | Set a species' bark, add an account, or replace its token |
| `GET /healthz` | anyone | Whether the server is up |

The ranking, the shortages and the beams on the way come whole. Other lists come 100 at a time, so pass a reply's `next` as `?after=`. A write that's repeated with the same `Idempotency-Key` header is done once, except that a token is always replaced. NOTES.md has the finer rules, and the range of each value.

A ranking or a suggestion is worked out afresh for each request, and gets a 504 after two minutes. [slow/README.md](slow/README.md) has measurements of how long they take, and of how near they come to the best.

## Delivering or closing an order

When an order goes out whole, deliver it. That takes each beam from stock in the worst grade that will do, and the reply shows the grades that were taken. It may take beams that another order needs, if no more are then lacking. Otherwise it gets a 409, with the first of these codes that applies.

| Code | Why | What to do |
|-|-|-|
| `order_closed` | The order has been delivered or closed | Enter a new order |
| `not_in_stock` | The stock can't fill it, and beams on the way don't count | Correct the count, or mark the lot sawn |
| `needed_by_another_order` | It would take better beams that are wanted elsewhere, and leave more lacking | Wait until the beams on the way are sawn |

When an order is called off, close it, and its beams stay in stock. When only part of it goes out, replace the order with what's left, and set the new counts with `PUT /stock`.

## Known limits

- `PUT /stock` overwrites a delivery that was made since the count was worked out.
- Sawing takes any `lines`, whatever the lot's logs were. With `{}` it stocks the ordered grade, and not the log's.
- A delivered order and a called-off one both show as `closed`, and closing either gets a 204.
- A lot that's slow to plan can't be bought while orders keep coming, since each change to the shortages has it planned again. It gets a 503 after two minutes.
- A plan gives one beam for each section of a log, so a thick log gets no credit for its side boards.
- Past 12 lacking beams, a small lot can be credited with about 5% too little. The measurement that none is over 1% short holds only for its sample.
- Past five lots, a suggestion may not be the best there is, and a larger budget can get a little less.
- `/healthz` doesn't check the database.
- Sellers have no rate limit, and account ids run in sequence.

## What's proved, and what's only tested

The numbers are those of the rules in NOTES.md. The proofs are about the answers that are given, and they stop at the database. So it's only tested that a good request gets an answer in time, that the right rows are read at one moment, that a change is stored whole or not at all, and that racing or repeated requests take turns. One test makes random changes to a mill, and compares its replies with a plain model.

### Shortages

It's proved that the shortages are exactly the ordered beams that the stock and the beams on the way can't fill, with the best grades served first. No beam is counted twice, or for a better grade than its own, and each lacking beam that's bought takes just that beam off the shortages (4).

### Plans

A search chooses the beams, and three rules are checked on every call. Each beam's diagonal is under the bark at its narrow end, in a log of its species and of its grade or better (1, 3). A log's beams and their allowances don't overlap or outrun it (2). A lot supplies no more than is lacking (5). It's proved that no plan is made unless these hold, so a search that broke one would get a 500. It's also proved that the test of a beam's fit rounds nothing, that a beam which fits at its narrow end fits all along, and that a plan's volume is that of its beams.

When at most 12 lacking beams are of a lot's species, it's proved that no way of sawing the lot covers more than its plan (8). Beams that none of its logs could give don't count toward the 12. Any other lot is proved to get at least what its logs would give one at a time, poorest first, each for its very most. If a log could give its most in several ways, that holds for one of them (9). How near such a lot comes to the most is only tested.

A lot is proved to show the plan for its own logs and the shortages until it's bought, and the saved plan after that. It's only tested that the same data gives the same plan, and that the order of a lot's logs doesn't change what it supplies.

### The ranking

It's proved that the ranking has each offered lot once, with the volume that its plan would show (10), and that no lot is below one that covers less for its price (6). The price of a cubic meter and the order of tied lots are only tested.

### Suggestions

It's proved that a suggestion has at most ten of the offered lots, none twice, and stays within the budget (12). If it has fewer than ten, each other lot that fits the rest of the budget was tried next, and came to no volume (13). It's only tested that those volumes are what buying the lots would cover, with no beam counted twice.

It's also only tested that a suggestion is the best of five lots or fewer, does as well as any one lot and as going down the ranking, needs each of its lots, lets no species crowd out another, and is the same for the same data.

### Purchases

It's proved that a lot is only bought if it's on offer at the buyer's price and covers the least that they asked for, and that its plan is the one for what's lacking at that moment (4, 11). At each commit, the database checks that a lot only goes from offered to bought, and then to sawn or canceled, and that only an offered lot is repriced or withdrawn. So a lot is bought once and sawn once (11).

It's only tested that a purchase's plan uses the mill's cutting allowance, and that sawing moves the beams into stock in one step (11).

### Deliveries

It's proved that beams are picked only for an open order, and just when the stock can fill all of it. They're as many as were ordered of each species and size, at the ordered grades or better, and never more than are in stock. A better grade stands in only once the worse ones that would do have run out. The reply lists just those beams, and the database is told once to take them and to close the order (14). The database checks that no count goes below zero. That the counts fall by just that much is only tested.

An order that gets the grades it asked for is proved to leave the shortages as they were. One that gets a better grade is proved to go out only after the shortages before and after have been compared, but that comparison is only tested (15).

### Sellers

For every route, including any that's added later, it's proved that only staff are let in, except to `/healthz`, `GET /species` and the five routes for a seller's lots. Only a request from staff reaches the orders, the stock, the purchases or everyone's lots. Any other reaches only the lots and logs of whoever sent it (7).

Those proofs trust the sign-in to say who's calling, and the server library to keep each seller to their own rows. Both are only tested, as is what each of the staff's roles may change. Nor do the proofs cover what a reply might hint at. Tests see that a seller is sent the same bytes whether or not another has offered a lot, or the mill has an order or stock. How long a reply takes isn't compared.

### Bodies and waiting

It's only tested that no route that changes anything ignores its body (16), and that a refused delivery, closing or canceling changes nothing (17).

Tests also hold each message to the database for a millisecond. A ranking or a suggestion of 2,000 lots then waits for under a second. Every read, and each write that takes many lines or logs, waits for under 400 ms with 200 of those. They measure the waiting and don't count statements, of which a delivery sends two for each kind of beam.

## Where things are

Each route is in the file of its subject, and the calculations are in files that don't touch the database. The code calls the shortages `needs`.

| In src/ | What it does |
|-|-|
| main, access, database | Start the server, say who may reach which rows, and define the tables |
| accounts, species, lots, orders, stock | Enter and list those. bodies has what their requests share |
| purchases, deliveries | Buy, saw and cancel lots, and deliver orders |
| yard, offers, planning | Read what the yard lacks, the lots on offer, and the cutting allowance |
| plan_view, ranking_view, suggestion_view | Answer the routes for a plan, the ranking and a suggestion |
| timber, layout | Say where a beam fits in a log, and check each cut |
| demand | Works out the shortages, and picks an order's beams from stock |
| plan | Plans a whole lot, by one of the searches in the next three rows |
| exact | Finds the best way to saw a lot, against at most 12 lacking beams |
| one_log, knapsack, knapsack_table | Find the very most that one log can give, which makes any other lot's first plan |
| tolls, search | Improve that plan. tolls has the logs trade beams, and search quickly saws one log again |
| ranking | Puts lots in order of their volume for the price |
| suggestion, suggestion/ | Choose the lots for a budget. outlook rules a lot out without planning it |
| proofs/ | Holds the longer proofs of the searches |

A calculation's tests are beside it, and the routes' tests are in src/scenes. The scripts in test/ send the built server its largest requests. To check everything, run `stet prove --thorough` and then `stet test --thorough --scripts`. The scripts' time limits are for the build that `--thorough` makes.
