# Logs That Fill Orders

A sawmill's HTTP service. Sellers list their logs, the sales office enters orders and yard stock, and the service ranks the lots by the volume of lacking beams that each would supply for its price. For any lot, it shows where each beam would lie along each log. It suggests what a budget should buy, and counts a bought lot's beams against the orders until they're sawn into stock. Delivering an order takes its beams out again. The data is in Postgres 14 or later.

## Running it

    stet build
    export ADMIN_TOKEN=$(openssl rand -hex 16)
    kit/bin/with-database tmp/main &

That serves http://127.0.0.1:8080 on a development database. In production, build with `stet release` and set `DATABASE_URL`. `HOST` and `PORT` say where to listen, and `CUT_ALLOWANCE_MM` is the length lost to each saw cut (10 unless set). Once it's up:

    api() { curl -s "127.0.0.1:8080$2" -X "$1" -H "Authorization: Bearer ${TOKEN:-$ADMIN_TOKEN}" ${3:+--json "$3"}; echo; }

    api PUT /species/oak '{"bark_mm": 10}'
    api POST /accounts '{"name": "Ann", "role": "seller"}'
    ann=$(api POST /accounts/2/token | cut -d'"' -f4)

    lot=$(TOKEN=$ann api POST /lots '{"name": "North wood", "price": 90, "logs": [
      {"species": "oak", "grade": "B", "length_mm": 6100, "large_end_mm": 360, "small_end_mm": 280}]}' | tr -dc 0-9)

    beam='{"species": "oak", "grade": "B", "width_mm": 150, "height_mm": 200, "length_mm": 3000}'
    api POST /orders '{"customer": "Barn Builders", "lines": [{"beam": '"$beam"', "quantity": 5}]}'
    api PUT /stock '{"beam": '"$beam"', "quantity": 4}'

    api GET /ranking
    api GET /lots/$lot/plan

The log could give two beams, but the yard lacks only one, so the ranking is:

    {"items":[{"rank":1,"lot":{"id":90417722356081,"seller_id":2,"name":"North wood","price":90.00,"status":"offered"},"covered_m3":0.090000000,"price_per_m3":1000.00}]}

To buy it, and later put its beam in stock:

    api GET '/suggestion?budget=100'
    api POST /lots/$lot/buy '{"price": 90, "min_covered_m3": 0.09}'
    api POST /lots/$lot/sawn '{}'

The yard now has all five, so the order can go out:

    api POST /orders/1/deliver

When you upgrade from a build without purchases, stop it before anything is bought. It would go on ranking the bought lots, and it won't start again on the new database.

## Routes

An account's role is `seller`, or one of the staff's: `buyer`, `sales` and `admin`, each of whom may do all that the one before may.

| Route | Who | What |
|-|-|-|
| `GET /ranking` | buyer | Every offered lot, the best buy first |
| `GET /suggestion?budget=240` | buyer | Up to ten lots that fit the budget, in the order to buy them |
| `GET /lots/:id/plan` | buyer | What a lot supplies, and its cuts, measured from each log's large end. Buying the lot fixes these |
| `GET /shortages` | buyer | Open orders, less the stock and the beams on the way that cover them |
| `POST /lots/:id/buy` | buyer | Buy an offered lot, if it still has this `price` and covers any `min_covered_m3`. The reply is its plan |
| `GET /incoming` | buyer | The beams on the way, which are the supplies of the bought lots |
| `POST /lots/:id/cancel` | buyer | Cancel a bought lot for good |
| `POST /lots/:id/sawn` | sales | Add a bought lot's supplies to stock, or else the `lines` that came off the saw |
| `POST /lots`, `PUT /lots/:id/price` | seller | Offer a lot, or change an offered lot's `price` |
| `GET /lots?status=offered`, `GET /lots/:id`, `DELETE /lots/:id` | its seller, or buyer | See lots, or withdraw an offered one. `status` is optional, and may also be `bought`, `sawn` or `canceled` |
| `POST /orders`, `PUT /orders/:id` | sales | Enter or replace an order |
| `POST /orders/:id/deliver` | sales | Take an open order's beams out of stock, and close it. The reply lists the beams that were taken |
| `POST /orders/:id/close` | sales | Close an order, and leave the stock alone |
| `PUT /stock` | sales | Set the count of one beam |
| `GET /orders?status=open`, `GET /orders/:id`, `GET /stock`, `GET /accounts` | buyer | See those. `status` is optional |
| `GET /species` | anyone signed in | The species, and their bark |
| `PUT /species/:name`, `POST /accounts`, `POST /accounts/:id/token` | admin | Set a species' bark, add an account, or replace its token |
| `GET /healthz` | anyone | Whether the server is up |

The ranking, the shortages and the beams on the way come whole. Other lists come 100 at a time, so pass a reply's `next` as `?after=`. A write that's repeated with the same `Idempotency-Key` header is done once, except that a token is always replaced. A write that has nothing to be told, such as delivering, closing or canceling, takes no body or `{}`, and gives any other a 400. NOTES.md has the limits and the finer rules.

## Delivering or closing an order

- **When an order goes out whole, deliver it.** That takes the ordered grade from stock, and the next better one if that runs out. If the stock can't fill the order, it gets a 409 and nothing changes, so correct the count or mark the lot sawn, and try again.
- **If it gets a 409 with the code `needed_by_another_order`,** the better beams in stock are wanted elsewhere, and some that would do for it are on the way. Deliver it once those are sawn.
- **When an order is called off, close it.** Its beams stay in stock for other orders. A closed order can't be delivered afterward.
- When only part goes out, replace the order with what's left, and set the new counts with `PUT /stock`.

A ranking or a suggestion is worked out afresh for each request, and gets a 504 after two minutes. [slow/README.md](slow/README.md) has measurements of how long they take, and of how near they come to the best.

## How far to trust it

The numbers are those of the rules in NOTES.md.

**Proved,** for the calculations, whatever they're given:
- The test of whether a beam fits at a point in a log is exact, with nothing rounded. A beam that fits at its narrow end fits along all of its length (1).
- The shortages are exactly the ordered beams that the stock can't fill, with the best grades served first. No beam in stock is counted twice, or for a better grade than its own (4).
- Adding lacking beams to the stock, or to those on the way, takes just those beams off the shortages (4).
- Beams are picked for a delivery if the stock can fill the whole order, and otherwise none are. They're as many as were ordered of each species and size, at the ordered grades or better, and never more than are in stock (14). A better grade stands in only once the worse ones that would do have run out.
- An order that gets just the grades it asked for leaves the shortages as they were (15).
- A plan's volume is that of the beams that it cuts.
- When at most 12 lacking beams are of a lot's species, no way of sawing the lot gives a greater volume of them than its plan does. Beams that none of its logs could give don't count toward the 12 (8).
- Any other lot gets at least what its logs would give if they were sawn one at a time, poorest first, each for its very most. If a log could give its most in several ways, that holds for one of them (9).

**Proved,** for the routes:
- `/shortages` shows the open orders less the stock and the beams on the way.
- Until a lot is bought, its plan is the one that's calculated for its logs and those shortages (4, 5). After that, it's the plan that was saved.
- The ranking has each offered lot once, with the volume that its plan would show (10). No lot is below one that covers less for its price (6).
- A lot is only bought if it's on offer at the buyer's price, and covers the least that they asked for. Its plan is the one for what's lacking at that moment (4, 11). That this plan uses the mill's cutting allowance is only tested.
- A suggestion has at most ten of the offered lots, none twice, and their prices add up to no more than the budget (12). That its volumes are what buying those lots would cover, with no beam counted twice, is only tested.
- If a suggestion has fewer than ten lots, each other offered lot that fits the rest of the budget was tried as the next purchase, and came to no volume (13). That this is the volume that buying it would give is only tested.
- Only an open order is delivered, and the reply lists just the beams that were picked for it. The database is told once to take those from stock, and to close the order (14). That the counts then fall by just that much is only tested.
- A delivery with a better grade only succeeds once the shortages before and after have been compared, with the other orders and the beams on the way, and no more would be lacking (15). The comparison itself is only tested.

Those proofs stop at the database. It's only tested that the right orders, stock, lots, logs, bark and purchases are read, all at one moment. It's also only tested that a change is stored as given, whole or not at all, and that racing requests take turns.

**Proved,** for every route, including any that's added later (7):
- Only staff are let in, except to `/healthz`, `GET /species` and the five routes for a seller's lots.
- Only a request from staff reaches the orders, the stock, the purchases or everyone's lots, and so the ranking and suggestions. Any other request reaches lots and logs only as those of whoever sent it.

Those proofs trust the sign-in to say who's calling, and the server library to keep each seller to their own rows. They don't cover what a reply might hint at, as by an id or a refusal. All of that is only tested.

**Checked on every call.** A search chooses the beams, and it's proved that no plan is made unless these hold. If the search ever broke one, the request would get a 500.
- Each beam's diagonal is under the bark at its narrow end, and its log is of its species and of its grade or better (1, 3).
- A log's beams don't overlap, and with their allowances they're no longer than the log (2).
- A lot supplies no more of any beam than the shortages have (5).

**Checked by the database,** at each commit. A lot's status only goes from offered to bought, and then to sawn or canceled, and only an offered lot is repriced or withdrawn. So a lot is bought once and sawn once (11). No count in stock goes below zero (14).

The proofs are about the answers that are given. That a good request gets one in time, and isn't refused, is only tested.

**Only tested:**
- How near a lot past the limit comes to the most. The search that improves its first plan may merge near ties.
- That a suggestion is the best of five lots or fewer, does as well as any one lot and as going down the ranking, needs each of its lots, and lets no species crowd out another. Random markets are compared with a plain model.
- That no route that changes anything ignores its body (16), and that a request doesn't send the database a statement for each row.
- That sawing takes a lot's beams off the way and into stock in one step (11).
- That the same data gives the same plan and the same suggestion, and that the order of a lot's logs doesn't change what it supplies.
- That what's sent is saved and read back, and that the replies' JSON has what was worked out. Random changes to a mill with two species are compared with a plain model.
- That a seller is sent the same bytes whether or not another has offered a lot, or the mill has an order or stock. How long a reply takes isn't compared.
- What each of the staff's roles may change, the price of a cubic meter, the order of tied lots, and requests that race or are repeated.
