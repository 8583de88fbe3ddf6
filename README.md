# Logs That Fill Orders

A sawmill's HTTP service. Sellers list their logs, the sales office enters orders and yard stock, and the service ranks the lots by the volume of lacking beams that each would supply for its price. For any lot, it shows where each beam would lie along each log. The data is in Postgres 14 or later.

## Running it

    stet build
    export ADMIN_TOKEN=$(openssl rand -hex 16)
    kit/bin/with-database tmp/main &

That serves http://127.0.0.1:8080 on a development database. In production, build with `stet release` and set `DATABASE_URL`. `HOST` and `PORT` say where to listen, and `CUT_ALLOWANCE_MM` is the length lost to each saw cut (10 unless set). Once it's up:

    api() { curl -s "127.0.0.1:8080$2" -X "$1" -H "Authorization: Bearer ${TOKEN:-$ADMIN_TOKEN}" ${3:+--json "$3"}; echo; }

    api PUT /species/oak '{"bark_mm": 10}'
    api POST /accounts '{"name": "Ann", "role": "seller"}'
    ann=$(api POST /accounts/2/token | cut -d'"' -f4)

    TOKEN=$ann api POST /lots '{"name": "North wood", "price": 90, "logs": [
      {"species": "oak", "grade": "B", "length_mm": 6100, "large_end_mm": 360, "small_end_mm": 280}]}'

    beam='{"species": "oak", "grade": "B", "width_mm": 150, "height_mm": 200, "length_mm": 3000}'
    api POST /orders '{"customer": "Barn Builders", "lines": [{"beam": '"$beam"', "quantity": 5}]}'
    api PUT /stock '{"beam": '"$beam"', "quantity": 4}'

    api GET /ranking
    api GET /lots/1/plan

The log could give two beams, but the yard lacks only one, so the ranking is:

    {"items":[{"rank":1,"lot":{"id":1,"seller_id":2,"name":"North wood","price":90.00},"covered_m3":0.090000000,"price_per_m3":1000.00}]}

## Routes

An account's role is `seller`, or one of the staff's: `buyer`, `sales` and `admin`, each of whom may do all that the one before may.

| Route | Who | What |
|-|-|-|
| `GET /ranking` | buyer | Every lot, the best buy first |
| `GET /lots/:id/plan` | buyer | What a lot supplies, and its cuts, measured from each log's large end |
| `GET /shortages` | buyer | Open orders, less the stock that covers them |
| `POST /lots`, `PUT /lots/:id/price` | seller | Offer a lot, or change its `price` |
| `GET /lots`, `GET /lots/:id`, `DELETE /lots/:id` | its seller, or buyer | See or withdraw lots |
| `POST /orders`, `PUT /orders/:id`, `POST /orders/:id/close` | sales | Enter, replace or close an order |
| `PUT /stock` | sales | Set the count of one beam |
| `GET /orders?status=open`, `GET /orders/:id`, `GET /stock`, `GET /accounts` | buyer | See those. `status` is optional |
| `GET /species` | anyone signed in | The species, and their bark |
| `PUT /species/:name`, `POST /accounts`, `POST /accounts/:id/token` | admin | Set a species' bark, add an account, or replace its token |
| `GET /healthz` | anyone | Whether the server is up |

The ranking and the shortages come whole. Other lists come 100 at a time, so pass a reply's `next` as `?after=`. A write that's repeated with the same `Idempotency-Key` header is done once, except that a token is always replaced. NOTES.md has the limits and the finer rules.

## How far to trust it

**Proved,** for the calculations, whatever they're given:
- The test of whether a beam fits at a point in a log is exact, with nothing rounded. A beam that fits at its narrow end fits along all of its length.
- The shortages are exactly what must go unfilled however the stock is shared out, with the best grades served first. They include no beam that the stock covers, and no beam in stock is counted twice or for a better grade.
- A plan's volume is that of the beams that it cuts.
- Given each lot's volume, the ranking has every lot once, and none is below one that covers less for its price.

**Checked on every call.** A search chooses the beams, and it's proved that no plan is returned unless these hold. If the search ever broke one, the request would get a 500.
- Each beam's diagonal is under the bark at its narrow end, and its log is of its species and of its grade or better.
- A log's beams don't overlap, and with their allowances they're no longer than the log.
- A lot supplies no more of any beam than the shortages have.

**Only tested:**
- That the search finds the most volume in one log, by comparing it with trying every sequence. With very many lengths on order it merges near ties, and then came within 2% in the tests.
- That each lot is planned from its own logs and the current open orders, stock and bark, and that the replies show what was worked out.
- Who may see and change what, the order of tied lots, and requests that race or are repeated.

**Not promised:** the best way to share the orders among a lot's logs. They're planned one at a time, poorest first, so a lot's volume can be sawn but might be bettered.

A ranking is worked out afresh for each request. On four cores, half a million logs against 200 kinds of beam took 4 seconds. It gets a 504 after two minutes.
