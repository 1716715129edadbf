# Haul Tire Life Guarantees

A mine buys its truck tires with a promise that they'll last a certain number of hours on average. This service keeps each order open until those hours have been worked, or the supplier has credited the mine for the shortfall. It's an HTTP API that keeps its data in Postgres.

Each person who calls it has one role.

- A **buyer** places orders, and uses credit on later ones. An order has *lines*, and each line is some tires with one price and one guarantee.
- The tire **shop** records deliveries, inspections and failures, and each *fitting*, which is the time that a tire spends at one position on a truck. The tire earns the hours that the truck's meter gains in that time. Reporting a failure retires the tire, even if it simply wore out.
- A **supplier** agrees with each report, or disputes its cause, its hours or its tread. It also issues *interim credits* while a line is open.
- An **arbiter** decides disputes, and puts wrong hours right. Each fitting that it changes gets an *entry*, which the supplier can read.
- An **admin** adds the suppliers and the accounts.

The service totals each line's hours, leaves out accidents and unused tread, and works out the credit that's due. It also forecasts that credit from how fast the tires are wearing. Once every tire is retired and every cause is decided, the line can be *settled*, which issues a final credit for whatever the interim ones left.

SPEC.md is the owner's brief, and NOTES.md has the numbered rules and the details that this page leaves out.

## Trying it

You need `stet`, `curl` and `openssl`, and Postgres 14 or later has to be installed. Run these commands in one shell, from this folder. With no `DATABASE_URL`, `stet run` starts a Postgres of its own with an empty database, and the service makes its tables there. The last command waits for it to be built and to start.

    unset DATABASE_URL
    export ADMIN_TOKEN=$(openssl rand -hex 16)
    stet run &
    SERVER=$!
    until curl -sf 127.0.0.1:8080/healthz; do sleep 1; done; echo

This example takes one order from purchase to settlement. Two tires cost $50,000 each, and should average 5,000 hours. One fails at 1,000 hours and the other lasts 8,000, so the mine is owed 1,000 hours, or $10,000.

    post() { curl -s "127.0.0.1:8080$2" -H "Authorization: Bearer $1" -H 'Content-Type: application/json' -d "$3"; echo; }
    get() { curl -s "127.0.0.1:8080$2" -H "Authorization: Bearer $1"; echo; }
    token() { post $ADMIN_TOKEN /accounts/$1/token | cut -d'"' -f4; }

    post $ADMIN_TOKEN /suppliers '{"name":"Andes Tire"}'
    post $ADMIN_TOKEN /accounts '{"name":"Bea","role":"buyer"}'
    post $ADMIN_TOKEN /accounts '{"name":"Tom","role":"shop"}'
    post $ADMIN_TOKEN /accounts '{"name":"Sam","role":"supplier","supplier_id":1}'
    BUYER=$(token 2) SHOP=$(token 3) SUPPLIER=$(token 4)

    post $BUYER /orders '{"supplier_id":1,"reference":"PO-1","lines":[{"description":"59/80R63","quantity":2,"unit_price_cents":5000000,"guaranteed_hours":5000}]}'
    post $SHOP /lines/1/deliveries '{"at":"2025-01-01T08:00:00Z","serials":["A1","A2"]}'
    post $SHOP /trucks '{"name":"Truck 101"}'
    post $SHOP /tires/1/fittings '{"truck_id":1,"position":1,"at":"2025-01-02T08:00:00Z","meter":20000}'
    post $SHOP /tires/2/fittings '{"truck_id":1,"position":2,"at":"2025-01-02T08:00:00Z","meter":20000}'

    post $SHOP /fittings/1/removal '{"at":"2025-03-01T08:00:00Z","meter":21000}'
    post $SHOP /tires/1/failure '{"cause":"defect","reason":"The tread separated."}'
    post $SUPPLIER /failures/1/agreement
    get $BUYER /lines/1                  # a provisional shortfall of 4,000 hours
    get $BUYER '/tires?status=running'   # A2
    post $SUPPLIER /lines/1/credits '{"cents":600000,"reference":"CN-1"}'

    post $SHOP /fittings/2/removal '{"at":"2026-05-01T08:00:00Z","meter":28000}'
    post $SHOP /tires/2/failure '{"cause":"wear","reason":"No tread is left."}'
    post $SUPPLIER /failures/2/agreement
    post $BUYER /lines/1/settlement      # 1,000,000 cents, of which 400,000 is still to credit
    get $BUYER /balances                 # 1,000,000 cents unused

Then stop the server, which stops its database too.

    kill $SERVER

That database is kept for the next `stet run`, and the example's ids only fit an empty one. To start again, remove the folder that `stet run` named as it started.

## What's proved, and what's only tested

The arithmetic of credits and forecasts is proved for every input, and so are the decisions about disputes and settling. The database checks most of the other rules on every write. The rest are only tested, and they include who may see and do what. The numbers below are those of the rules in NOTES.md.

To run the proofs and the tests, use `stet prove --thorough` and then `stet test --thorough --scripts`.

### Proved

The proofs cover the arithmetic and the decisions in guarantee.stet, settlement.stet, verdict.stet and forecast.stet. They take the records as given: a line's terms and interim credits, which tires are on it, and each tire's hours, cause, depth and latest inspection. Reading, saving, correcting and moving those records isn't proved, and nor is who may do it. The next two sections cover that.

- A tire that's lost to an accident is left out of both the promised and the achieved hours, and every other tire counts (2).
- The credit is the shortfall's share of the price, to the nearest cent. It's never negative or more than the counted tires cost, and it's zero if the hours were delivered or no tire failed early (5).
- More hours never raise the credit, and delivering or canceling unused tires doesn't change it.
- As the remaining tires run and retire, the provisional credit only falls if one's worked and waived hours together pass its guarantee. It can also fall by a ruling, an amendment, a move or a withdrawn report.
- Only a tire that's retired as worn, with a depth in its report, waives hours. It waives its unused tread's share of the guarantee, rounded down. That comes off the promised hours, and not the achieved ones.
- Unused tread never raises the credit. A line earns none if all of its tires were retired as worn, and measured at a new tire's depth (10).
- A tire's forecast follows the formula in NOTES.md, and is never less than its hours. It has one exactly when its latest inspection has some hours, and at least a tenth of the usable tread is gone. That a retired tire shows none is only tested.
- A line's forecast counts each unretired tire that has a forecast as worn out at those hours. Once every tire is retired, it's exactly the line's credit (11).
- An interim credit is allowed exactly when it and the earlier ones add up to no more than the provisional credit at that time.
- An open line can settle exactly when every tire is delivered, retired and decided. Its interim and final credits then add up to its credit (4, 5).
- Agreeing, disputing and ruling never change a decided cause or depth, and only a ruling can decide on one that the shop didn't report (3, 10).
- An unanswered report can be disputed exactly when the supplier's cause, hours or depth differ from the record. But a dispute can only give a depth if the report did. The database also refuses one above the line's `new_mm`.

### Checked by the database at run time

The database refuses any commit that would break one of these, whichever route or program sends it. A database role that owns the tables can still drop the checks themselves.

- **Hours (1).** A meter never runs backward or gains a whole hour on the clock, even by a correction, and nothing else in a reading changes. Each end of a fitting is a reading of its truck at that time, and it starts no earlier than the tire's delivery. A tire is in one place at a time, and a position holds one tire.
- **Amendments (8, 9).** A fitting is only taken away, or has a meter rewritten, along with an entry that has its times and meters, and its tire's line and supplier. An entry never changes and is never deleted. A retired tire's fittings only change by an entry in an arbiter's name, and a settled line's never do.
- **Moves (12).** A tire is on exactly one line, and nothing else in it ever changes. Its line only changes along with an entry that names both lines and its supplier, and is in the name of the shop or an arbiter, or of an arbiter if the tire is retired. Both lines are open and that supplier's, and the new one has room, and depths that the tire's own fit.
- **Causes (3).** A cause is decided in the name of an arbiter, or of the supplier if it's the one that the shop reported. After that it never changes, and nor does a dispute's cause or figure once it's made.
- **Depths (10).** A tire's depth is never above its line's `new_mm`, and a line's depths stay as they are while any of its tires has one. A report has a depth exactly if its line does then, and not above an inspection's. That depth is decided along with the cause, and only in an arbiter's name can it differ from the shop's. No depth of a failure's is ever rewritten.
- **Inspections.** None is before its tire's delivery or at the time of another, and the tread never grows. An inspection never changes, and a retired tire neither gains nor loses one.
- **Credits (2, 5, 11).** The database works out a line's credit for itself, from the meters and the failures' causes and depths, and never from an inspection. A settlement has to be for exactly that, and the interim credits have to fit in it as each is issued. A settled line's credits add up to its figure, and a credit never changes.
- **Settling (4).** A line settles only when all of its tires are decided, and only then gets its final credit. A settled line never changes, and no line's price or guarantee does. No order or line is deleted, nor a tire that has a fitting, an inspection or a failure.
- **Names (15).** No supplier, truck, order or credit note is added under a name or reference that an earlier one was added under, whatever its case, its encoding or its invisible characters.
- **Spending (6).** An order spends only credit that's unused with its supplier, and no more than the order costs. It never changes supplier, and gives back only what it no longer needs.

### Only tested

- **The figures that are shown** are compared with a plain model over random histories, and so is whether each request is accepted. That covers hours, depths, lines, forecasts and balances, finding a tire's latest inspection and its hours then, and that inspections change no hours or credits (11). The histories have two suppliers, several lines, late and deleted records, amendments, replacements, moves and cancellations.
- **Entries** show the right hours. A correction makes none for a fitting that it leaves alone, and an arbiter's fitting has one even if the tire isn't retired.
- **A move** leaves a tire's hours and history as they were (12). It makes just one entry, which is listed under both lines.
- **The database's figure for a credit** is the proved one. That's tried on generated lines, at half a cent, and on the largest line.
- **Each route** lets in only its own roles, and a token stops working once it's revoked or replaced. The account that's saved with a verdict or an entry is the caller's.
- **Suppliers are kept apart (7).** Every route is tried on another supplier's rows. A rival's replies and refusals are also compared, byte for byte, between two worlds that differ in a supplier's prices, serials, hours, amendments, moves, depths, inspections, forecasts, credits or settlements, or in whether it has an order at all. That leaves out timing, and the two things that NOTES.md says a supplier can tell.
- **The database's key for a name** follows Unicode (15). That's tried for each character and for random spellings. Letters that only look alike, such as O and 0, still differ.
- **A correction or a replacement** is applied whole or not at all (14), and nobody sees or acts on half of a replacement. Any possible meters can be corrected to any others.
- **Every write** refuses a field that it doesn't take (13), and every list refuses an unknown parameter.
- **Requests that race** keep the rules. That's tried in simulation, and between two copies of the built server.

## Limits

- The mine can move or delete a good tire, lower the line's quantity and settle it, with no step at which the supplier can object. Deleting a reading or an unfitted tire leaves no entry, and nor does backdating a removal.
- A report with no depth can't gain one. A line's depths can't be mended while it has a failure that was measured and has been answered. Nor can a delivery date, once its tire's failure is answered.
- Interim credit that's no longer owed can still be spent until its line settles.
- Two full lines can't swap tires without a third line to hold one of them.
- An inspection goes by the last reading at or before it, however old that is. So record the truck's meter with each inspection, at the same time.
- Only lists check their query string. There's no dry run, and `?dry_run=true` on a settlement settles the line.
- In a large database, a new supplier's lines can be slow to read until Postgres has analyzed the tables. You can run `analyze` yourself.
- A settled line can't be amended. Adding or voiding a fitting of one of its tires is a 409, and so is a correction that would change one. A wrong meter at either end of such a fitting stays for good, even where an open line's fitting shares it, so check the meters before settling.
- Nothing limits how much a caller stores, so a supplier can issue one-cent credits up to its shortfall. Each reading is compared with all of its truck's others, so hourly readings suit the service, and one a minute doesn't. After some years of them, a correction of 50 readings takes several seconds.

## Routes

| Who | Route | Body |
|-|-|-|
| admin | `POST /suppliers` | `name` |
| admin | `POST /accounts`, `GET /accounts` | `name`, `role`, and for a supplier `supplier_id` |
| admin | `POST` or `DELETE /accounts/:id/token`, for any account but the first | |
| buyer | `POST /orders` | `supplier_id`, `reference`, `lines`, and optionally `credit_used_cents` |
| buyer | `PUT /lines/:id/quantity` | A lower `quantity`, which cancels undelivered tires |
| buyer | `PUT /lines/:id/tread`, which replies with the line | `new_mm`, and a lower `worn_mm` |
| shop | `POST /lines/:id/deliveries` | `at`, `serials` |
| shop | `POST /trucks` | `name`, and `positions` if it isn't 6 |
| shop | `POST /trucks/:id/readings` | `at`, `meter` |
| shop | `POST /tires/:id/fittings` | `truck_id`, `position`, `at`, `meter`, and for a past one `removal: {at, meter}` |
| shop | `POST /fittings/:id/removal` | `at`, `meter` |
| shop | `POST /tires/:id/inspections` | `at`, `tread_mm` |
| shop | `POST /tires/:id/failure`, which retires the tire | `cause` (`wear`, `defect` or `accident`), `reason`, and `tread_mm` if the line has depths |
| shop | `DELETE /tires/:id`, `/readings/:id`, `/fittings/:id`, `/inspections/:id` or `/failures/:id`, for a mistake | |
| shop or arbiter | `POST /tires/:id/move`, which replies with the tire | The right `line_id`, and a `reason` |
| supplier | `POST /failures/:id/agreement` | |
| supplier | `POST /failures/:id/dispute` | `cause`, `reason`, and optionally its own figures for the `hours` and `tread_mm`, which are shown as `disputed_hours` and `disputed_tread_mm` |
| arbiter | `POST /failures/:id/ruling` | `cause`, `reason`, and optionally a `tread_mm` in place of the shop's |
| arbiter | `POST /tires/:id/fittings`, for a past fitting, even of a retired tire | The shop's, with both `removal` and a `reason` |
| arbiter | `POST /fittings/:id/voiding`, which takes it away | `reason`, and optionally a `replacement` with `truck_id`, `position`, `at`, `meter` and `removal` |
| arbiter | `POST /trucks/:id/corrections` | `reason`, and `readings`: 1 to 50 of `{at, meter}`, at different times |
| supplier | `POST /lines/:id/credits`, for an interim credit | `cents`, `reference` |
| buyer or supplier | `POST /lines/:id/settlement` | |

A field that a route doesn't take is a 400. So a write with no body in this table may only be sent an empty one, or `{}`.

A correction gives the new meter to every reading of that truck at each of its times, including the ends of any supplier's fittings, and replies with the `fittings` that changed. Each of their suppliers can read its reason, so keep serials, prices and suppliers' names out of that. It's applied whole or not at all. It's a 409 if the truck has no reading at one of the times, or if the meter would then run backward or faster than the clock. Otherwise it may move the meters any distance.

**To mend a fitting's dates, truck or position, void it with a `replacement`.** Don't void it and then add it again, because the line could be settled in between, without the tire's hours, and that can't be undone. A replacement is a past fitting of the same tire, and is refused as an added fitting would be if the old one were gone. Both changes happen or neither does. The reply is a 204, and there's a `voided` entry and then an `added` one, each with the reason.

**Set a line's depths before its tires are retired.** They're whole millimeters, from 0 to 200, and are fixed while any of its tires has a depth on record. A tire that was reported before then has no depth, and waives nothing. With depths of 100 and 20, a tire that's scrapped as worn at 40 has a quarter of its usable tread left, so a quarter of its guaranteed hours move from the line's `promised_hours` to its `waived_hours`.

**A moved tire keeps its whole history,** and counts on its new line's terms and depths. The old line waits for another tire, and keeps its interim credits. A move is a 409 if:

- the tire is retired, and the caller isn't an arbiter (`tire_retired`)
- the tire is already on that line (`same_line`), or the line is another supplier's (`other_supplier`)
- either line is settled (`line_settled`), or the new one has no tire left to deliver (`over_delivery`)
- the tire has a depth on record, and the new line has none (`no_depths`), or any inspected, reported, disputed or decided depth is above its `new_mm` (`above_new`). So set the new line's depths first.

A line's `forecast` has the `shortfall_hours` and `credit_cents` that it would end with if each tire wore out at its `forecast_hours`, and `final_cents`, which is that credit less the interim credits. It's only for planning, and makes no room for a credit.

Every role may read these, but a supplier is shown only its own rows.

| `GET` | Filters |
|-|-|
| `/orders`, `/orders/:id` | `supplier_id`, `is_open` |
| `/lines`, `/lines/:id`, with depths, hours, shortfall, credit and `forecast` | `order_id`, `supplier_id`, `is_open` |
| `/tires`, `/tires/:id`, with any `tread_mm` and `forecast_hours` | `line_id`, `serial`, `status` (`in_stock`, `running` or `retired`) |
| `/fittings` | `tire_id`, `truck_id`, `is_current` |
| `/amendments`, with each fitting that was `deleted` by the shop, or `voided`, `added` or `corrected` by an arbiter, and each tire that was `moved` | `line_id`, `serial` |
| `/inspections`, each with the `hours` that its tire had earned by then | `tire_id` |
| `/failures`, each with its tire's `serial` and present `hours`, and any `reported_tread_mm` and `decided_tread_mm` | `tire_id`, `status` (`reported`, `disputed` or `decided`) |
| `/credits` | `line_id`, `supplier_id` |
| `/balances`, with each supplier's unused credit | |
| `/suppliers` | |
| `/trucks`, `/trucks/:id/readings`, which suppliers can't read | |

An amendment has its `kind`, the `tire_id`, `line_id` and `serial`, the fitting `before` and `after` where there is one, `amended_by`, `amended_at` and any `reason`. A move has no `before` or `after`. Its `line_id` is the new line and its `from_line_id` the old, and the `line_id` filter finds it under either.

A list has up to 50 `items`. If it has a `next`, pass that as `after` for more, and pass a `limit` for fewer. Any query parameter but those two and the list's own filters is a 400 that names it. A refusal has an `error`, and most 409s have a `code`. Send an `Idempotency-Key` header to make a write safe to retry. `GET /healthz` needs no token.

## Running it for real

It needs an empty database on Postgres 14 or later, whose URL is in `DATABASE_URL`. The encoding has to be UTF-8, because it's the database that compares names. The service makes its own tables, and any number of copies can share them. `stet release --scripts` checks the program and writes it to out/main.

It listens on 127.0.0.1:8080, unless you set `HOST` or `PORT`. Set `HOSTS` to the names that it's called by.

`ADMIN_TOKEN` has to have at least 16 bytes, and is the only token of account 1, the first admin. To replace it, change the setting and restart every copy.

## Upgrading from an old build

A new build brings the tables up to date as it starts, and old copies can usually go on serving meanwhile. But stop them first in these cases.

- If they're from before depths were added, stop them before a buyer sets any. They show credits with nothing waived, and the database refuses their reports and settlements where that matters.
- If they're from before moves, stop them before anyone moves a tire, since they can't list a move's entry.
- If they're from before the table `taken_name`, and you have over about 100,000 orders or credits, stop them before you start the new build. That step reads each reference, and gives up if it holds up their writes for 5 s.

If an old build saved a name twice, both copies stay, and a third is refused. Credits from before the database checked them aren't checked again, and fittings that were deleted before there were entries have none.
