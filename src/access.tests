// Rule 7: nothing that a supplier is sent depends on another supplier's business. Each test plays a
// scene in two worlds that differ only in that, and compares every reply and refusal that a rival
// gets, from every route.
import keys
import server/scenarios { Reply, anonymous, wait }
import server/two_worlds
import ./guarantee { Cause }
import ./scenes { Mine, OrderLine, add_mine, hour, with_server }

with scenarios
with Keys, keys.KeyChecks = scenes.test_keys()

// The rival's line 1 is ready to settle. Its line 2 has a credit, an unanswered failure 2, and tire
// 3, which is running on truck 3 and has a forecast. Its order 2 uses some of the credit.
fn add_rival() -> Mine {
  rival = add_mine("rival")
  _ = rival.agree(rival.wear_out(rival.order(1, "R-1"), "r1", 1_000, :defect))
  _ = rival.credit(1, 900, "RN-1")
  _ = rival.place_order("R-2", [OrderLine { quantity: 3 }], 400)
  _ = (rival.wear_out(2, "r2", 2_000, :defect), rival.credit(2, 700, "RN-2"))
  _ = (rival.deliver(2, ["r3"]), rival.add_truck("shared"))
  expect rival.fit(3, 3, 1, hour(0), 0).status() == 201
  expect rival.read_meter(3, hour(9_000), 6_000).status() == 201
  _ = rival.set_depths(2)
  expect rival.inspect(3, hour(9_000), 30).status() == 201
  rival
}

data Business {
  line: OrderLine,
  serial: Text,
  hours: Int,
  cause: Cause,
  cents: Int,
  reference: Text,
}

// The rival has this serial too, and will use this credit note's reference.
const cheap = Business {
  line: OrderLine { quantity: 1, unit_price_cents: 1_111_111, guaranteed_hours: 4_100 },
  serial: "r1",
  hours: 1_300,
  cause: :defect,
  cents: 31_337,
  reference: "RN-3",
}

const dear = Business {
  line: OrderLine { quantity: 2, unit_price_cents: 9_999_999, guaranteed_hours: 6_200 },
  serial: "z9",
  hours: 2_600,
  cause: :wear,
  cents: 4_242_424,
  reference: "AN-1",
}

// Adds line 3, and tire 4, which works on the rival's truck and has failure 3. Its first fitting
// was a mistake.
fn Business.run_tire(self, mine: Mine) -> Reply {
  _ = (mine.place_order("A-{@serial}", [@line]), mine.deliver(3, [@serial]))
  _ = mine.fit(4, 3, 3, hour(0), 0, (hour(@hours * 3 / 2), @hours))
  expect mine.shop.delete("/fittings/4").status() == 204
  expect mine.fit(4, 3, 2, hour(0), 0, (hour(@hours * 3 / 2), @hours)).status() == 201
  mine.report(4, @cause)
}

// Both businesses leave two credits, since the gaps in ids do show how many there are.
fn Business.run_to_credit(self, mine: Mine) -> Reply {
  _ = (@run_tire(mine), mine.agree(3))
  expect mine.credit(3, @cents, @reference).status() == 201
  expect mine.place_order("B-{@serial}", [@line], @cents).status() == 201
  if @line.quantity == 1 { mine.settle(3) } else { mine.credit(3, 1, "AN-2") }
}

// The library makes up a write for each route, but seldom one that gets as far as these.
fn pry(rival: Mine) {
  notes = [(1, "RN-3", 201), (9_000_000, "RN-4", 409), (1, "AN-1", 201)]
  for (cents, reference, status) in notes {
    expect rival.credit(2, cents, reference).status() == status
    _ = rival.credit(3, cents, reference)
  }

  for id in 1..=4 {
    _ = rival.dispute(id, :defect, tread_mm: 95)
    _ = (rival.dispute(id, :defect), rival.dispute(id, :wear), rival.agree(id))
    _ = rival.supplier.post("/lines/{id}/settlement", "")
  }
}

const searches: List<Text> = [
  "/orders?limit=2",
  "/orders?supplier_id=2",
  "/orders?is_open=false",
  "/lines?limit=2",
  "/lines?is_open=false",
  "/tires?limit=3",
  "/tires?serial=z9",
  "/tires?status=retired",
  "/fittings?truck_id=3&limit=1",
  "/amendments?limit=1",
  "/amendments?line_id=3",
  "/amendments?serial=z9",
  "/amendments?serial=r1",
  "/inspections?limit=1",
  "/inspections?tire_id=4",
  "/failures?limit=2",
  "/failures?status=reported",
  "/credits?limit=2",
  "/balances?limit=1",
]

fn expect_hidden(first: fn(Mine) -> Reply, second: fn(Mine) -> Reply) {
  two_worlds.run(with_server, worlds => {
    (rival, mine) = (add_rival(), add_mine())
    _ = worlds.secretly_either(
      owner: mine.supplier,
      outsiders: [rival.supplier, anonymous()],
      () => first(mine),
      () => second(mine),
    )
    pry(rival)
    worlds.also_get(searches)
  })
}

test "a rival can't tell a supplier's prices, serials, hours, credits or settlements" {
  set_time_limit(10m)
  expect_hidden(mine => cheap.run_to_credit(mine), mine => dear.run_to_credit(mine))
}

// Tires 4 and 5 have a forecast each, until the second is scrapped.
fn measure(mine: Mine, new_mm: Int, tread_mm: Int) -> Reply {
  _ = (mine.set_depths(mine.order(2), new_mm, new_mm / 5), mine.deliver(3, ["a1", "a2"]))
  for tire in 4..=5 {
    _ = mine.fit(tire, 3, tire, hour(0), 0, (hour(9_000), 6_000))
    expect mine.inspect(tire, hour(9_000), tread_mm).status() == 201
  }

  expect mine.report(5, :wear, tread_mm).status() == 201
  mine.supplier.get("/lines/3")
}

test "a rival can't tell a supplier's depths, inspections or forecasts" {
  set_time_limit(10m)
  expect_hidden(mine => measure(mine, 90, 25), mine => measure(mine, 140, 111))
}

// Both worlds have lines 3 and 4, and a tire that starts on the first.
fn move_or_stay(mine: Mine, is_moved: Bool) -> Reply {
  _ = (mine.order(1), mine.order(1, "PO-2"), mine.deliver(3, ["z9"]))
  if is_moved {
    expect scenes.move_tire(mine.shop, 4, 4).status() == 200
    expect scenes.move_tire(mine.arbiter, 4, 2).status() == 409
  }

  mine.supplier.get("/amendments")
}

test "a rival can't tell that a supplier's tire was moved" {
  set_time_limit(10m)
  expect_hidden(mine => move_or_stay(mine, true), mine => move_or_stay(mine, false))
}

test "a rival can't tell another's id from one that isn't in use" {
  set_time_limit(10m)
  expect_hidden(mine => cheap.run_tire(mine), mine => mine.supplier.get("/orders"))
}

// The rival's running tire does gain the hours, as it would from any reading.
test "a rival can't tell another's fitting from a plain reading of their truck's meter" {
  set_time_limit(10m)
  expect_hidden(
    mine => {
      _ = mine.deliver(mine.order(1), ["a1"])
      mine.fit(4, 3, 2, hour(9_500), 6_400)
    },
    mine => mine.read_meter(3, hour(9_500), 6_400),
  )
}

// An entry shows its time, so both worlds make it at the same one.
fn correct_shared_truck(mine: Mine) -> Reply {
  wait(Moment.from_seconds(Clock.now().seconds().round_up(60)) - Clock.now())
  mine.correct(3, [(hour(0), 1)])
}

// The gaps in ids would show it, but here the rival's entry comes first.
test "a rival can't tell whether a correction of their truck's meter changed another's fitting" {
  set_time_limit(10m)
  expect_hidden(mine => {
    _ = mine.deliver(mine.order(1), ["a1"])
    expect mine.fit(4, 3, 2, hour(0), 0).status() == 201
    correct_shared_truck(mine)
  }, correct_shared_truck)
}
