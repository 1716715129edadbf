import keys
import server/scenarios
import ./scenes { Mine, OrderLine, add_mine, day, move_tire, with_server }

with scenarios
with Keys, keys.KeyChecks = scenes.test_keys()

const line_a = 1
const line_b = 2

// Each line has two tires, and an order of its own. A tire on B is dearer, and promises less.
fn with_bare_lines(scene: fn(Mine)) {
  with_server(() => {
    mine = add_mine()
    dearer = OrderLine { quantity: 2, unit_price_cents: 6_000_000, guaranteed_hours: 4_000 }
    _ = (mine.order(2), mine.place_order("PO-2", [dearer]))
    scene(mine)
  })
}

// The tire, its truck and its fitting all get the next id.
fn add_running_tire(mine: Mine, line_id: Int, serial: Text) {
  tire = mine.deliver(line_id, [serial], day("01-01")).int_at("tires.0.id")
  expect mine.fit(tire, mine.add_truck("for {serial}"), 1, day("01-01"), 0).status() == 201
}

// Both lines go from 100 mm to 20, and tire 1 is running on A.
fn with_lines(scene: fn(Mine)) {
  with_bare_lines(mine => {
    _ = (mine.set_depths(line_a), mine.set_depths(line_b))
    add_running_tire(mine, line_a, "a1")
    scene(mine)
  })
}

fn Mine.figures(self, line_id: Int, names: [Str]) -> List<Int> {
  standing = @supplier.get("/lines/{line_id}")
  names.map(name => standing.int_at(name))
}

test "a running tire takes its hours and its forecast to the new line" {
  with_lines(mine => {
    _ = (mine.read_meter(1, day("05-01"), 2_000), mine.inspect(1, day("05-01"), 50))
    expect mine.figures(line_a, ["forecast.credit_cents"]) == [1_800_000]
    (before, history) = (mine.shop.get("/tires/1"), mine.bodies(["/fittings", "/inspections"]))

    moved = move_tire(mine.shop, 1, line_b)
    expect moved.status() == 200 and moved.body == mine.shop.get("/tires/1").body
    expect moved.body == before.body.replace(`"line_id":1`, `"line_id":2`)
    expect (moved.text_at("status"), moved.int_at("hours"), moved.int_at("forecast_hours"))
      == ("running", 2_000, 3_200)
    expect mine.bodies(["/fittings", "/inspections"]) == history

    names: [Str] = [
      "tires.undelivered", "tires.running", "totals.achieved_hours", "forecast.credit_cents",
    ]
    expect mine.figures(line_a, names) == [2, 0, 0, 0]
    expect mine.figures(line_b, names) == [1, 1, 2_000, 1_200_000]
    expect mine.shop.get("/tires?line_id={line_a}").int_at("items.size") == 0
    expect mine.shop.get("/tires?line_id={line_b}").json_at("items.0") == moved.body
  })
}

test "each move makes one entry, which is found under either line" {
  with_lines(mine => {
    _ = move_tire(mine.shop, 1, line_b)
    expect move_tire(mine.shop, 1, line_b).text_at("code") == "same_line"

    at = mine.supplier.get("/amendments").text_at("items.0.amended_at")
    entry = `{"id":1,"kind":"moved","tire_id":1,"line_id":2,"from_line_id":1,"serial":"A1",`
      + "\"amended_by\":3,\"amended_at\":\"{at}\",\"reason\":\"{scenes.invoice}\"}"
    expect at.starts_with("2027-03-01T09:")
    filters = ["line_id={line_a}", "line_id={line_b}", "serial=a1"]
    for filter in filters {
      expect mine.supplier.get("/amendments?{filter}").json_at("items") == "[{entry}]"
    }

    expect move_tire(mine.shop, 1, line_a).status() == 200
    for filter in filters {
      listed = mine.supplier.get("/amendments?{filter}")
      expect listed.int_at("items.size") == 2 and listed.json_at("items.0") == entry
      expect (listed.int_at("items.1.from_line_id"), listed.int_at("items.1.line_id")) == (2, 1)
    }
  })
}

test "a retired tire takes an arbiter, and keeps its failure" {
  with_lines(mine => {
    _ = (mine.remove(1, day("07-01"), 2_000), mine.report(1, :wear, 40))
    names: [Str] = ["totals.waived_hours", "totals.credit_cents"]
    expect mine.figures(line_a, names) == [1_250, 1_750_000]
    failures = mine.bodies(["/failures"])

    refused = move_tire(mine.shop, 1, line_b)
    expect (refused.status(), refused.text_at("code")) == (409, "tire_retired")
    expect move_tire(mine.arbiter, 1, line_b).status() == 200
    expect mine.figures(line_a, names) == [0, 0]
    expect mine.figures(line_b, names) == [1_000, 1_500_000]
    expect mine.bodies(["/failures"]) == failures and mine.agree(1).status() == 200
  })
}

test "interim credits stay on the old line, and its final credit takes them back" {
  with_lines(mine => {
    add_running_tire(mine, line_a, "a2")
    _ = (mine.remove(1, day("03-01"), 1_000), mine.report(1, :defect, 85), mine.agree(1))
    _ = (mine.remove(2, day("08-01"), 4_500), mine.report(2, :wear, 20), mine.agree(2))
    expect mine.credit_due(line_a) == 4_500_000
    expect mine.credit(line_a, 3_000_000, "CN-1").status() == 201

    expect move_tire(mine.arbiter, 1, line_b).status() == 200
    expect mine.figures(line_b, ["totals.credit_cents", "interim_cents"]) == [4_500_000, 0]
    expect mine.settle(line_a).text_at("code") == "tires_undelivered"
    expect mine.lower_quantity(line_a, 1).status() == 200
    settled = mine.settle(line_a)
    expect (settled.int_at("credit_cents"), settled.int_at("final_cents")) == (500_000, -2_500_000)
  })
}

test "a moved tire's shortfall can be credited on both lines, until the old one settles" {
  scenes.with_new_tire(mine => {
    _ = mine.fit(1, 1, 1, day("01-01"), 0, (day("03-01"), 1_000))
    _ = (mine.report(1, :defect), mine.agree(1))
    expect mine.credit(1, 4_000_000, "CN-1").status() == 201
    second = mine.order(1, "PO-2")
    expect move_tire(mine.arbiter, 1, second).status() == 200
    expect mine.credit(second, 4_000_000, "CN-2").status() == 201
    expect mine.buyer.get("/balances").int_at("items.0.unused_cents") == 8_000_000

    expect mine.lower_quantity(1, 0).status() == 200
    expect mine.settle(1).int_at("final_cents") == -4_000_000
    expect mine.buyer.get("/balances").int_at("items.0.unused_cents") == 4_000_000
  })
}

test "a move that's refused changes nothing" {
  with_lines(mine => {
    for serial in ["b1", "b2"] { add_running_tire(mine, line_b, serial) }
    before = mine.on_record()

    full = move_tire(mine.shop, 1, line_b)
    expect (full.status(), full.text_at("code")) == (409, "over_delivery")
    expect move_tire(mine.shop, 1, 99).status() == 404
    expect move_tire(mine.shop, 99, line_a).status() == 404
    for body in [`{"line_id":2}`, `{"line_id":2,"reason":" "}`, `{"reason":"Why not?"}`] {
      expect mine.shop.post("/tires/1/move", body).status() == 400
    }

    for person in [mine.buyer, mine.supplier, scenes.admin()] {
      expect move_tire(person, 1, line_b).status() == 403
    }

    expect mine.on_record() == before
    expect mine.buyer.get("/amendments").int_at("items.size") == 0
  })
}

test "a move with several faults is refused for the first of them" {
  scenes.with_new_tire(mine => {
    _ = mine.report(1, :defect)
    (rivals, settled) = (add_mine("rival").order(1, "R-1"), mine.order(1, "PO-2"))
    for line_id in [rivals, settled] {
      expect mine.lower_quantity(line_id, 0).status() == 200
      expect mine.settle(line_id).status() == 201
    }

    expect move_tire(mine.shop, 1, 99).status() == 404
    for (reply, code) in [
      (move_tire(mine.shop, 1, 1), "tire_retired"),
      (move_tire(mine.arbiter, 1, 1), "same_line"),
      (move_tire(mine.arbiter, 1, rivals), "other_supplier"),
      (move_tire(mine.arbiter, 1, settled), "line_settled"),
    ] {
      expect (reply.status(), reply.text_at("code")) == (409, code)
    }

    expect mine.buyer.get("/amendments").int_at("items.size") == 0
  })
}

test "a move frees a place on the old line and takes one on the new, but frees no serial" {
  with_bare_lines(mine => {
    _ = mine.deliver(line_a, ["a1", "a2"], day("01-01"))
    expect mine.deliver(line_a, ["a3"]).text_at("code") == "over_delivery"
    expect move_tire(mine.shop, 1, line_b).status() == 200
    expect mine.deliver(line_a, ["a1"]).text_at("code") == "serial_taken"
    expect mine.deliver(line_a, ["a3"]).status() == 201
    expect mine.deliver(line_b, ["b1", "b2"]).text_at("code") == "over_delivery"
    expect mine.deliver(line_b, ["b1"]).status() == 201
    expect mine.deliver(line_b, ["b2"]).text_at("code") == "over_delivery"
  })
}

test "a tire never moves to another supplier's line" {
  with_lines(mine => {
    rival = add_mine("rival")
    _ = rival.set_depths(rival.order(1, "R-1"))
    before = mine.on_record()
    for person in [mine.shop, mine.arbiter] {
      refused = move_tire(person, 1, 3)
      expect (refused.status(), refused.text_at("code")) == (409, "other_supplier")
    }

    expect mine.on_record() == before
  })
}

test "no tire moves off a settled line, or onto one" {
  with_lines(mine => {
    _ = (mine.remove(1, day("03-01"), 1_000), mine.report(1, :defect, 85), mine.agree(1))
    expect mine.lower_quantity(line_a, 1).status() == 200 and mine.settle(line_a).status() == 201
    add_running_tire(mine, line_b, "b1")
    before = mine.on_record()
    for (tire, line_id) in [(1, line_b), (2, line_a)] {
      refused = move_tire(mine.arbiter, tire, line_id)
      expect (refused.status(), refused.text_at("code")) == (409, "line_settled")
    }

    expect mine.on_record() == before
  })
}

test "a measured tire moves only to a line that each of its depths fits" {
  (inspected, reported, disputed, ruled) =
    each((90, 40, 40, 40), (none, 90, 40, 40), (none, 40, 90, 40), (none, 40, 40, 90))
  with_bare_lines(mine => {
    _ = (mine.set_depths(line_a), mine.deliver(line_a, ["a1"]))
    if inspected is some(depth) {
      _ = (mine.inspect(1, day("01-01"), depth), mine.inspect(1, day("02-01"), 50))
    }

    _ = (mine.report(1, :wear, reported), mine.dispute(1, :defect, tread_mm: disputed))
    expect mine.rule(1, :wear, ruled).status() == 200

    expect move_tire(mine.arbiter, 1, line_b).text_at("code") == "no_depths"
    _ = mine.set_depths(line_b, 89, 40)
    expect move_tire(mine.arbiter, 1, line_b).text_at("code") == "above_new"
    _ = mine.set_depths(line_b, 90, 40)
    expect move_tire(mine.arbiter, 1, line_b).status() == 200

    // It waives by its new line's depths, which are now the ones that are fixed.
    expect mine.figures(line_b, ["totals.waived_hours"]) == [if ruled == 90 { 4_000 } else { 0 }]
    expect mine.set_depths(line_b).text_at("code") == "line_measured"
    expect mine.set_depths(line_a, 30, 10).status() == 200
  })
}

test "a tire that was reported with no depth waives nothing on a line that has depths" {
  with_bare_lines(mine => {
    failure = mine.wear_out(line_a, "a1", 1_000, :wear)
    _ = mine.set_depths(line_b)
    expect move_tire(mine.arbiter, 1, line_b).status() == 200
    expect mine.dispute(failure, :wear, tread_mm: 60).text_at("code") == "no_reported_depth"
    expect mine.agree(failure).status() == 200 and mine.lower_quantity(line_b, 1).status() == 200
    expect mine.settle(line_b).int_at("credit_cents") == 4_500_000
  })
}

test "a tire's entries stay under the lines that they were made on, and outlast it" {
  with_lines(mine => {
    expect mine.shop.delete("/fittings/1").status() == 204
    expect move_tire(mine.shop, 1, line_b).status() == 200
    expect mine.shop.delete("/tires/1").status() == 204
    for (filter, count) in [("line_id={line_a}", 2), ("line_id={line_b}", 1), ("serial=a1", 2)] {
      expect mine.supplier.get("/amendments?{filter}").int_at("items.size") == count
    }
  })
}

test "a move that's sent again with its key is made once" {
  with_lines(mine => {
    shop = mine.shop.with_header("idempotency-key", "move 1")
    first = move_tire(shop, 1, line_b)
    expect first.status() == 200 and move_tire(mine.shop, 1, line_a).status() == 200
    expect move_tire(shop, 1, line_b).body == first.body
    expect mine.shop.get("/tires/1").int_at("line_id") == line_a
    expect mine.shop.get("/amendments").int_at("items.size") == 2
  })
}

// ## Races

test "a line's last place goes to a move or to what races it, and not to both" {
  rival_call = each("move", "same move", "delivery", "cancellation")
  with_lines(mine => {
    _ = (mine.deliver(line_a, ["a2"]), mine.deliver(line_b, ["b1"]))
    statuses = scenes.race(
      () => move_tire(mine.shop, 1, line_b),
      () => match rival_call {
        "move" => move_tire(mine.arbiter, 2, line_b)
        "same move" => move_tire(mine.arbiter, 1, line_b)
        "delivery" => mine.deliver(line_b, ["b2"])
        else => mine.lower_quantity(line_b, 1)
      },
    )

    expect statuses is (200, 409) | (409, 200 | 201)
    expect mine.figures(line_b, ["tires.undelivered"]) == [0]
    moves = if statuses.0 == 200 or rival_call.contains("move") { 1 } else { 0 }
    expect mine.supplier.get("/amendments").int_at("items.size") == moves
  })
}

test "a tire that's moved to two lines at once leaves a trail to the one that it's on" {
  with_lines(mine => {
    line_c = mine.order(1, "PO-3")
    statuses =
      scenes.race(() => move_tire(mine.shop, 1, line_b), () => move_tire(mine.arbiter, 1, line_c))
    expect statuses == (200, 200)

    listed = mine.supplier.get("/amendments")
    expect listed.int_at("items.size") == 2 and listed.int_at("items.0.from_line_id") == line_a
    expect listed.int_at("items.0.line_id") == listed.int_at("items.1.from_line_id")
    expect listed.int_at("items.1.line_id") == mine.shop.get("/tires/1").int_at("line_id")
  })
}

test "a line that's settled as its tire is moved either keeps the tire or stays open" {
  with_bare_lines(mine => {
    _ = (mine.agree(mine.wear_out(line_a, "a1", 1_000, :defect)), mine.lower_quantity(line_a, 1))
    statuses = scenes.race(() => mine.settle(line_a), () => move_tire(mine.arbiter, 1, line_b))
    expect statuses is (201, 409) | (409, 200)
    expect (mine.credit_due(line_a), mine.credit_due(line_b))
      == if statuses.0 == 201 { (4_000_000, 0) } else { (0, 4_500_000) }
  })
}

test "a tire that's measured as it's moved never takes a depth to a line that has none" {
  is_reported = each(true, false)
  with_bare_lines(mine => {
    _ = (mine.set_depths(line_a), mine.deliver(line_a, ["a1"]))
    statuses = scenes.race(
      () => move_tire(mine.shop, 1, line_b),
      () => if is_reported { mine.report(1, :wear, 40) } else { mine.inspect(1, day("01-01"), 40) },
    )

    expect statuses is (200, 409) | (409, 201)
    expect mine.buyer.get("/lines").status() == 200
  })
}
