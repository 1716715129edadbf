import keys
import server/scenarios
import ./scenes { Mine, OrderLine, add_mine, with_server }

with scenarios
with Keys, keys.KeyChecks = scenes.test_keys()

// This body is written out, to show what callers send.
test "an order has its lines and their total" {
  with_server(() => {
    mine = add_mine()
    placed = mine.buyer.post(
      "/orders",
      """
        \{"supplier_id":1,"reference":"PO-1","lines":[
          \{"description":"59/80R63","quantity":6,"unit_price_cents":500,"guaranteed_hours":5000},
          \{"description":"53/80R63","quantity":2,"unit_price_cents":400,"guaranteed_hours":4000}]}
        """,
    )
    expect placed.status() == 201 and placed.int_at("total_cents") == 3_800
    expect placed.int_at("lines.1.terms.guaranteed_hours") == 4_000
    expect mine.supplier.get("/orders/1").body == placed.body
  })
}

test "only a buyer orders, and a reference is used once" {
  with_server(() => {
    mine = add_mine()
    for person in [mine.shop, mine.supplier] {
      expect Mine { ..mine, buyer: person }.place_order("PO-1").status() == 403
    }

    expect mine.place_order("PO-1").status() == 201
    expect mine.place_order("po-1").text_at("code") == "reference_taken"
  })
}

test "an order needs a supplier, and lines that promise something" {
  with_server(() => {
    mine = add_mine()
    expect Mine { ..mine, supplier_id: 2 }.place_order("PO-1").status() == 404
    expect mine.place_order("PO-1", [OrderLine { quantity: 0 }]).status() == 400
    expect mine.place_order("PO-1", [OrderLine { guaranteed_hours: 0 }]).status() == 400
    expect mine.place_order("PO-1", []).status() == 400
  })
}

test "a supplier sees only the orders that were placed with it" {
  with_server(() => {
    (mine, rival) = (add_mine(), add_mine("rival"))
    _ = mine.order(2)
    expect rival.supplier.get("/orders").int_at("items.size") == 0
    expect rival.supplier.get("/orders/1").status() == 404
    expect mine.buyer.get("/orders?supplier_id=1").int_at("items.size") == 1
    expect mine.buyer.get("/orders?supplier_id=2").int_at("items.size") == 0
  })
}

test "a buyer cancels the tires that never came, and the line can then settle" {
  with_server(() => {
    mine = add_mine()
    _ = mine.agree(mine.wear_out(mine.order(3), "a1", 4_000, :wear))
    for quantity in [`{"quantity":0}`, `{"quantity":4}`] {
      expect mine.buyer.put("/lines/1/quantity", quantity).text_at("code") == "bad_quantity"
    }

    expect mine.buyer.put("/lines/1/quantity", `{"quantity":1}`).int_at("total_cents") == 5_000_000
    expect mine.settle(1).int_at("credit_cents") == 1_000_000
    expect mine.buyer.put("/lines/1/quantity", `{"quantity":1}`).text_at("code") == "line_settled"
  })
}

test "a tire that's delivered and canceled at once is only one of the two" {
  with_server(() => {
    mine = add_mine()
    line = mine.order(1)
    statuses = scenes.race(() => mine.deliver(line, ["a1"]), () => mine.lower_quantity(line, 0))
    expect statuses is (201, 409) | (409, 200)
  })
}

test "a buyer sets a line's depths, and may change them until it settles" {
  with_server(() => {
    mine = add_mine()
    line = mine.order(1)
    expect not mine.buyer.get("/lines/{line}").contains("_mm")
    for (new_mm, worn_mm) in [(20, 20), (20, 21), (201, 20), (100, -1)] {
      expect mine.set_depths(line, new_mm, worn_mm).status() == 400
    }

    expect mine.set_depths(line + 1).status() == 404
    expect mine.set_depths(line, 200, 0).int_at("new_mm") == 200
    expect mine.set_depths(line, 100, 20).status() == 200
    shown = mine.supplier.get("/lines/{line}")
    expect (shown.int_at("new_mm"), shown.int_at("worn_mm")) == (100, 20)

    _ = (mine.lower_quantity(line, 0), mine.settle(line))
    expect mine.set_depths(line, 90, 20).text_at("code") == "line_settled"
  })
}

test "an order for too many tires is told how many it may have" {
  with_server(() => {
    mine = add_mine()
    refused = mine.place_order("PO-1", [OrderLine { quantity: 1_001 }])
    expect refused.status() == 400 and refused.text_at("error").contains("1 to 1000")
    expect mine.lower_quantity(mine.order(1_000), 0).status() == 200
  })
}
