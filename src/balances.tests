import keys
import server/scenarios { Reply }
import ./scenes { Mine, OrderLine, add_mine, with_server }

with scenarios
with Keys, keys.KeyChecks = scenes.test_keys()

// Line 1 is for three tires. Two failed early, and the supplier has credited 8,000,000 cents.
fn with_credit(scene: fn(Mine)) {
  with_server(() => {
    mine = add_mine()
    line = mine.order(3)
    for serial in ["a1", "a2"] { _ = mine.agree(mine.wear_out(line, serial, 1_000, :defect)) }
    _ = mine.credit(line, 8_000_000, "CN-1")
    scene(mine)
  })
}

fn unused(mine: Mine) -> Int { mine.buyer.get("/balances").int_at("items.0.unused_cents") }

test "credit is used on later orders, up to the balance and the order's total" {
  with_credit(mine => {
    expect unused(mine) == 8_000_000
    expect mine.place_order("PO-2", credit_used_cents: 5_000_001).text_at("field")
      == "credit_used_cents"
    expect mine.place_order("PO-2", credit_used_cents: -1).status() == 400
    expect mine.place_order("PO-2", credit_used_cents: 5_000_000).int_at("credit_used_cents")
      == 5_000_000
    expect mine.place_order("PO-3", credit_used_cents: 3_000_001).text_at("code") == "over_balance"
    expect mine.place_order("PO-3", credit_used_cents: 3_000_000).int_at("payable_cents")
      == 2_000_000
    expect mine.supplier.get("/balances").json_at("items.0")
      == `{"supplier_id":1,"issued_cents":8000000,"used_cents":8000000,"unused_cents":0}`
  })
}

test "one supplier's credit is no good with another" {
  with_credit(_ => {
    rival = add_mine("rival")
    expect rival.place_order("PO-2", credit_used_cents: 1).text_at("code") == "over_balance"
    expect rival.supplier.get("/balances").int_at("items.size") == 1
  })
}

test "credit that's spent and then taken back leaves a debt, which later credit repays first" {
  with_credit(mine => {
    _ = mine.place_order("PO-2", [OrderLine { quantity: 2 }], 8_000_000)
    _ = mine.agree(mine.wear_out(1, "a3", 6_000, :wear))
    expect mine.settle(1).int_at("final_cents") == -1_000_000
    expect unused(mine) == -1_000_000
    expect mine.place_order("PO-3", credit_used_cents: 1).text_at("code") == "over_balance"
    expect mine.place_order("PO-3", credit_used_cents: 0).status() == 201

    _ = (mine.wear_out(2, "b1", 2_000, :defect), mine.credit(2, 3_000_000, "CN-2"))
    expect unused(mine) == 2_000_000
  })
}

test "two orders at once can't spend the same credit" {
  with_credit(mine => {
    statuses = scenes.race(
      () => mine.place_order("PO-2", credit_used_cents: 5_000_000),
      () => mine.place_order("PO-3", credit_used_cents: 5_000_000),
    )
    expect statuses is (201, 409) | (409, 201)
    expect unused(mine) == 3_000_000
  })
}

test "canceling tires gives back the credit that their order no longer needs" {
  with_credit(mine => {
    _ = mine.place_order("PO-2", [OrderLine { quantity: 3 }], 8_000_000)
    for (quantity, left) in [(2, 0), (1, 3_000_000), (0, 8_000_000)] {
      expect mine.buyer.put("/lines/2/quantity", "\{\"quantity\":{quantity}}").status() == 200
      expect unused(mine) == left
    }
  })
}
