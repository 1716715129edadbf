import keys
import server/scenarios
import ./guarantee { Cause }
import ./scenes { Mine, add_mine, day, hour, with_depths, with_server }

with scenarios
with Keys, keys.KeyChecks = scenes.test_keys()

test "a buyer sees a line's provisional shortfall, and the tires that are still running" {
  with_server(() => {
    mine = add_mine()
    line = mine.order(6)
    _ = mine.agree(mine.wear_out(line, "a1", 1_000, :defect))
    _ = mine.agree(mine.wear_out(line, "a2", 300, :accident))
    _ = mine.wear_out(line, "a3", 4_500, :wear)
    _ = mine.deliver(line, ["a4", "a5"])
    truck = mine.add_truck("T1")
    _ = mine.fit(tire: 4, truck, position: 1, at: hour(0), meter: 0)
    _ = mine.read_meter(truck, hour(7_000), 6_000)

    shown = mine.buyer.get("/lines/{line}")
    expect shown.json_at("tires")
      == `{"undelivered":1,"in_stock":1,"running":1,"undecided":1,"counted":1,"excluded":1}`
    expect shown.int_at("totals.promised_hours") == 25_000
    expect shown.int_at("totals.achieved_hours") == 11_500
    expect shown.int_at("totals.expected_hours") == 10_000
    expect shown.int_at("totals.shortfall_hours") == 3_500
    expect shown.int_at("totals.credit_cents") == 3_500_000
    expect mine.supplier.get("/lines?order_id=1").json_at("items.0") == shown.body
  })
}

test "a disputed failure goes by the shop's report until it's ruled on" {
  with_server(() => {
    mine = add_mine()
    line = mine.order(1)
    failure = mine.wear_out(line, "a1", 1_000, :defect)
    _ = mine.dispute(failure, :accident)
    expect mine.buyer.get("/lines/{line}").int_at("totals.shortfall_hours") == 4_000
    _ = mine.rule(failure, :accident)
    expect mine.buyer.get("/lines/{line}").int_at("totals.promised_hours") == 0
    expect mine.buyer.get("/lines/{line}").int_at("totals.achieved_hours") == 0
  })
}

test "one line's extra hours don't offset another's shortfall" {
  with_server(() => {
    mine = add_mine()
    _ = mine.wear_out(mine.order(1, "PO-1"), "a1", 9_000, :wear)
    _ = mine.wear_out(mine.order(1, "PO-2"), "a2", 4_000, :wear)
    listed = mine.buyer.get("/lines?supplier_id=1")
    expect listed.int_at("items.0.totals.credit_cents") == 0
    expect listed.int_at("items.1.totals.credit_cents") == 1_000_000
  })
}

// ## Unused tread

fn waived_promised_and_credit(mine: Mine) -> (Int, Int, Int) {
  shown = mine.supplier.get("/lines/1")
  (
    shown.int_at("totals.waived_hours"),
    shown.int_at("totals.promised_hours"),
    shown.int_at("totals.credit_cents"),
  )
}

test "a tire that's scrapped as worn waives the hours of its unused tread" {
  with_depths(mine => {
    _ = mine.fit(1, 1, 1, day("01-01"), 0, (day("07-01"), 3_000))
    reports: List<(Cause, Int, (Int, Int, Int))> = [
      (:wear, 40, (1_250, 3_750, 750_000)),
      (:wear, 21, (62, 4_938, 1_938_000)),
      (:wear, 15, (0, 5_000, 2_000_000)),
      (:defect, 40, (0, 5_000, 2_000_000)),
      (:accident, 40, (0, 0, 0)),
    ]

    for (cause, tread_mm, expected) in reports {
      failure = mine.report(1, cause, tread_mm).int_at("id")
      expect waived_promised_and_credit(mine) == expected
      expect mine.credit(1, expected.2 + 1, "CN-1").text_at("code") == "over_shortfall"
      expect mine.shop.delete("/failures/{failure}").status() == 204
    }
  })
}

test "a new tire that's scrapped as worn earns no credit" {
  with_depths(mine => {
    _ = mine.agree(mine.report(1, :wear, 100).int_at("id"))
    expect waived_promised_and_credit(mine) == (5_000, 0, 0)
    expect mine.settle(1).int_at("credit_cents") == 0
  })
}

test "a disputed depth enters no total, and a line settles by the decided one" {
  with_depths(mine => {
    _ = (mine.fit(1, 1, 1, day("01-01"), 0, (day("07-01"), 3_000)), mine.report(1, :wear, 20))
    expect mine.credit(1, 1_500_000, "CN-1").status() == 201
    expect mine.dispute(1, :wear, tread_mm: 60).status() == 200
    expect mine.credit_due(1) == 2_000_000

    is_ruled = each(true, false)
    _ = if is_ruled { mine.rule(1, :wear, 40) } else { mine.agree(1) }
    expect mine.buyer.get("/tires/1").int_at("tread_mm") == if is_ruled { 40 } else { 20 }
    settled = mine.settle(1)
    expect (settled.int_at("credit_cents"), settled.int_at("final_cents"))
      == if is_ruled { (750_000, -750_000) } else { (2_000_000, 500_000) }
  })
}
