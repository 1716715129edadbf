import keys
import server/scenarios
import ./scenes { add_mine, hour, with_server }

with scenarios
with Keys, keys.KeyChecks = scenes.test_keys()

test "a buyer sees a line's provisional shortfall, and the tires that are still running" {
  with_server(() => {
    mine = add_mine()
    line = mine.order(6)
    _ = mine.agree(mine.wear_out(line, "a1", 1_000, :defect))
    _ = mine.agree(mine.wear_out(line, "a2", 300, :accident))
    _ = mine.wear_out(line, "a3", 4_500, :wear)
    _ = mine.deliver(line, ["a4", "a5"])
    truck = mine.add_truck("T1")
    _ = mine.fit(tire: 4, truck, position: 1, at: hour(0), meter: 0)
    _ = mine.read_meter(truck, hour(7_000), 6_000)

    shown = mine.buyer.get("/lines/{line}")
    expect shown.json_at("tires")
      == `{"undelivered":1,"in_stock":1,"running":1,"undecided":1,"counted":1,"excluded":1}`
    expect shown.int_at("totals.promised_hours") == 25_000
    expect shown.int_at("totals.achieved_hours") == 11_500
    expect shown.int_at("totals.expected_hours") == 10_000
    expect shown.int_at("totals.shortfall_hours") == 3_500
    expect shown.int_at("totals.credit_cents") == 3_500_000
    expect mine.supplier.get("/lines?order_id=1").json_at("items.0") == shown.body
  })
}

test "a disputed failure goes by the shop's report until it's ruled on" {
  with_server(() => {
    mine = add_mine()
    line = mine.order(1)
    failure = mine.wear_out(line, "a1", 1_000, :defect)
    _ = mine.dispute(failure, :accident)
    expect mine.buyer.get("/lines/{line}").int_at("totals.shortfall_hours") == 4_000
    _ = mine.rule(failure, :accident)
    expect mine.buyer.get("/lines/{line}").int_at("totals.promised_hours") == 0
    expect mine.buyer.get("/lines/{line}").int_at("totals.achieved_hours") == 0
  })
}

test "one line's extra hours don't offset another's shortfall" {
  with_server(() => {
    mine = add_mine()
    _ = mine.wear_out(mine.order(1, "PO-1"), "a1", 9_000, :wear)
    _ = mine.wear_out(mine.order(1, "PO-2"), "a2", 4_000, :wear)
    listed = mine.buyer.get("/lines?supplier_id=1")
    expect listed.int_at("items.0.totals.credit_cents") == 0
    expect listed.int_at("items.1.totals.credit_cents") == 1_000_000
  })
}
