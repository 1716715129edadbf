import keys
import server/scenarios
import ./guarantee { Cause }
import ./scenes { add_mine, day, with_depths, with_new_tire }

with scenarios
with Keys, keys.KeyChecks = scenes.test_keys()

test "a tire is retired once, off its truck, and is never fitted again" {
  with_new_tire(mine => {
    _ = mine.fit(1, 1, 1, day("01-01"), 0)
    expect mine.report(1, :defect).text_at("code") == "tire_fitted"
    _ = mine.remove(1, day("01-03"), 40)
    expect mine.report(1, :defect).status() == 201
    expect mine.report(1, :wear).text_at("code") == "tire_retired"
    expect mine.fit(1, 1, 1, day("01-04"), 40).text_at("code") == "tire_retired"

    tire = mine.supplier.get("/tires/1")
    expect (tire.text_at("status"), tire.text_at("cause")) == ("retired", "defect")
    expect tire.int_at("hours") == 40
    expect mine.supplier.get("/failures?tire_id=1").text_at("items.0.reported_cause") == "defect"
  })
}

test "a tire that's fitted and retired at once is only one of the two" {
  with_new_tire(mine => {
    statuses = scenes.race(() => mine.fit(1, 1, 1, day("01-01"), 0), () => mine.report(1, :defect))
    expect statuses is (201, 409) | (409, 201)
  })
}

test "a dispute stays open until an arbiter rules, and the ruling is final" {
  with_new_tire(mine => {
    _ = mine.report(1, :defect)
    expect mine.dispute(1, :defect).text_at("code") == "same_cause"
    expect mine.dispute(1, :accident).text_at("status") == "disputed"
    expect mine.dispute(1, :wear).text_at("code") == "already_disputed"
    expect mine.buyer.get("/tires/1").text_at("cause") == "defect"
    expect mine.arbiter.get("/failures?status=disputed").int_at("items.size") == 1

    expect mine.rule(1, :accident).text_at("status") == "decided"
    expect mine.rule(1, :defect).text_at("code") == "already_decided"
    expect mine.agree(1).text_at("code") == "already_decided"
    expect mine.buyer.get("/tires/1").text_at("cause") == "accident"
    expect mine.arbiter.get("/failures?status=disputed").int_at("items.size") == 0
  })
}

test "a supplier that agrees gets the shop's cause, even after a dispute" {
  with_new_tire(mine => {
    _ = mine.report(1, :defect)
    if each(false, true) { _ = mine.dispute(1, :accident) }
    expect mine.agree(1).text_at("decided_cause") == "defect"
    expect mine.dispute(1, :accident).text_at("code") == "already_decided"
  })
}

test "neither side decides alone, and an arbiter needn't wait for a silent supplier" {
  with_new_tire(mine => {
    _ = mine.report(1, :defect)
    for party in [mine.buyer, mine.shop, mine.supplier, scenes.admin()] {
      expect party.post("/failures/1/ruling", scenes.assessment(:accident)).status() == 403
    }

    expect mine.shop.post("/failures/1/agreement", "").status() == 403
    expect add_mine("rival").agree(1).status() == 404
    expect mine.rule(1, :defect).text_at("status") == "decided"
  })
}

test "of an agreement and a ruling at once, only one stands" {
  with_new_tire(mine => {
    _ = mine.report(1, :defect)
    statuses = scenes.race(() => mine.agree(1), () => mine.rule(1, :accident))
    expect statuses is (200, 409) | (409, 200)
    winner = if statuses.0 == 200 { "defect" } else { "accident" }
    expect mine.buyer.get("/tires/1").text_at("cause") == winner
  })
}

test "the shop can withdraw a report until it's answered, and a late answer finds nothing" {
  with_new_tire(mine => {
    _ = mine.report(1, :accident)
    expect mine.shop.delete("/failures/1").status() == 204
    expect mine.buyer.get("/tires/1").text_at("status") == "in_stock"
    second = mine.report(1, :defect).int_at("id")
    expect mine.agree(1).status() == 404

    _ = if each(false, true) { mine.agree(second) } else { mine.dispute(second, :accident) }
    expect mine.shop.delete("/failures/{second}").text_at("code") == "already_answered"
  })
}

test "a report that's withdrawn and agreed at once is only one of the two" {
  with_new_tire(mine => {
    _ = mine.report(1, :defect)
    statuses = scenes.race(() => mine.shop.delete("/failures/1"), () => mine.agree(1))
    expect statuses is (204, 404) | (409, 200)
  })
}

test "a tire keeps its hours if it's retired before its fitting can be deleted" {
  with_new_tire(mine => {
    _ = mine.fit(1, 1, 1, day("01-01"), 0, (day("01-03"), 40))
    statuses = scenes.race(() => mine.shop.delete("/fittings/1"), () => mine.report(1, :defect))
    expect statuses is (204 | 409, 201)
    expect mine.buyer.get("/tires/1").int_at("hours") == if statuses.0 == 204 { 0 } else { 40 }
  })
}

test "a failure shows its tire's serial and hours" {
  with_new_tire(mine => {
    _ = (
      mine.fit(1, 1, 1, day("01-01"), 0, (day("01-03"), 40)),
      mine.fit(1, 1, 2, day("01-04"), 45),
    )
    _ = mine.remove(2, day("01-05"), 47)
    reported = mine.report(1, :defect)
    expect (reported.text_at("serial"), reported.int_at("hours")) == ("A1", 42)
    expect mine.supplier.get("/failures").json_at("items.0") == reported.body
    expect mine.agree(1).int_at("hours") == 42
  })
}

test "a supplier can dispute hours that have vanished, and an arbiter can put them back" {
  with_new_tire(mine => {
    _ = mine.fit(1, 1, 1, day("01-01"), 0, (day("10-01"), 6_000))
    _ = (mine.shop.delete("/fittings/1"), mine.report(1, :wear))
    expect mine.supplier.get("/failures").int_at("items.0.hours") == 0
    expect mine.dispute(1, :wear).text_at("code") == "same_cause"
    expect mine.dispute(1, :wear, hours: 0).text_at("code") == "same_cause"
    expect mine.dispute(1, :wear, hours: -1).status() == 400

    disputed = mine.dispute(1, :wear, hours: 6_000)
    expect disputed.status() == 200
    expect (disputed.int_at("hours"), disputed.int_at("disputed_hours")) == (0, 6_000)
    expect mine.credit_due(1) == 5_000_000
    expect mine.settle(1).text_at("code") == "causes_undecided"

    expect mine.add_fitting(1, 1, 1, day("01-01"), 0, (day("10-01"), 6_000)).status() == 201
    expect mine.rule(1, :wear).int_at("hours") == 6_000
    expect mine.settle(1).int_at("credit_cents") == 0
    expect mine.supplier.get("/amendments?line_id=1").int_at("items.size") == 2
  })
}

test "a dispute of the hours ends by agreement or a ruling, at the hours on record" {
  with_new_tire(mine => {
    _ = (mine.fit(1, 1, 1, day("01-01"), 0, (day("01-03"), 40)), mine.report(1, :defect))
    expect mine.dispute(1, :defect, hours: 45).text_at("status") == "disputed"
    expect mine.dispute(1, :defect, hours: 46).text_at("code") == "already_disputed"
    expect mine.shop.delete("/failures/1").text_at("code") == "already_answered"

    decided = if each(false, true) { mine.agree(1) } else { mine.rule(1, :defect) }
    expect (decided.text_at("status"), decided.int_at("disputed_hours")) == ("decided", 45)
    expect mine.settle(1).int_at("credit_cents") == 4_960_000
  })
}

// ## Depths

test "on a line with depths a report needs one, which fixes them until it's withdrawn" {
  with_depths(mine => {
    cause = each(Cause.all)
    refused = mine.report(1, cause)
    expect (refused.status(), refused.text_at("field")) == (400, "tread_mm")
    expect mine.report(1, cause, 201).status() == 400
    expect mine.report(1, cause, 101).text_at("code") == "above_new"
    expect mine.report(1, cause, 100).int_at("reported_tread_mm") == 100

    expect mine.set_depths(1, 110, 20).text_at("code") == "line_measured"
    _ = mine.shop.delete("/failures/1")
    expect mine.set_depths(1, 110, 20).status() == 200
  })
}

test "a report that had no depth never gains one" {
  with_new_tire(mine => {
    expect mine.report(1, :wear, 40).text_at("code") == "no_depths"
    _ = mine.report(1, :wear)
    if each(false, true) { expect mine.set_depths(1).status() == 200 }
    expect mine.dispute(1, :defect, tread_mm: 40).text_at("code") == "no_reported_depth"
    expect mine.rule(1, :wear, 40).text_at("code") == "no_reported_depth"
    decided = mine.agree(1)
    expect decided.status() == 200 and not decided.contains("tread_mm")
  })
}

test "a depth can be disputed by itself, and the shop's stands unless a ruling gives another" {
  with_depths(mine => {
    _ = (mine.inspect(1, day("03-01"), 30), mine.report(1, :wear, 20))
    expect mine.dispute(1, :wear, tread_mm: 20).text_at("code") == "same_cause"
    expect mine.dispute(1, :wear, tread_mm: 101).text_at("code") == "above_new"
    expect mine.rule(1, :wear, 101).text_at("code") == "above_new"
    disputed = mine.dispute(1, :wear, tread_mm: 60)
    expect disputed.text_at("status") == "disputed" and not disputed.contains("decided_tread_mm")

    (decided, depth) = match each(0..3) {
      0 => (mine.agree(1), 20)
      1 => (mine.rule(1, :wear), 20)
      else => (mine.rule(1, :wear, 40), 40)
    }

    expect decided.int_at("reported_tread_mm") == 20
    expect decided.int_at("disputed_tread_mm") == 60
    expect decided.int_at("decided_tread_mm") == depth
    expect mine.rule(1, :wear, 50).text_at("code") == "already_decided"
    expect mine.supplier.get("/failures").json_at("items.0") == decided.body
  })
}

test "of an agreement and a ruling at once, only one depth stands" {
  with_depths(mine => {
    _ = mine.report(1, :wear, 20)
    statuses = scenes.race(() => mine.agree(1), () => mine.rule(1, :wear, 40))
    expect statuses is (200, 409) | (409, 200)
    expect mine.buyer.get("/tires/1").int_at("tread_mm") == if statuses.0 == 200 { 20 } else { 40 }
  })
}

test "an agreement, a withdrawal or a settlement that comes with a body is refused" {
  with_new_tire(mine => {
    _ = mine.report(1, :defect)
    dispute = `{"cause":"accident","reason":"rock cut"}`
    expect mine.supplier.post("/failures/1/agreement", dispute).status() == 400
    expect mine.shop.call("DELETE", "/failures/1", `{"reason":"typo"}`).status() == 400
    expect mine.buyer.get("/failures").text_at("items.0.status") == "reported"
    expect mine.supplier.post("/failures/1/agreement", `{}`).status() == 200

    expect mine.buyer.post("/lines/1/settlement", `{"dry_run":true}`).status() == 400
    expect mine.buyer.get("/lines?is_open=true").int_at("items.size") == 1
    expect mine.settle(1).int_at("credit_cents") == 5_000_000
  })
}
