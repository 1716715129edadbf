import keys
import server/scenarios { Reply }
import ./scenes { Mine, add_mine, day, with_new_tire }

with scenarios
with Keys, keys.KeyChecks = scenes.test_keys()

test "an entry outlasts its tire, and only its own supplier finds it" {
  with_new_tire(mine => {
    _ = mine.fit(1, 1, 1, day("01-01"), 0, (day("10-01"), 6_000))
    expect mine.shop.delete("/fittings/1").status() == 204
    entries = mine.supplier.get("/amendments").json_at("items")
    expect mine.shop.delete("/tires/1").status() == 204
    expect mine.deliver(1, ["a1"]).int_at("tires.0.id") == 2

    rival = add_mine("rival")
    _ = rival.deliver(rival.order(1, "R-1"), ["a1"])
    for path in ["/amendments?line_id=1", "/amendments?serial=a1", "/amendments?serial=A1"] {
      expect mine.supplier.get(path).json_at("items") == entries
      expect rival.supplier.get(path).int_at("items.size") == 0
    }

    for path in ["/amendments?line_id=2", "/amendments?serial=a2"] {
      expect mine.buyer.get(path).int_at("items.size") == 0
    }
  })
}

test "an entry says who changed which tire and when, and keeps a running tire's hours as they were" {
  with_new_tire(mine => {
    _ = (mine.fit(1, 1, 1, day("01-01"), 100), mine.read_meter(1, day("02-01"), 600))
    before = mine.shop.get("/fittings").json_at("items.0")
    _ = (mine.shop.delete("/fittings/1"), mine.read_meter(1, day("03-01"), 900))

    listed = mine.supplier.get("/amendments")
    at = listed.text_at("items.0.amended_at")
    expect at.starts_with("2027-03-01T09:") and listed.int_at("items.0.before.hours") == 500
    expect listed.json_at("items.0")
      == `{"id":1,"kind":"deleted","tire_id":1,"line_id":1,"serial":"A1","before":`
        + before
        + `,"amended_by":3,"amended_at":"`
        + at
        + `"}`
  })
}

// Tire 1 works 3,000 hours and then 1,000, and its wear is agreed.
fn with_worn_tire(scene: fn(Mine)) {
  with_new_tire(mine => {
    _ = mine.fit(1, 1, 1, day("01-01"), 0, (day("06-01"), 3_000))
    _ = mine.fit(1, 1, 1, day("07-01"), 3_500, (day("09-01"), 4_500))
    _ = (mine.report(1, :wear), mine.agree(1), mine.add_truck("T2"))
    expect mine.credit_due(1) == 1_000_000
    scene(mine)
  })
}

test "only an arbiter changes an answered tire's fittings, and only until its line settles" {
  with_worn_tire(mine => {
    expect mine.shop.delete("/fittings/2").text_at("code") == "tire_retired"
    expect mine.fit(1, 2, 1, day("10-01"), 0, (day("11-01"), 9)).text_at("code") == "tire_retired"
    expect mine.add_fitting(1, 2, 1, day("05-01"), 0, (day("06-15"), 500)).text_at("code")
      == "tire_fitted"

    expect mine.void(2).status() == 204 and mine.void(2).status() == 404
    expect mine.credit_due(1) == 2_000_000
    expect mine.shop.get("/trucks/1/readings").int_at("items.size") == 2
    expect mine.settle(1).int_at("credit_cents") == 2_000_000

    expect mine.void(1).text_at("code") == "line_settled"
    expect mine.add_fitting(1, 1, 1, day("07-01"), 3_500, (day("09-01"), 4_500)).text_at("code")
      == "line_settled"
    expect mine.credit_due(1) == 2_000_000

    listed = mine.supplier.get("/amendments")
    expect listed.int_at("items.size") == 1 and listed.text_at("items.0.kind") == "voided"
    expect (listed.int_at("items.0.amended_by"), listed.text_at("items.0.reason"))
      == (4, scenes.logbook)
  })
}

test "an arbiter has to give a removal and a reason, and the shop can't give a reason" {
  with_worn_tire(mine => {
    at = day("10-01")
    removal = (day("11-01"), 9)
    expect mine.add_fitting(1, 2, 1, at, 0, none).status() == 400
    expect mine.add_fitting(1, 2, 1, at, 0, removal, reason: none).status() == 400
    expect mine.add_fitting(1, 2, 1, at, 0, removal, reason: " ").status() == 400
    expect mine.fit(1, 2, 1, at, 0, removal, reason: "Why not?").status() == 400
    expect mine.arbiter.post("/fittings/1/voiding", `{}`).status() == 400
    expect mine.add_fitting(1, 1, 1, at, 0, removal).contains("backward")
    expect mine.buyer.get("/amendments").int_at("items.size") == 0

    added = mine.add_fitting(1, 2, 1, at, 0, removal)
    expect mine.supplier.get("/amendments").json_at("items.0.after") == added.body
  })
}

test "a line that's settled and amended at once settles for the hours that it keeps" {
  is_voided = each(true, false)
  with_worn_tire(mine => {
    statuses = scenes.race(
      () => mine.settle(1),
      () => {
        if is_voided { return mine.void(2) }
        mine.add_fitting(1, 2, 1, day("10-01"), 0, (day("11-01"), 500))
      },
    )

    expect statuses is (201, 201 | 204 | 409)
    due = if statuses.1 == 409 { 1_000_000 } else if is_voided { 2_000_000 } else { 500_000 }
    expect mine.buyer.get("/lines/1").int_at("settled_credit_cents") == due
    expect mine.credit_due(1) == due
  })
}

test "a fitting that's deleted and voided at once gets one entry" {
  with_new_tire(mine => {
    _ = mine.fit(1, 1, 1, day("01-01"), 0)
    statuses = scenes.race(() => mine.shop.delete("/fittings/1"), () => mine.void(1))
    expect statuses is (204, 404) | (404, 204)
    expect mine.supplier.get("/amendments").int_at("items.size") == 1
  })
}

// Tire 1 is on record for exactly its 5,000 hours, and its wear is agreed.
fn with_wrong_date(scene: fn(Mine)) {
  with_new_tire(mine => {
    _ = mine.fit(1, 1, 1, day("01-01"), 0, (day("09-01"), 5_000))
    _ = (mine.report(1, :wear), mine.agree(1))
    expect mine.credit_due(1) == 0
    scene(mine)
  })
}

fn mend_date(mine: Mine) -> Reply {
  mine.replace(1, 1, 1, day("01-10"), 200, (day("09-01"), 5_000))
}

test "an arbiter replaces a fitting in one step, which leaves two entries" {
  with_wrong_date(mine => {
    expect mend_date(mine).status() == 204
    fittings = mine.buyer.get("/fittings?tire_id=1")
    expect fittings.int_at("items.size") == 1
    expect mine.buyer.get("/tires/1").int_at("hours") == 4_800 and mine.credit_due(1) == 200_000

    listed = mine.supplier.get("/amendments")
    expect listed.int_at("items.size") == 2
    for i, kind in ["voided", "added"] {
      expect listed.text_at("items.{i}.kind") == kind
      expect listed.text_at("items.{i}.reason") == scenes.logbook
    }

    expect listed.int_at("items.0.before.hours") == 5_000
    expect listed.json_at("items.1.after") == fittings.json_at("items.0")
    expect add_mine("rival").supplier.get("/amendments").int_at("items.size") == 0
  })
}

test "a running fitting is replaced by one that has ended, and its truck keeps its later reading" {
  with_new_tire(mine => {
    _ = (mine.fit(1, 1, 1, day("01-01"), 0), mine.read_meter(1, day("05-01"), 2_000))
    expect mine.replace(1, 1, 1, day("01-01"), 0, (day("03-01"), 1_000)).status() == 204

    tire = mine.buyer.get("/tires/1")
    expect (tire.text_at("status"), tire.int_at("hours")) == ("in_stock", 1_000)
    fittings = mine.buyer.get("/fittings?tire_id=1")
    expect (fittings.int_at("items.size"), fittings.int_at("items.0.id")) == (1, 2)
    listed = mine.supplier.get("/amendments")
    expect (listed.text_at("items.0.kind"), listed.int_at("items.0.before.hours"))
      == ("voided", 2_000)
    expect (listed.text_at("items.1.kind"), listed.int_at("items.1.after.hours"))
      == ("added", 1_000)
    expect mine.shop.get("/trucks/1/readings").int_at("items.size") == 3
  })
}

test "a replacement that's sent again with its key is made once" {
  with_wrong_date(mine => {
    retrying = Mine { ..mine, arbiter: mine.arbiter.with_header("idempotency-key", "k") }
    expect mend_date(retrying).status() == 204 and mend_date(retrying).status() == 204
    expect mine.supplier.get("/amendments").int_at("items.size") == 2
    expect mine.buyer.get("/tires/1").int_at("hours") == 4_800
    expect mend_date(mine).status() == 404
  })
}

test "a line that's settled during a replacement settles for the old hours or the new" {
  with_wrong_date(mine => {
    statuses = scenes.race(() => mine.settle(1), () => mend_date(mine))
    settled = mine.buyer.get("/lines/1").int_at("settled_credit_cents")
    expect (statuses, settled) is ((201, 204), 200_000) | ((201, 409), 0)
  })
}

test "a replacement that's refused leaves the old fitting as it was" {
  with_wrong_date(mine => {
    (before, at) = (mine.on_record(), day("01-10"))
    removal = (day("09-01"), 5_000)
    expect mine.replace(1, 1, 1, day("01-01") - 24h, 0, removal).text_at("code") == "not_delivered"
    too_fast = mine.replace(1, 1, 1, at, 0, (day("01-11"), 5_000))
    expect too_fast.status() == 409 and too_fast.contains("faster than the clock")
    expect mine.replace(1, 1, 1, at, 200, none).status() == 400
    expect mine.on_record() == before

    expect mine.void(1).status() == 204
    expect mine.buyer.get("/tires/1").int_at("hours") == 0
  })
}

test "nobody sees or acts on the state between a voiding and its replacement" {
  is_credit = each(true, false)
  with_wrong_date(mine => {
    (mended, other) = scenes.at_once(
      () => mend_date(mine),
      () => if is_credit { mine.credit(1, 200_001, "CN-1") } else { mine.supplier.get("/lines/1") },
    )

    expect mended.status() == 204
    if is_credit {
      expect other.text_at("code") == "over_shortfall"
    } else {
      expect other.int_at("totals.achieved_hours") is 5_000 | 4_800
    }
  })
}
