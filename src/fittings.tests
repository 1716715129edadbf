import keys
import server/scenarios
import ./scenes { Mine, add_mine, day, hour, with_server }

with scenarios
with Keys, keys.KeyChecks = scenes.test_keys()

// The scene starts with tires 1 and 2 in stock, and trucks 1 and 2.
fn with_stock(scene: fn(Mine)) {
  with_server(() => {
    mine = add_mine()
    _ = mine.deliver(mine.order(2), ["a1", "a2"])
    _ = (mine.add_truck("T1"), mine.add_truck("T2"))
    scene(mine)
  })
}

fn hours_of(mine: Mine, tire: Int) -> Int { mine.buyer.get("/tires/{tire}").int_at("hours") }

test "a tire earns what its truck's meter gains while it's fitted, and nothing else" {
  with_stock(mine => {
    _ = mine.read_meter(1, hour(0), 900)
    fitting = mine.fit(tire: 1, truck: 1, position: 1, at: hour(200), meter: 1_000).int_at("id")
    expect hours_of(mine, 1) == 0

    _ = mine.read_meter(1, hour(300), 1_080)
    _ = mine.read_meter(1, hour(900), 1_080)  // The truck was parked.
    _ = mine.read_meter(2, hour(900), 7_000)
    expect hours_of(mine, 1) == 80 and hours_of(mine, 2) == 0
    expect mine.supplier.get("/tires?status=running").int_at("items.size") == 1

    expect mine.remove(fitting, hour(950), 1_100).int_at("hours") == 100
    _ = mine.read_meter(1, hour(1_000), 1_150)
    expect hours_of(mine, 1) == 100
    expect mine.buyer.get("/tires?status=running").int_at("items.size") == 0

    _ = mine.fit(tire: 1, truck: 2, position: 4, at: hour(1_000), meter: 7_050)
    _ = mine.read_meter(2, hour(1_100), 7_075)
    expect hours_of(mine, 1) == 125
    expect mine.supplier.get("/fittings?tire_id=1").int_at("items.size") == 2
    expect mine.shop.get("/fittings?truck_id=1&is_current=true").int_at("items.size") == 0
  })
}

test "a removal that's recorded late takes back the hours after it" {
  with_stock(mine => {
    _ = mine.fit(tire: 1, truck: 1, position: 1, at: hour(0), meter: 0)
    _ = mine.read_meter(1, hour(500), 400)
    expect mine.remove(1, hour(100), 90).int_at("hours") == 90
  })
}

test "a tire is in one place at a time, and a position holds one tire" {
  with_stock(mine => {
    _ = mine.fit(tire: 1, truck: 1, position: 1, at: hour(10), meter: 0)
    expect mine.fit(1, 2, 1, hour(20), 0).text_at("code") == "tire_fitted"
    expect mine.fit(2, 1, 1, hour(20), 0).text_at("code") == "position_taken"

    _ = mine.remove(1, hour(30), 20)
    expect mine.fit(1, 2, 1, hour(29), 0).text_at("code") == "tire_fitted"
    expect mine.fit(2, 1, 1, hour(29), 20).text_at("code") == "position_taken"
    expect mine.fit(2, 1, 1, hour(30), 20).status() == 201
    expect mine.fit(1, 1, 2, hour(30), 20).status() == 201
  })
}

test "a fitting or a removal that can't have happened is refused" {
  with_stock(mine => {
    expect mine.fit(1, 1, 7, hour(10), 50).text_at("code") == "no_position"
    expect mine.fit(1, 1, 1, hour(-1), 50).text_at("code") == "not_delivered"
    expect mine.fit(1, 1, 1, hour(10), 50).status() == 201
    expect mine.fit(2, 1, 2, hour(20), 49).contains("backward")

    expect mine.remove(1, hour(10), 50).text_at("code") == "before_fitting"
    expect mine.remove(1, hour(20), 49).text_at("code") == "before_fitting"
    expect mine.remove(1, hour(20), 61).contains("faster than the clock")
    expect mine.remove(1, hour(20), 60).status() == 200
    expect mine.remove(1, hour(30), 70).text_at("code") == "already_removed"
  })
}

test "when a tire is fitted to two trucks at once, only one gets it" {
  with_stock(mine => {
    statuses = scenes.race(() => mine.fit(1, 1, 1, hour(0), 0), () => mine.fit(1, 2, 1, hour(0), 0))
    expect statuses is (201, 409) | (409, 201)
  })
}

test "a mistaken fitting is deleted with its readings, and entered again behind later ones" {
  with_stock(mine => {
    _ = (mine.fit(1, 1, 1, hour(0), 0), mine.remove(1, hour(100), 9))
    _ = mine.fit(2, 1, 1, hour(200), 90)
    expect mine.shop.delete("/readings/2").text_at("code") == "reading_in_use"
    expect mine.shop.delete("/fittings/1").status() == 204
    expect hours_of(mine, 1) == 0

    expect mine.fit(1, 1, 1, hour(0), 0).text_at("code") == "position_taken"
    expect mine.fit(1, 1, 1, hour(0), 0, (hour(201), 90)).text_at("code") == "position_taken"
    expect mine.fit(1, 1, 1, hour(9), 0, (hour(8), 0)).text_at("code") == "before_fitting"
    expect mine.fit(1, 1, 1, hour(0), 0, (hour(100), 91)).contains("backward")
    expect mine.fit(1, 1, 1, hour(0), 0, (hour(100), 90)).status() == 201
    expect hours_of(mine, 1) == 90
  })
}

test "deleting a mistaken reading takes back its hours" {
  with_stock(mine => {
    _ = mine.fit(1, 1, 1, hour(0), 0)
    mistake = mine.read_meter(1, hour(900), 800).int_at("id")
    expect mine.shop.delete("/readings/{mistake}").status() == 204
    expect mine.read_meter(1, hour(900), 80).status() == 201 and hours_of(mine, 1) == 80
  })
}

test "a tire can be deleted until it's used, and a retired one keeps its fittings" {
  with_stock(mine => {
    _ = mine.fit(1, 1, 1, hour(0), 0, (hour(10), 10))
    expect mine.shop.delete("/tires/1").text_at("code") == "tire_fitted"
    _ = mine.report(1, :defect)
    expect mine.shop.delete("/tires/1").text_at("code") == "tire_retired"
    expect mine.shop.delete("/fittings/1").text_at("code") == "tire_retired"
    expect mine.shop.delete("/tires/2").status() == 204
    expect mine.deliver(1, ["a3"]).status() == 201
  })
}

test "of two removals at once, one stands, and only its reading is kept" {
  with_stock(mine => {
    _ = mine.fit(1, 1, 1, hour(0), 0)
    statuses = scenes.race(() => mine.remove(1, hour(10), 8), () => mine.remove(1, hour(20), 16))
    expect statuses is (200, 409) | (409, 200)
    expect hours_of(mine, 1) == if statuses.0 == 200 { 8 } else { 16 }
    expect mine.shop.get("/trucks/1/readings").int_at("items.size") == 2
  })
}

test "a time is the same however it's written, down to the microsecond" {
  with_stock(mine => {
    _ = mine.fit(1, 1, 1, hour(0), 0)
    for at in ["2023-01-01T03:00:00+03:00", "2023-01-01T00:00:00.0000001Z"] {
      removal = mine.shop.post("/fittings/1/removal", `{"meter":0,"at":"` + at + `"}`)
      expect removal.text_at("code") == "before_fitting"
    }

    expect mine.remove(1, hour(0) + 1us, 0).status() == 200
  })
}

test "a supplier still sees a fitting that the shop has deleted" {
  scenes.with_new_tire(mine => {
    fitting = mine.fit(1, 1, 1, day("01-01"), 0, (day("10-01"), 6_000))
    expect mine.shop.delete("/fittings/1").status() == 204

    listed = mine.supplier.get("/amendments")
    expect listed.status() == 200
    expect listed.int_at("items.size") == 1 and listed.text_at("items.0.kind") == "deleted"
    expect listed.json_at("items.0.before") == fitting.body
    expect listed.int_at("items.0.before.hours") == 6_000
  })
}

test "of a fitting's two bad fields, the first is named, in a replacement too" {
  with_stock(mine => {
    body = `{"meter":-1,"removal":true}`
    expect mine.shop.post("/tires/1/fittings", body).text_at("field") == "meter"
    expect mine.arbiter.post("/fittings/1/voiding", "\{\"replacement\":{body}}").text_at("field")
      == "replacement.meter"
  })
}

test "a fitting with several faults is refused for its fields, its tire, its truck and then its time" {
  scenes.with_new_tire(mine => {
    _ = mine.report(1, :defect)
    (no_truck, at) = (99, day("01-01"))
    removal = (day("03-01"), 1_000)
    retired = mine.fit(1, no_truck, 1, at, 0)
    expect (retired.status(), retired.text_at("code")) == (409, "tire_retired")
    for (reply, field) in [
      (mine.fit(1, no_truck, 1, at, 0, reason: "Why not?"), "reason"),
      (mine.add_fitting(1, no_truck, 1, at, 0, none, reason: none), "removal"),
      (mine.add_fitting(1, no_truck, 1, at, 0, removal, reason: none), "reason"),
    ] {
      expect (reply.status(), reply.text_at("field")) == (400, field)
    }

    expect mine.add_fitting(1, no_truck, 1, at, 0, removal).status() == 404
    misplaced = mine.add_fitting(1, 1, 7, at - 24h, 0, removal)
    expect (misplaced.status(), misplaced.text_at("code")) == (409, "no_position")
  })
}
