import keys
import server/scenarios
import ./scenes { add_mine, day, with_new_tire }

with scenarios
with Keys, keys.KeyChecks = scenes.test_keys()

test "an entry outlasts its tire, and only its own supplier finds it" {
  with_new_tire(mine => {
    _ = mine.fit(1, 1, 1, day("01-01"), 0, (day("10-01"), 6_000))
    expect mine.shop.delete("/fittings/1").status() == 204
    entries = mine.supplier.get("/amendments").json_at("items")
    expect mine.shop.delete("/tires/1").status() == 204
    expect mine.deliver(1, ["a1"]).int_at("tires.0.id") == 2

    rival = add_mine("rival")
    _ = rival.deliver(rival.order(1, "R-1"), ["a1"])
    for path in ["/amendments?line_id=1", "/amendments?serial=a1", "/amendments?serial=A1"] {
      expect mine.supplier.get(path).json_at("items") == entries
      expect rival.supplier.get(path).int_at("items.size") == 0
    }

    for path in ["/amendments?line_id=2", "/amendments?serial=a2"] {
      expect mine.buyer.get(path).int_at("items.size") == 0
    }
  })
}

test "an entry says who changed which tire and when, and keeps a running tire's hours as they were" {
  with_new_tire(mine => {
    _ = (mine.fit(1, 1, 1, day("01-01"), 100), mine.read_meter(1, day("02-01"), 600))
    before = mine.shop.get("/fittings").json_at("items.0")
    _ = (mine.shop.delete("/fittings/1"), mine.read_meter(1, day("03-01"), 900))

    listed = mine.supplier.get("/amendments")
    at = listed.text_at("items.0.amended_at")
    expect at.starts_with("2027-03-01T09:") and listed.int_at("items.0.before.hours") == 500
    expect listed.json_at("items.0")
      == `{"id":1,"kind":"deleted","tire_id":1,"line_id":1,"serial":"A1","before":`
        + before
        + `,"amended_by":3,"amended_at":"`
        + at
        + `"}`
  })
}
