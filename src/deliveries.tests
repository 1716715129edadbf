import keys
import server/scenarios
import ./scenes { add_mine, with_server }

with scenarios
with Keys, keys.KeyChecks = scenes.test_keys()

test "a line takes deliveries up to its quantity" {
  with_server(() => {
    mine = add_mine()
    line = mine.order(3)
    expect mine.deliver(line, ["a1", "a2"]).text_at("tires.1.serial") == "A2"
    expect mine.deliver(line, ["a3", "a4"]).text_at("code") == "over_delivery"
    expect mine.deliver(line, ["a3"]).status() == 201
    expect mine.supplier.get("/tires?line_id={line}").int_at("items.size") == 3
    expect mine.buyer.get("/tires?serial=a2").int_at("items.0.id") == 2
  })
}

test "a supplier's serial is delivered once, and a refused delivery adds nothing" {
  with_server(() => {
    (mine, rival) = (add_mine(), add_mine("rival"))
    line = mine.order(5)
    expect mine.deliver(line, ["a1"]).status() == 201
    expect mine.deliver(line, ["a2", "A1"]).text_at("code") == "serial_taken"
    expect mine.deliver(line, ["a2", "a2"]).text_at("code") == "serial_taken"
    expect mine.deliver(line, ["a1 "]).status() == 400
    expect mine.shop.get("/tires").int_at("items.size") == 1
    expect rival.deliver(rival.order(1, "PO-2"), ["a1"]).status() == 201
  })
}

test "a delivery can't be dated in the future, or before 1970" {
  with_server(() => {
    mine = add_mine()
    line = mine.order(1)
    for at in ["2027-03-01T10:00:00Z", "9999-01-01T00:00:00Z", "0000-01-01T00:00:00Z"] {
      refused = mine.shop.post("/lines/{line}/deliveries", `{"serials":["a"],"at":"` + at + `"}`)
      expect refused.status() == 400 and refused.text_at("field") == "at"
    }
  })
}

test "two deliveries at once can't overfill a line" {
  with_server(() => {
    mine = add_mine()
    line = mine.order(1)
    statuses = scenes.race(() => mine.deliver(line, ["a1"]), () => mine.deliver(line, ["a2"]))
    expect statuses is (201, 409) | (409, 201)
  })
}
