import keys
import server/scenarios
import ./scenes { add_mine, hour, with_server }

with scenarios
with Keys, keys.KeyChecks = scenes.test_keys()

test "the shop adds each truck once, and suppliers don't see them" {
  with_server(() => {
    mine = add_mine()
    expect mine.shop.post("/trucks", `{"name":"T1"}`).int_at("positions") == 6
    expect mine.shop.post("/trucks", `{"name":"t1"}`).text_at("code") == "name_taken"
    expect mine.buyer.get("/trucks").int_at("items.size") == 1
    expect mine.supplier.get("/trucks").status() == 403
    expect mine.supplier.get("/trucks/1/readings").status() == 403
  })
}

test "a meter never falls or outruns the clock, in whatever order it's reported" {
  with_server(() => {
    mine = add_mine()
    truck = mine.add_truck("T1")
    expect mine.read_meter(truck, hour(100), 1_000).status() == 201
    expect mine.read_meter(truck, hour(200), 999).contains("backward")
    expect mine.read_meter(truck, hour(200), 1_101).contains("faster than the clock")
    expect mine.read_meter(truck, hour(200), 1_100).status() == 201
    expect mine.read_meter(truck, hour(200), 1_099).status() == 409
    expect mine.read_meter(truck, hour(50), 1_001).contains("backward")
    expect mine.read_meter(truck, hour(50), 949).contains("faster than the clock")
    expect mine.read_meter(truck, hour(50), 1_000).status() == 201
    expect mine.shop.get("/trucks/{truck}/readings").int_at("items.0.meter") == 1_100
  })
}

test "a meter may tick over between close readings, but not at each of them" {
  with_server(() => {
    mine = add_mine()
    truck = mine.add_truck("T1")
    expect mine.read_meter(truck, hour(0), 10).status() == 201
    expect mine.read_meter(truck, hour(0) + 1m, 11).status() == 201
    expect mine.read_meter(truck, hour(0) + 2m, 12).status() == 409
  })
}

test "of two readings at once that contradict each other, one is refused" {
  with_server(() => {
    mine = add_mine()
    truck = mine.add_truck("T1")
    statuses = scenes.race(
      () => mine.read_meter(truck, hour(0), 10),
      () => mine.read_meter(truck, hour(1), 9),
    )
    expect statuses is (201, 409) | (409, 201)
  })
}
