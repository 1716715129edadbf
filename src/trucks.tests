import keys
import tasks
import server/scenarios
import ./scenes { Mine, add_mine, day, hour, with_server }

with scenarios
with Keys, keys.KeyChecks = scenes.test_keys()

test "the shop adds each truck once, and suppliers don't see them" {
  with_server(() => {
    mine = add_mine()
    expect mine.shop.post("/trucks", `{"name":"T1"}`).int_at("positions") == 6
    expect mine.shop.post("/trucks", `{"name":"t1"}`).text_at("code") == "name_taken"
    expect mine.buyer.get("/trucks").int_at("items.size") == 1
    expect mine.supplier.get("/trucks").status() == 403
    expect mine.supplier.get("/trucks/1/readings").status() == 403
  })
}

test "a meter never falls or outruns the clock, in whatever order it's reported" {
  with_server(() => {
    mine = add_mine()
    truck = mine.add_truck("T1")
    expect mine.read_meter(truck, hour(100), 1_000).status() == 201
    expect mine.read_meter(truck, hour(200), 999).contains("backward")
    expect mine.read_meter(truck, hour(200), 1_101).contains("faster than the clock")
    expect mine.read_meter(truck, hour(200), 1_100).status() == 201
    expect mine.read_meter(truck, hour(200), 1_099).status() == 409
    expect mine.read_meter(truck, hour(50), 1_001).contains("backward")
    expect mine.read_meter(truck, hour(50), 949).contains("faster than the clock")
    expect mine.read_meter(truck, hour(50), 1_000).status() == 201
    expect mine.shop.get("/trucks/{truck}/readings").int_at("items.0.meter") == 1_100
  })
}

test "a meter may tick over between close readings, but not at each of them" {
  with_server(() => {
    mine = add_mine()
    truck = mine.add_truck("T1")
    expect mine.read_meter(truck, hour(0), 10).status() == 201
    expect mine.read_meter(truck, hour(0) + 1m, 11).status() == 201
    expect mine.read_meter(truck, hour(0) + 2m, 12).status() == 409
  })
}

test "of two readings at once that contradict each other, one is refused" {
  with_server(() => {
    mine = add_mine()
    truck = mine.add_truck("T1")
    statuses = tasks.map_index(2, i => mine.read_meter(truck, hour(i), 10 - i).status())
    expect statuses.sorted() == [201, 409]
  })
}

// ## Corrections

// Tire 1 came off at 14,100, which was typed as 11,400, and its wear is agreed.
fn with_typo(scene: fn(Mine)) {
  scenes.with_new_tire(mine => {
    _ = mine.fit(1, 1, 1, day("01-01"), 10_000, (day("08-01"), 11_400))
    _ = (mine.report(1, :wear), mine.agree(1))
    expect mine.credit_due(1) == 3_600_000
    scene(mine)
  })
}

test "an arbiter corrects a mistyped meter, which mends the credit and lets true readings in" {
  with_typo(mine => {
    expect mine.read_meter(1, day("08-02"), 14_120).status() == 409
    expect mine.correct(1, [(day("08-01"), 14_100)]).status() == 200
    expect mine.buyer.get("/tires/1").int_at("hours") == 4_100
    expect mine.credit_due(1) == 900_000
    expect mine.read_meter(1, day("08-02"), 14_120).status() == 201

    listed = mine.supplier.get("/amendments")
    expect listed.int_at("items.size") == 1 and listed.text_at("items.0.kind") == "corrected"
    expect listed.int_at("items.0.before.removed_meter") == 11_400
    expect listed.int_at("items.0.after.removed_meter") == 14_100

    expect mine.correct(1, [(day("08-01"), 14_100)]).status() == 200
    expect mine.supplier.get("/amendments").body == listed.body
  })
}
