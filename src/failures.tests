import keys
import tasks
import server/scenarios
import ./scenes { Mine, add_mine, hour, with_server }

with scenarios
with Keys, keys.KeyChecks = scenes.test_keys()

// The scene starts with tire 1 in stock, and truck 1.
fn with_tire(scene: fn(Mine)) {
  with_server(() => {
    mine = add_mine()
    _ = (mine.deliver(mine.order(1), ["a1"]), mine.add_truck("T1"))
    scene(mine)
  })
}

test "a tire is retired once, off its truck, and is never fitted again" {
  with_tire(mine => {
    _ = mine.fit(1, 1, 1, hour(0), 0)
    expect mine.report(1, :defect).text_at("code") == "tire_fitted"
    _ = mine.remove(1, hour(50), 40)
    expect mine.report(1, :defect).status() == 201
    expect mine.report(1, :wear).text_at("code") == "tire_retired"
    expect mine.fit(1, 1, 1, hour(60), 40).text_at("code") == "tire_retired"

    tire = mine.supplier.get("/tires/1")
    expect (tire.text_at("status"), tire.text_at("cause")) == ("retired", "defect")
    expect tire.int_at("hours") == 40
    expect mine.supplier.get("/failures?tire_id=1").text_at("items.0.reported_cause") == "defect"
  })
}

test "a tire that's fitted and retired at once is only one of the two" {
  with_tire(mine => {
    statuses = tasks.map_index(2, i => {
      if i == 0 { mine.fit(1, 1, 1, hour(0), 0).status() } else { mine.report(1, :defect).status() }
    })

    expect statuses.sorted() == [201, 409]
  })
}
