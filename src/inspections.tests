import keys
import server/scenarios
import ./scenes { Mine, add_mine, day, race, with_depths }

with scenarios
with Keys, keys.KeyChecks = scenes.test_keys()

test "inspections come in any order, but not so that the tread grows" {
  with_depths(mine => {
    expect mine.inspect(1, day("06-01"), 60).status() == 201
    expect mine.inspect(1, day("03-01"), 80).status() == 201
    expect mine.inspect(1, day("04-01"), each(81, 59)).status() == 409
    expect mine.inspect(1, day("03-01"), 80).text_at("code") == "already_inspected"
    expect mine.inspect(1, day("01-01") - 24h, 100).text_at("code") == "not_delivered"
    expect mine.inspect(1, day("01-01"), 101).text_at("code") == "above_new"
    expect mine.inspect(1, day("04-01"), 201).status() == 400
    expect mine.inspect(1, Clock.now() + 1h, 50).status() == 400
    expect mine.inspect(1, day("04-01"), 80).status() == 201
    expect mine.inspect(1, day("01-01"), 100).status() == 201
    expect mine.inspect(1, day("07-01"), 0).status() == 201
  })
}

test "a tire can't be inspected until its line has depths" {
  scenes.with_new_tire(mine => {
    expect mine.inspect(1, day("03-01"), 80).text_at("code") == "no_depths"
  })
}

test "an inspection holds its tire and its line's depths in place until it's deleted" {
  with_depths(mine => {
    _ = mine.inspect(1, day("03-01"), 80)
    expect mine.set_depths(1, 90, 20).text_at("code") == "line_measured"
    expect mine.shop.delete("/tires/1").text_at("code") == "tire_inspected"
    expect mine.set_depths(mine.order(1, "PO-2")).status() == 200

    expect mine.shop.delete("/inspections/1").status() == 204
    expect mine.shop.delete("/inspections/1").status() == 404
    expect mine.set_depths(1, 90, 20).status() == 200
    expect mine.shop.delete("/tires/1").status() == 204
  })
}

test "a retired tire's inspections stay as they are, and only its supplier lists them" {
  with_depths(mine => {
    for (date, tread_mm) in [("03-01", 80), ("06-01", 60), ("04-01", 80)] {
      _ = mine.inspect(1, day(date), tread_mm)
    }

    expect mine.report(1, :wear, 61).text_at("code") == "above_inspection"
    expect mine.report(1, :wear, 60).status() == 201
    expect mine.inspect(1, day("07-01"), 50).text_at("code") == "tire_retired"
    expect mine.shop.delete("/inspections/1").text_at("code") == "tire_retired"

    expect mine.supplier.get("/inspections?tire_id=1").int_at("items.size") == 3
    expect mine.supplier.get("/inspections?tire_id=2").int_at("items.size") == 0
    expect mine.supplier.post("/tires/1/inspections", "").status() == 403
    expect add_mine("rival").supplier.get("/inspections").int_at("items.size") == 0
  })
}

// In the order that the inspections were entered.
fn inspected_hours(mine: Mine) -> List<Int> {
  listed = mine.supplier.get("/inspections")
  List.filled_by(listed.int_at("items.size"), i => listed.int_at("items.{i}.hours"))
}

test "an inspection's hours go by the readings at or before it, however late they're entered" {
  with_depths(mine => {
    _ = mine.fit(1, 1, 1, day("02-01"), 100)
    _ = (mine.inspect(1, day("01-15"), 100), mine.inspect(1, day("03-01"), 90))
    _ = mine.read_meter(1, day("03-01") + 1us, 600)
    expect inspected_hours(mine) == [0, 0]
    _ = mine.read_meter(1, day("02-20"), 400)
    expect inspected_hours(mine) == [0, 300]
    _ = mine.remove(1, day("04-01"), 1_000)
    expect inspected_hours(mine) == [0, 300]
    _ = mine.read_meter(1, day("03-01"), 600)
    expect inspected_hours(mine) == [0, 500]
  })
}

test "an inspection's hours span trucks, and follow amendments" {
  with_depths(mine => {
    _ = mine.fit(1, 1, 1, day("01-01"), 0, (day("03-01"), 1_000))
    _ = mine.fit(1, mine.add_truck("T2"), 1, day("04-01"), 7_000)
    _ = mine.read_meter(2, day("06-01"), 8_000)
    expect mine.inspect(1, day("06-01"), 60).int_at("hours") == 2_000
    expect mine.inspect(1, day("03-15"), 80).int_at("hours") == 1_000

    _ = mine.correct(1, [(day("03-01"), 1_200)])
    expect inspected_hours(mine) == [2_200, 1_200]
    _ = mine.void(1)
    expect inspected_hours(mine) == [1_000, 0]
  })
}

// ## Races

test "of two inspections at once that disagree, only one stands" {
  with_depths(mine => {
    statuses =
      race(() => mine.inspect(1, day("03-01"), 60), () => mine.inspect(1, day("04-01"), 80))
    expect statuses is (201, 409) | (409, 201)
  })
}

test "a depth that races a change of its line's is never left above a new tire's" {
  is_report = each(false, true)
  with_depths(mine => {
    statuses = race(
      () => if is_report { mine.report(1, :wear, 95) } else { mine.inspect(1, day("03-01"), 95) },
      () => mine.set_depths(1, 90, 20),
    )
    expect statuses is (201, 409) | (409, 200)
  })
}

test "a report that races an inspection is never left with more tread" {
  with_depths(mine => {
    statuses = race(() => mine.inspect(1, day("03-01"), 60), () => mine.report(1, :wear, 80))
    expect statuses is (201, 409) | (409, 201)
  })
}

test "a tire that's inspected and deleted at once is only one of the two" {
  with_depths(mine => {
    statuses = race(() => mine.inspect(1, day("03-01"), 60), () => mine.shop.delete("/tires/1"))
    expect statuses is (201, 409) | (404, 204)
  })
}
