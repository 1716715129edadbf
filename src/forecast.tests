import keys
import server/scenarios
import ./scenes { Mine, day, with_depths }

with scenarios
with Keys, keys.KeyChecks = scenes.test_keys()

fn inspected(tread_mm: tread.Depth, hours: Hours) -> Inspected {
  Inspected { tread: Tread { new_mm: 100, worn_mm: 20, tread_mm }, hours }
}

expect life_hours(inspected(100, 500), 500) is none
expect life_hours(inspected(60, 0), 500) is none
expect life_hours(inspected(0, 4_000), 4_000) == 4_000
expect life_hours(inspected(92, 1_000_000_000), 1_000_000_000) == 10_000_000_000

fn forecast_hours(mine: Mine, tire: Int = 1) -> Int? {
  shown = mine.supplier.get("/tires/{tire}")
  expect mine.buyer.get("/tires").json_at("items.{tire - 1}") == shown.body
  if shown.contains("forecast_hours") { shown.int_at("forecast_hours") } else { none }
}

test "a forecast needs a tenth of the tread gone, and is never less than the tire's hours" {
  with_depths(mine => {
    _ = (mine.fit(1, 1, 1, day("01-01"), 0), mine.read_meter(1, day("02-01"), 500))
    expect not mine.buyer.get("/tires/1").contains("tread_mm")
    _ = mine.inspect(1, day("02-01"), 93)
    expect mine.buyer.get("/tires/1").int_at("tread_mm") == 93
    expect forecast_hours(mine) is none

    _ = (mine.read_meter(1, day("02-10"), 600), mine.inspect(1, day("02-10"), 92))
    expect forecast_hours(mine) == 6_000

    _ = (mine.read_meter(1, day("05-01"), 2_000), mine.inspect(1, day("05-02"), 57))
    expect forecast_hours(mine) == 3_720

    _ = mine.read_meter(1, day("08-01"), 4_000)
    expect mine.buyer.get("/inspections").int_at("items.2.hours") == 2_000
    expect forecast_hours(mine) == 4_000
  })
}

test "a forecast goes by the latest inspection in time, and follows amendments" {
  with_depths(mine => {
    _ = mine.fit(1, 1, 1, day("01-01"), 0, (day("03-01"), 1_000))
    _ = mine.fit(1, mine.add_truck("T2"), 1, day("04-01"), 7_000)
    _ = (mine.read_meter(2, day("06-01"), 8_000), mine.inspect(1, day("06-01"), 60))
    expect forecast_hours(mine) == 4_000
    _ = mine.inspect(1, day("03-15"), 80)
    expect forecast_hours(mine) == 4_000
    _ = mine.correct(1, [(day("03-01"), 1_200)])
    expect forecast_hours(mine) == 4_400
    _ = mine.void(1)
    expect forecast_hours(mine) == 2_000
  })
}

test "a tire has no forecast before it has worked, or while it's retired" {
  with_depths(mine => {
    _ = (mine.inspect(1, day("03-01"), 80), mine.inspect(1, day("06-01"), 60))
    expect forecast_hours(mine) is none
    _ = mine.fit(1, 1, 1, day("01-01"), 0, (day("03-01"), 1_000))
    expect forecast_hours(mine) == 2_000

    _ = mine.report(1, :wear, 55)
    expect forecast_hours(mine) is none
    expect mine.buyer.get("/tires/1").int_at("tread_mm") == 55
    _ = mine.shop.delete("/failures/1")
    expect forecast_hours(mine) == 2_000
    expect mine.buyer.get("/tires/1").int_at("tread_mm") == 60
  })
}
