import keys
import server/scenarios
import ./scenes { Mine, add_mine, day, with_depths, with_server }

with scenarios
with Keys, keys.KeyChecks = scenes.test_keys()

fn inspected(tread_mm: tread.Depth, hours: Hours) -> Inspected {
  Inspected { tread: Tread { new_mm: 100, worn_mm: 20, tread_mm }, hours }
}

expect life_hours(inspected(100, 500), 500) is none
expect life_hours(inspected(60, 0), 500) is none
expect life_hours(inspected(0, 4_000), 4_000) == 4_000
expect life_hours(inspected(92, 1_000_000_000), 1_000_000_000) == 10_000_000_000

fn forecast_hours(mine: Mine, tire: Int = 1) -> Int? {
  shown = mine.supplier.get("/tires/{tire}")
  expect mine.buyer.get("/tires").json_at("items.{tire - 1}") == shown.body
  if shown.contains("forecast_hours") { shown.int_at("forecast_hours") } else { none }
}

fn line_forecast(mine: Mine) -> (Int, Int, Int) {
  shown = mine.supplier.get("/lines/1")
  (
    shown.int_at("forecast.shortfall_hours"),
    shown.int_at("forecast.credit_cents"),
    shown.int_at("forecast.final_cents"),
  )
}

test "a forecast needs a tenth of the tread gone, and is never less than the tire's hours" {
  with_depths(mine => {
    _ = (mine.fit(1, 1, 1, day("01-01"), 0), mine.read_meter(1, day("02-01"), 500))
    expect not mine.buyer.get("/tires/1").contains("tread_mm")
    _ = mine.inspect(1, day("02-01"), 93)
    expect mine.buyer.get("/tires/1").int_at("tread_mm") == 93
    expect forecast_hours(mine) is none
    expect line_forecast(mine) == (0, 0, 0)

    _ = (mine.read_meter(1, day("02-10"), 600), mine.inspect(1, day("02-10"), 92))
    expect forecast_hours(mine) == 6_000

    _ = (mine.read_meter(1, day("05-01"), 2_000), mine.inspect(1, day("05-02"), 57))
    expect forecast_hours(mine) == 3_720
    expect line_forecast(mine) == (1_280, 1_280_000, 1_280_000)
    expect mine.credit_due(1) == 0
    expect mine.credit(1, 1, "CN-1").text_at("code") == "over_shortfall"

    _ = mine.read_meter(1, day("08-01"), 4_000)
    expect mine.buyer.get("/inspections").int_at("items.2.hours") == 2_000
    expect forecast_hours(mine) == 4_000
    expect line_forecast(mine) == (1_000, 1_000_000, 1_000_000)
  })
}

test "a forecast goes by the latest inspection in time, and follows amendments" {
  with_depths(mine => {
    _ = mine.fit(1, 1, 1, day("01-01"), 0, (day("03-01"), 1_000))
    _ = mine.fit(1, mine.add_truck("T2"), 1, day("04-01"), 7_000)
    _ = (mine.read_meter(2, day("06-01"), 8_000), mine.inspect(1, day("06-01"), 60))
    expect forecast_hours(mine) == 4_000
    _ = mine.inspect(1, day("03-15"), 80)
    expect forecast_hours(mine) == 4_000
    _ = mine.correct(1, [(day("03-01"), 1_200)])
    expect forecast_hours(mine) == 4_400
    _ = mine.void(1)
    expect forecast_hours(mine) == 2_000
  })
}

test "a forecast goes by the last reading at or before its inspection, however old that is" {
  with_depths(mine => {
    _ = (mine.fit(1, 1, 1, day("01-01"), 0), mine.read_meter(1, day("02-01"), 500))
    _ = (mine.inspect(1, day("05-01"), 70), mine.read_meter(1, day("05-01") + 1m, 2_000))
    expect mine.buyer.get("/inspections").int_at("items.0.hours") == 500
    expect forecast_hours(mine) == 2_000 and line_forecast(mine).1 == 3_000_000

    _ = mine.read_meter(1, day("05-01"), 2_000)
    expect mine.buyer.get("/inspections").int_at("items.0.hours") == 2_000
    expect forecast_hours(mine) == 5_333 and line_forecast(mine).1 == 0
  })
}

test "a tire has no forecast before it has worked, or while it's retired" {
  with_depths(mine => {
    _ = (mine.inspect(1, day("03-01"), 80), mine.inspect(1, day("06-01"), 60))
    expect forecast_hours(mine) is none
    _ = mine.fit(1, 1, 1, day("01-01"), 0, (day("03-01"), 1_000))
    expect forecast_hours(mine) == 2_000

    _ = mine.report(1, :wear, 55)
    expect forecast_hours(mine) is none
    expect mine.buyer.get("/tires/1").int_at("tread_mm") == 55
    _ = mine.shop.delete("/failures/1")
    expect forecast_hours(mine) == 2_000
    expect mine.buyer.get("/tires/1").int_at("tread_mm") == 60
  })
}

// Line 1 has two tires, and each goes on a truck of its own on January 1.
fn with_two_tires(scene: fn(Mine)) {
  with_server(() => {
    mine = add_mine()
    _ = mine.deliver(mine.order(2), ["a1", "a2"], day("01-01"))
    for tire in 1..=2 {
      _ = mine.fit(tire, mine.add_truck("T{tire}"), 1, day("01-01"), 0)
    }

    scene(mine)
  })
}

test "a long forecast offsets an early failure, but leaves the room for interim credits" {
  with_two_tires(mine => {
    _ = (mine.set_depths(1), mine.remove(1, day("03-01"), 1_000))
    _ = mine.agree(mine.report(1, :defect, 85).int_at("id"))
    _ = (mine.read_meter(2, day("05-01"), 2_000), mine.inspect(2, day("05-01"), 80))
    expect forecast_hours(mine, 2) == 8_000
    expect mine.credit_due(1) == 4_000_000
    expect line_forecast(mine) == (1_000, 1_000_000, 1_000_000)

    expect mine.credit(1, 4_000_000, "CN-1").status() == 201
    expect line_forecast(mine) == (1_000, 1_000_000, -3_000_000)
  })
}

test "a line can gain depths after a report, and settles at its forecast" {
  with_two_tires(mine => {
    _ = mine.remove(1, day("07-01"), 3_000)
    expect mine.inspect(1, day("07-01"), 40).status() == 409
    expect mine.report(1, :wear, 40).status() == 409
    expect mine.report(1, :wear).status() == 201
    expect (mine.credit_due(1), line_forecast(mine).1) == (2_000_000, 2_000_000)

    expect mine.set_depths(1, 20, 20).status() == 400
    expect mine.set_depths(1, 90, 20).status() == 200
    expect mine.set_depths(1, 100, 20).status() == 200
    expect mine.rule(1, :wear, 40).status() == 409
    expect mine.agree(1).status() == 200

    _ = mine.remove(2, day("08-01"), 4_500)
    _ = mine.agree(mine.report(2, :wear, 36).int_at("id"))
    shown = mine.buyer.get("/lines/1")
    expect shown.int_at("totals.waived_hours") == 1_000
    expect shown.int_at("totals.promised_hours") == 9_000
    expect shown.int_at("totals.achieved_hours") == 7_500
    expect mine.settle(1).int_at("credit_cents") == 1_500_000
    expect line_forecast(mine) == (1_500, 1_500_000, 1_500_000)
  })
}
