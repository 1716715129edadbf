import keys
import random { Rng }
import server/scenarios
import ./scenes { Mine, add_mine, day, hour }

with scenarios
with Keys, keys.KeyChecks = scenes.test_keys()

// Tire 1 came off at 14,100, which was typed as 11,400, and its wear is agreed.
fn with_typo(scene: fn(Mine)) {
  scenes.with_new_tire(mine => {
    _ = mine.fit(1, 1, 1, day("01-01"), 10_000, (day("08-01"), 11_400))
    _ = (mine.report(1, :wear), mine.agree(1))
    expect mine.credit_due(1) == 3_600_000
    scene(mine)
  })
}

test "an arbiter corrects a mistyped meter, which mends the credit and lets true readings in" {
  with_typo(mine => {
    expect mine.read_meter(1, day("08-02"), 14_120).status() == 409
    expect mine.correct(1, [(day("08-01"), 14_100)]).status() == 200
    expect mine.buyer.get("/tires/1").int_at("hours") == 4_100
    expect mine.credit_due(1) == 900_000
    expect mine.read_meter(1, day("08-02"), 14_120).status() == 201

    listed = mine.supplier.get("/amendments")
    expect listed.int_at("items.size") == 1 and listed.text_at("items.0.kind") == "corrected"
    expect listed.int_at("items.0.before.removed_meter") == 11_400
    expect listed.int_at("items.0.after.removed_meter") == 14_100

    expect mine.correct(1, [(day("08-01"), 14_100)]).status() == 200
    expect mine.supplier.get("/amendments").body == listed.body
  })
}

test "interim credits stand after a correction, and a settled line's meters are final" {
  with_typo(mine => {
    expect mine.credit(1, 2_000_000, "CN-1").status() == 201
    _ = mine.correct(1, [(day("08-01"), 14_100)])
    settled = mine.settle(1)
    expect (settled.int_at("credit_cents"), settled.int_at("final_cents")) == (900_000, -1_100_000)

    before = mine.on_record()
    expect mine.correct(1, [(day("08-01"), 14_000)]).text_at("code") == "line_settled"
    expect mine.correct(1, [(day("08-01"), 14_100)]).int_at("fittings.size") == 0
    expect mine.on_record() == before
  })
}

test "readings are corrected together, and each supplier sees the entry for its own tire" {
  with_typo(mine => {
    rival = add_mine("rival")
    _ = rival.deliver(rival.order(1, "R-1"), ["r1"], day("01-01"))
    _ = (rival.fit(2, 1, 1, day("08-01"), 11_400), mine.read_meter(1, day("08-02"), 11_420))

    before = mine.on_record()
    expect mine.correct(1, [(day("08-01"), 14_100)]).contains("backward")
    expect mine.on_record() == before

    corrected = mine.correct(1, [(day("08-01"), 14_100), (day("08-02"), 14_120)])
    expect corrected.json_at("fittings") == mine.buyer.get("/fittings").json_at("items")
    for (supplier, tire, hours_before, hours) in [
      (mine.supplier, 1, 1_400, 4_100),
      (rival.supplier, 2, 20, 20),
    ] {
      expect supplier.get("/tires/{tire}").int_at("hours") == hours
      listed = supplier.get("/amendments")
      expect (listed.int_at("items.size"), listed.int_at("items.0.tire_id")) == (1, tire)
      expect listed.int_at("items.0.before.hours") == hours_before
      expect listed.int_at("items.0.after.hours") == hours
    }
  })
}

test "correcting or deleting a truck's latest reading moves a running tire's hours with no entry" {
  scenes.with_new_tire(mine => {
    _ = mine.fit(1, 1, 1, day("01-01"), 0)
    reading = mine.read_meter(1, day("05-01"), 2_000).int_at("id")
    corrected = mine.correct(1, [(day("05-01"), 1_500)])
    expect (corrected.status(), corrected.int_at("fittings.size")) == (200, 0)
    expect mine.buyer.get("/tires/1").int_at("hours") == 1_500

    expect mine.shop.delete("/readings/{reading}").status() == 204
    expect mine.buyer.get("/tires/1").int_at("hours") == 0
    expect mine.buyer.get("/amendments").int_at("items.size") == 0
  })
}

test "a correction has to be of readings that the truck has, to meters that could be true" {
  with_typo(mine => {
    before = mine.on_record()
    expect mine.correct(1, [(day("08-01"), 15_089)]).status() == 409
    expect mine.correct(1, [(day("08-01"), 9_999)]).status() == 409
    for at in [day("07-01"), day("08-01") + 1us, day("08-01") + 50_000h, Moment.epoch() - 1h] {
      expect mine.correct(1, [(day("08-01"), 14_100), (at, 14_000)]).text_at("code") == "no_reading"
    }

    twice = scenes.correction([(day("08-01"), 14_100), (day("08-02"), 14_100)])
    for same_time in ["08-01T00:00:00.000Z", "08-01T03:00:00+03:00"] {
      body = twice.replace("08-02T00:00:00.000Z", same_time)
      expect mine.arbiter.post("/trucks/1/corrections", body).status() == 400
    }

    expect mine.correct(1, []).status() == 400
    expect mine.correct(1, List.filled_by(51, i => (day("01-01") + 1h * i, 0))).status() == 400
    expect mine.correct(2, [(day("08-01"), 14_100)]).status() == 404
    for party in [mine.shop, mine.buyer, mine.supplier] {
      body = scenes.correction([(day("08-01"), 14_100)])
      expect party.post("/trucks/1/corrections", body).status() == 403
    }

    expect mine.on_record() == before
    expect mine.correct(1, [(day("08-01"), 15_088)]).status() == 200
    expect mine.credit_due(1) == 0
  })
}

test "a line that's settled and corrected at once settles for the hours that it keeps" {
  with_typo(mine => {
    statuses = scenes.race(() => mine.settle(1), () => mine.correct(1, [(day("08-01"), 14_100)]))
    expect statuses is (201, 200 | 409)
    due = if statuses.1 == 200 { 900_000 } else { 3_600_000 }
    expect mine.buyer.get("/lines/1").int_at("settled_credit_cents") == due
    expect mine.credit_due(1) == due
  })
}

test "a fitting that's entered at the wrong meter during its correction is corrected or refused" {
  with_typo(mine => {
    _ = mine.deliver(mine.order(1, "PO-2"), ["a2"], day("01-01"))
    statuses = scenes.race(
      () => mine.fit(2, 1, 1, day("08-01"), 11_400),
      () => mine.correct(1, [(day("08-01"), 14_100)]),
    )
    expect statuses is (201 | 409, 200)
    expect not mine.buyer.get("/fittings").body.contains("11400")
    expect mine.buyer.get("/amendments").int_at("items.size")
      == if statuses.0 == 201 { 2 } else { 1 }
  })
}

test "of two corrections at once, the second's entry begins where the first's ended" {
  with_typo(mine => {
    statuses = scenes.race(
      () => mine.correct(1, [(day("08-01"), 14_100)]),
      () => mine.correct(1, [(day("01-01"), 10_100)]),
    )
    expect statuses == (200, 200) and mine.buyer.get("/tires/1").int_at("hours") == 4_000
    listed = mine.supplier.get("/amendments")
    expect listed.json_at("items.1.before") == listed.json_at("items.0.after")
  })
}

test "a correction that's retried under its key doesn't undo a later one" {
  with_typo(mine => {
    keyed = mine.arbiter.with_header("idempotency-key", "the first correction")
    body = scenes.correction([(day("08-01"), 14_000)])
    first = keyed.post("/trucks/1/corrections", body)
    _ = mine.correct(1, [(day("08-01"), 14_100)])
    expect keyed.post("/trucks/1/corrections", body).body == first.body
    expect mine.credit_due(1) == 900_000
  })
}

// Tire 1 goes on position 1 on January 1, and is rotated to position 3, where it's still running.
fn with_rotation(first_meter: Int, at: Moment, meter: Int, scene: fn(Mine)) {
  scenes.with_new_tire(mine => {
    _ = (mine.fit(1, 1, 1, day("01-01"), first_meter), mine.remove(1, at, meter))
    expect mine.fit(1, 1, 3, at, meter).status() == 201
    scene(mine)
  })
}

test "a meter is corrected far downward under a tire that was rotated and is still running" {
  with_rotation(10_000, day("08-01"), 14_100, mine => {
    before = mine.on_record()
    expect mine.correct(1, [(day("08-01"), 9_999)]).status() == 409
    expect mine.on_record() == before

    corrected = mine.correct(1, [(day("08-01"), 11_400)])
    expect corrected.status() == 200 and corrected.int_at("fittings.size") == 2
    expect [0, 1].map(i => corrected.int_at("fittings.{i}.hours")) == [1_400, 0]
    listed = mine.supplier.get("/amendments")
    expect listed.int_at("items.size") == 2
    expect [0, 1].all(i => listed.text_at("items.{i}.kind") == "corrected")

    expect mine.read_meter(1, day("09-01"), 11_900).status() == 201
    expect mine.buyer.get("/tires/1").int_at("hours") == 1_900
  })
}

test "all of a rotated tire's meters are corrected at once, and it keeps its hours" {
  with_rotation(41_000, day("03-01"), 42_000, mine => {
    expect mine.correct(1, [(day("01-01"), 14_000), (day("03-01"), 15_000)]).status() == 200
    expect mine.buyer.get("/tires/1").int_at("hours") == 1_000
  })
}

// A truck is read six times, 1,000 hours apart.
const last_stop = 5

fn stop(n: Int) -> Moment { hour(1_000 * n) }

// Meters that could be true, from anywhere in a meter's range.
fn draw_meters(edit rng: Rng) -> List<Int> {
  var meters: List<Int> = [[0, rng.below(5_000), rng.below(995_000), 995_000][rng.below(4)]]
  for n in 0..last_stop {
    meters.push(meters[n] + [0, rng.below(1_000), 1_000][rng.below(3)])
  }

  meters
}

data Stint { tire: Int, start: Int, end: Int? }

// The tire is changed at some of the stops, and may still be running after the last.
fn draw_stints(edit rng: Rng, tire: Int) -> List<Stint> {
  stops = rng.sample(List.filled_by(last_stop + 1, n => n), 2 + rng.below(3)).sorted()
  all = List.filled_by(stops.size, i => Stint { tire, start: stops[i], end: stops.get(i + 1) })
  all.filter(_ => rng.chance(0.8))
}

fn Stint.hours(self, meters: [Int]) -> Int { meters[@end else last_stop] - meters[@start] }

test "any meters that could be true can be corrected to any others" (seed: u32) {
  set_time_limit(10m)
  var rng = random.new(seed)
  var stints = draw_stints(edit rng, 1) + draw_stints(edit rng, 2)
  rng.shuffle(edit stints)
  pasts = List.filled_by(4, _ => draw_meters(edit rng))
  scenes.with_server(() => {
    (mine, typed) = (add_mine(), pasts[0])
    _ = (mine.deliver(mine.order(2), ["a1", "a2"]), mine.add_truck("T1"))
    for n, meter in typed { _ = mine.read_meter(1, stop(n), meter) }
    for Stint { tire, start, end } in stints {
      removal = end.map(n => (stop(n), typed[n]))
      expect mine.fit(tire, 1, tire, stop(start), typed[start], removal).status() == 201
    }

    for meters in pasts[1..] {
      readings = List.filled_by(meters.size, n => (stop(n), meters[n]))
      expect mine.correct(1, readings).status() == 200
      listed = mine.buyer.get("/fittings")
      for i, stint in stints {
        expect listed.int_at("items.{i}.fitted_meter") == meters[stint.start]
        expect listed.int_at("items.{i}.hours") == stint.hours(meters)
      }
    }
  })
}
