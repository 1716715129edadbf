import keys
import tasks
import server/scenarios
import server/test_db
import ./scenes { Mine, OrderLine, add_mine, hour, with_server }

with scenarios
with Keys, keys.KeyChecks = scenes.test_keys()

// The scene starts with line 1, which is for two tires. The first has failed 4,000 hours early.
fn with_shortfall(scene: fn(Mine)) {
  with_server(() => {
    mine = add_mine()
    _ = mine.agree(mine.wear_out(mine.order(2), "a1", 1_000, :defect))
    scene(mine)
  })
}

test "interim credits are limited by the provisional shortfall, and each note is entered once" {
  with_shortfall(mine => {
    expect mine.credit(1, 3_000_000, "CN-1").status() == 201
    expect mine.credit(1, 1, "cn-1").text_at("code") == "reference_taken"
    expect mine.credit(1, 1_000_001, "CN-2").text_at("code") == "over_shortfall"
    expect mine.credit(1, -5, "CN-2").status() == 400
    expect mine.credit(1, 1_000_000, "CN-2").status() == 201
    expect mine.buyer.get("/lines/1").int_at("interim_cents") == 4_000_000
    expect mine.buyer.get("/credits?line_id=1").int_at("items.size") == 2
  })
}

// The claims say when a credit is refused, but not what the supplier is told.
test "a refused credit says how much would fit, which is nothing if the shortfall has shrunk" {
  with_shortfall(mine => {
    _ = mine.credit(1, 3_000_000, "CN-1")
    expect mine.credit(1, 1_000_001, "CN-2").contains("allows 1000000 more cents")
    _ = mine.wear_out(1, "a2", 8_500, :wear)
    expect mine.credit(1, 1, "CN-2").contains("allows 0 more cents")
  })
}

test "only the line's supplier issues an interim credit" {
  with_shortfall(mine => {
    expect mine.buyer.post("/lines/1/credits", `{"cents":1,"reference":"a"}`).status() == 403
    expect add_mine("rival").credit(1, 1, "CN-1").status() == 404
  })
}

test "two interim credits at once can't pass the shortfall together" {
  with_shortfall(mine => {
    statuses =
      scenes.race(() => mine.credit(1, 3_000_000, "CN-1"), () => mine.credit(1, 3_000_000, "CN-2"))
    expect statuses is (201, 409) | (409, 201)
  })
}

test "a retry doesn't credit twice, even if a reply is lost" {
  with_shortfall(mine => {
    retrying = Mine { ..mine, supplier: mine.supplier.with_header("idempotency-key", "k") }
    _ = simulate(only: [:lost_reply], () => retrying.credit(1, 100, "CN-1"))
    expect retrying.credit(1, 100, "CN-1").status() == 201
    expect mine.buyer.get("/lines/1").int_at("interim_cents") == 100
  })
}

test "a line settles only when every tire is retired and decided, and only once" {
  with_shortfall(mine => {
    _ = mine.credit(1, 1_234_567, "CN-1")
    expect mine.settle(1).text_at("code") == "tires_undelivered"
    _ = mine.deliver(1, ["a2"])
    expect mine.settle(1).text_at("code") == "tires_unretired"
    _ = mine.fit(2, 1, 2, hour(2_000), 1_000)
    _ = mine.read_meter(1, hour(9_000), 7_000)
    expect mine.settle(1).text_at("code") == "tires_unretired"
    _ = (mine.remove(2, hour(9_000), 7_000), mine.report(2, :wear))
    expect mine.settle(1).text_at("code") == "causes_undecided"
    _ = mine.dispute(2, :accident)
    expect mine.settle(1).text_at("code") == "causes_undecided"
    _ = mine.rule(2, :wear)
    expect mine.buyer.get("/orders?is_open=true").int_at("items.size") == 1

    expect mine.settle(1).body
      == `{"line_id":1,"credit_cents":3000000,"interim_cents":1234567,"final_cents":1765433}`
    expect mine.settle(1).text_at("code") == "line_settled"
    expect mine.credit(1, 1, "CN-2").text_at("code") == "line_settled"
    expect mine.buyer.get("/orders?is_open=true").int_at("items.size") == 0
    expect mine.buyer.get("/lines?is_open=false").int_at("items.0.settled_credit_cents")
      == 3_000_000
  })
}

test "a settlement takes back interim credit that a long life has made up for" {
  with_shortfall(mine => {
    _ = mine.credit(1, 4_000_000, "CN-1")
    _ = mine.agree(mine.wear_out(1, "a2", 8_500, :wear))
    expect mine.supplier.post("/lines/1/settlement", "").int_at("final_cents") == -3_500_000
  })
}

test "an order stays open until its last line is settled" {
  with_server(() => {
    mine = add_mine()
    line = OrderLine { unit_price_cents: 5, guaranteed_hours: 5 }
    _ = mine.place_order("PO-1", [line, line])
    for id in [1, 2] {
      expect mine.buyer.get("/orders/1").json_at("is_open") == "true"
      _ = mine.agree(mine.wear_out(id, "a{id}", 5, :wear))
      expect mine.settle(id).int_at("final_cents") == 0
    }

    expect mine.buyer.get("/orders/1").json_at("is_open") == "false"
  })
}

test "two settlements and an interim credit at once still add up to the shortfall" {
  with_shortfall(mine => {
    _ = mine.agree(mine.wear_out(1, "a2", 5_000, :wear))
    statuses = simulate(only: [], () => {
      tasks
        .map_index(3, i => if i == 0 { mine.credit(1, 700, "CN-1") } else { mine.settle(1) })
        .map(reply => reply.status())
    })

    expect statuses[1..].sorted() == [201, 409]
    expect test_db.rows("select sum(cents) from credit") == [["4000000"]]
  })
}

// The database checks the credit again at the commit, and must see what the server saw.
test "an interim credit that races a reading goes by the shortfall before it or after it" {
  with_shortfall(mine => {
    _ = (mine.deliver(1, ["a2"]), mine.fit(2, 1, 2, hour(2_000), 1_000))
    statuses = scenes.race(
      () => mine.credit(1, 4_000_000, "CN-1"),
      () => mine.read_meter(1, hour(9_000), 7_000),
    )
    expect statuses is (201 | 409, 201)

    line = mine.buyer.get("/lines/1")
    expect line.int_at("totals.credit_cents") == 3_000_000
    expect line.int_at("interim_cents") == if statuses.0 == 201 { 4_000_000 } else { 0 }
  })
}
