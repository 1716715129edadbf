import keys
import tasks
import server/scenarios
import ./scenes { Mine, add_mine, with_server }

with scenarios
with Keys, keys.KeyChecks = scenes.test_keys()

// The scene starts with line 1, which is for two tires. The first has failed 4,000 hours early.
fn with_shortfall(scene: fn(Mine)) {
  with_server(() => {
    mine = add_mine()
    _ = mine.agree(mine.wear_out(mine.order(2), "a1", 1_000, :defect))
    scene(mine)
  })
}

test "interim credits are limited by the provisional shortfall, and each note is entered once" {
  with_shortfall(mine => {
    expect mine.credit(1, 3_000_000, "CN-1").status() == 201
    expect mine.credit(1, 1, "cn-1").text_at("code") == "reference_taken"
    expect mine.credit(1, 1_000_001, "CN-2").text_at("code") == "over_shortfall"
    expect mine.credit(1, -5, "CN-2").status() == 400
    expect mine.credit(1, 1_000_000, "CN-2").status() == 201
    expect mine.buyer.get("/lines/1").int_at("interim_cents") == 4_000_000
    expect mine.buyer.get("/credits?line_id=1").int_at("items.size") == 2
  })
}

test "only the line's supplier issues an interim credit" {
  with_shortfall(mine => {
    expect mine.buyer.post("/lines/1/credits", `{"cents":1,"reference":"a"}`).status() == 403
    expect add_mine("rival").credit(1, 1, "CN-1").status() == 404
  })
}

test "two interim credits at once can't pass the shortfall together" {
  with_shortfall(mine => {
    statuses = tasks.map_index(2, i => mine.credit(1, 3_000_000, "CN-{i}").status())
    expect statuses.sorted() == [201, 409]
  })
}

test "a retry doesn't credit twice, even if a reply is lost" {
  with_shortfall(mine => {
    retrying = Mine { ..mine, supplier: mine.supplier.with_header("idempotency-key", "k") }
    _ = simulate(only: [:lost_reply], () => retrying.credit(1, 100, "CN-1"))
    expect retrying.credit(1, 100, "CN-1").status() == 201
    expect mine.buyer.get("/lines/1").int_at("interim_cents") == 100
  })
}
