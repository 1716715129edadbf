// Plays generated actions on one line, against the server and a second plain model.
//
// The model in histories.tests covers far more routes, but its whole history is 24 hours long and
// comes from a seed. This one's actions are a generated list, so a failure shrinks to the few that
// matter. Its tires also work hundreds of hours, in order, and it checks a line's count of running
// tires.
//
// It's written from the rules in README.md and NOTES.md. It knows nothing of how meters give hours,
// and simply gives a tire each hour that its truck works while it's on.
import keys
import server/scenarios { Reply }
import ./guarantee { Cause }
import ./scenes { Mine, OrderLine, add_mine, hour, with_server }

with scenarios
with Keys, keys.KeyChecks = scenes.test_keys()

type Index = Int where 0 <= it <= 2
type Span = Int where 0 <= it <= 900
type Sum = Int where 1 <= it <= 1_500

type Action =
  | work(truck: Bool, hours: Span)
  | fit(tire: Index, truck: Bool)
  | remove(tire: Index)
  | report(tire: Index, cause: Cause)
  | agree(tire: Index)
  | dispute(tire: Index, cause: Cause)
  | rule(tire: Index, cause: Cause)
  | credit(Sum)
  | spend(Sum)
  | settle

type Actions = List<Action> where it.size <= 30

data ModelTire {
  hours: Int = 0,
  truck: Int? = none,
  fitting: Int = 0,
  failure: Int = 0,
  cause: Cause? = none,
  is_disputed: Bool = false,
  is_decided: Bool = false,
}

// The line is for three tires at 1,000 cents, which should last 700 hours.
data Model {
  tires: List<ModelTire> = List.filled(3, ModelTire {}),
  meters: List<Int> = [0, 0],
  clock: Int = 0,
  credited: Int = 0,
  spent: Int = 0,
  is_settled: Bool = false,
}

fn Model.counted(self) -> List<ModelTire> { @tires.filter(tire => tire.cause != :accident) }

fn Model.credit_cents(self) -> Int {
  lives = @counted().map(tire => if tire.cause is none { max(tire.hours, 700) } else { tire.hours })
  missing = lives.sum(hours => 700 - hours)
  if missing <= 0 { 0 } else { (missing * 1_000 + 350) / 700 }
}

fn was_allowed(reply: Reply, is_allowed: Bool) -> Bool {
  expect if is_allowed { reply.status() is 200 | 201 } else { reply.status() is 404 | 409 }
  is_allowed
}

// Takes the action in both the server and the model. A tire always goes at a position of its own.
fn Model.act(edit self, mine: Mine, action: Action) {
  @clock += 1
  match action {
    :work(is_second, hours) => {
      truck = if is_second { 1 } else { 0 }
      @clock += hours
      @meters[truck] += hours
      for edit tire in @tires {
        if tire.truck == truck { tire.hours += hours }
      }

      expect mine.read_meter(truck + 1, hour(@clock), @meters[truck]).status() == 201
    }
    :fit(i, is_second) => {
      truck = if is_second { 1 } else { 0 }
      reply = mine.fit(i + 1, truck + 1, i + 1, hour(@clock), @meters[truck])
      edit tire = @tires[i]
      if was_allowed(reply, tire.truck is none and tire.cause is none) {
        tire.truck = truck
        tire.fitting = reply.int_at("id")
      }
    }
    :remove(i) => {
      reply = mine.remove(@tires[i].fitting, hour(@clock), @meters[@tires[i].truck else 0])
      if was_allowed(reply, @tires[i].truck is not none) { @tires[i].truck = none }
    }
    :report(i, cause) => {
      edit tire = @tires[i]
      reply = mine.report(i + 1, cause)
      if was_allowed(reply, tire.truck is none and tire.cause is none) {
        tire.cause = cause
        tire.failure = reply.int_at("id")
      }
    }
    :agree(i) => {
      edit tire = @tires[i]
      if was_allowed(mine.agree(tire.failure), tire.is_open()) { tire.is_decided = true }
    }
    :dispute(i, cause) => {
      edit tire = @tires[i]
      is_allowed = tire.is_open() and not tire.is_disputed and tire.cause != cause
      if was_allowed(mine.dispute(tire.failure, cause), is_allowed) { tire.is_disputed = true }
    }
    :rule(i, cause) => {
      edit tire = @tires[i]
      if was_allowed(mine.rule(tire.failure, cause), tire.is_open()) {
        tire.cause = cause
        tire.is_decided = true
      }
    }
    :credit(cents) => {
      is_allowed = not @is_settled and @credited + cents <= @credit_cents()
      if was_allowed(mine.credit(1, cents, "CN-{@clock}"), is_allowed) { @credited += cents }
    }
    :spend(cents) => {
      reply = mine.place_order("PO-{@clock}", credit_used_cents: cents)
      if was_allowed(reply, @spent + cents <= @credited) { @spent += cents }
    }
    :settle => {
      if was_allowed(mine.settle(1), not @is_settled and @tires.all(tire => tire.is_decided)) {
        @credited = @credit_cents()
        @is_settled = true
      }
    }
  }
}

fn ModelTire.is_open(self) -> Bool { @cause is not none and not @is_decided }

fn Model.compare(self, mine: Mine) {
  shown = mine.buyer.get("/lines/1")
  expect shown.int_at("totals.promised_hours") == 700 * @counted().size
  expect shown.int_at("totals.achieved_hours") == @counted().sum(tire => tire.hours)
  expect shown.int_at("totals.credit_cents") == @credit_cents()
  expect shown.int_at("tires.running") == @tires.count(tire => tire.truck is not none)
  expect mine.buyer.get("/balances").int_at("items.0.unused_cents") == @credited - @spent
}

// Random actions seldom finish a line, so each run ends by retiring what's left and settling.
test "the server agrees with a plain model, through to settlement" (
  actions: Actions,
  last_cause: Cause,
) {
  set_time_limit(10m)
  with_server(() => {
    mine = add_mine()
    line = OrderLine { quantity: 3, unit_price_cents: 1_000, guaranteed_hours: 700 }
    _ = (mine.place_order("first", [line]), mine.deliver(1, ["a", "b", "c"]))
    _ = (mine.add_truck("T1"), mine.add_truck("T2"))

    var steps: List<Action> = [:fit(0, false), :fit(1, true), :work(false, 333)] + actions
    for i in 0..3 {
      steps.extend([:remove(i), :report(i, last_cause), :credit(300), :agree(i)])
    }

    steps.push(:settle)

    var model = Model {}
    for step in steps {
      model.act(mine, step)
      model.compare(mine)
    }

    expect model.is_settled
  })
}
