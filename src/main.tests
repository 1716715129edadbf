// Who may call each route, and what they reach by it.
import json
import keys
import server/access_test { Customer }
import server/scenarios { TestClient, anonymous }
import ./access { Role }
import ./scenes { Mine, OrderLine, add_mine, hour, with_server }

with scenarios
with Keys, keys.KeyChecks = scenes.test_keys()

// Gives a supplier a settled line, and an open one with a tire at each stage of its life.
fn set_up_supplier(name: Str) -> Customer {
  mine = add_mine(name)
  settled = mine.order(1, "{name} 1")
  failure = mine.wear_out(settled, "{name}-1", 1_000, :defect)
  _ = (mine.dispute(failure, :accident), mine.rule(failure, :defect))
  _ = mine.supplier.post("/lines/{settled}/settlement", "")

  line = mine.place_order("{name} 2", [OrderLine { quantity: 6 }], 1_000).int_at("lines.0.id")
  _ = mine.buyer.put("/lines/{line}/quantity", `{"quantity":5}`)
  _ = mine.agree(mine.wear_out(line, "{name}-2", 2_000, :wear))
  _ = mine.wear_out(line, "{name}-3", 3_000, :defect)
  _ = mine.credit(line, 500, "{name} note")
  _ = mine.set_depths(line)

  tire = mine.deliver(line, ["{name}-4", "{name}-5"]).int_at("tires.0.id")
  _ = mine.shop.delete("/tires/{mine.deliver(line, ["{name}-6"]).int_at("tires.0.id")}")
  truck = mine.add_truck("{name} truck")
  mistake = mine.fit(tire, truck, 2, hour(0), 0).int_at("id")
  _ = mine.shop.delete("/fittings/{mistake}")
  _ = (mine.fit(tire, truck, 1, hour(0), 0), mine.read_meter(truck, hour(50), 40))
  _ = mine.correct(truck, [(hour(0), 1), (hour(50), 41)])
  _ = mine.inspect(tire, hour(50), 90)
  expect scenes.move_tire(mine.shop, tire + 1, mine.order(1, "{name} 3")).status() == 200

  Customer {
    people: [mine.supplier],
    staff: [scenes.admin(), mine.buyer, mine.shop, mine.arbiter],
    staff_only: [
      "/accounts/*",
      "/trucks/*",
      "/readings/*",
      "POST /suppliers",
      "POST /orders",
      "PUT /lines/:id/quantity",
      "PUT /lines/:id/tread",
      "POST /lines/:id/deliveries",
      "POST DELETE /tires/*",
      "POST DELETE /fittings/*",
      "DELETE /inspections/:id",
      "DELETE /failures/:id",
      "POST /failures/:id/ruling",
    ],
  }
}

// This finds each route by itself, including any that are added later.
test "each route keeps suppliers apart" {
  set_time_limit(10m)
  access_test.run(with_server, set_up_supplier)
}

const everyone: List<Role> = Role.all
const not_suppliers: List<Role> = [:admin, :buyer, :shop, :arbiter]

const allowed: List<(Text, List<Role>)> = [
  ("GET /suppliers", everyone),
  ("POST /suppliers", [:admin]),
  ("GET /accounts", [:admin]),
  ("POST /accounts", [:admin]),
  ("POST /accounts/99/token", [:admin]),
  ("DELETE /accounts/99/token", [:admin]),
  ("POST /orders", [:buyer]),
  ("GET /orders", everyone),
  ("GET /orders/99", everyone),
  ("GET /lines", everyone),
  ("GET /lines/99", everyone),
  ("PUT /lines/99/quantity", [:buyer]),
  ("PUT /lines/99/tread", [:buyer]),
  ("POST /lines/99/deliveries", [:shop]),
  ("POST /lines/99/credits", [:supplier]),
  ("POST /lines/99/settlement", [:buyer, :supplier]),
  ("GET /credits", everyone),
  ("GET /balances", everyone),
  ("GET /tires", everyone),
  ("GET /tires/99", everyone),
  ("DELETE /tires/99", [:shop]),
  ("POST /tires/99/move", [:shop, :arbiter]),
  ("POST /tires/99/fittings", [:shop, :arbiter]),
  ("POST /tires/99/failure", [:shop]),
  ("GET /trucks", not_suppliers),
  ("POST /trucks", [:shop]),
  ("GET /trucks/99/readings", not_suppliers),
  ("POST /trucks/99/readings", [:shop]),
  ("POST /trucks/99/corrections", [:arbiter]),
  ("DELETE /readings/99", [:shop]),
  ("GET /fittings", everyone),
  ("POST /fittings/99/removal", [:shop]),
  ("DELETE /fittings/99", [:shop]),
  ("POST /fittings/99/voiding", [:arbiter]),
  ("GET /amendments", everyone),
  ("POST /tires/99/inspections", [:shop]),
  ("DELETE /inspections/99", [:shop]),
  ("GET /inspections", everyone),
  ("GET /failures", everyone),
  ("DELETE /failures/99", [:shop]),
  ("POST /failures/99/agreement", [:supplier]),
  ("POST /failures/99/dispute", [:supplier]),
  ("POST /failures/99/ruling", [:arbiter]),
]

fn Mine.in_role(self, role: Role) -> TestClient {
  match role {
    :admin => scenes.admin()
    :buyer => @buyer
    :shop => @shop
    :supplier => @supplier
    :arbiter => @arbiter
  }
}

// A role is checked before the body or the row is looked at.
test "each route lets in just its own roles" {
  with_server(() => {
    mine = add_mine()
    for (route, roles) in allowed {
      [method, path] = route.words().list() else panic("a route is a method and a path")
      expect anonymous().call(method, path, "").status() == 401
      for role in Role.all {
        is_refused = mine.in_role(role).call(method, path, "").status() == 403
        expect (route, role, is_refused) == (route, role, not roles.has(role))
      }
    }
  })
}

// The table above stands for all of the routes.
test "each route's roles are listed" {
  with_server(() => {
    served =
      scenarios.served_routes().map(((method, path)) => "{method} {path.replace(":id", "99")}")
    expect served.sorted() == (allowed.map(((route, _)) => copy route) + ["GET /healthz"]).sorted()
  })
}

test "every write refuses a token that ends while the request is arriving" {
  set_time_limit(2m)
  ending = each("DELETE", "POST")
  with_server(() => {
    supplier_id = scenes.add_supplier("andes")
    var id = 1
    for (route, roles) in allowed {
      if route.starts_with("GET") { continue }
      for role in roles {
        id += 1
        person = scenes.add_account(
          "{role} {id}",
          role,
          if role == :supplier { some(supplier_id) } else { none },
        )
        path = "/accounts/{id}/token"
        held = scenes.interrupt(person, route, () => scenes.admin().call(ending, path, ""))
        expect (route, held.status()) == (route, 401)
      }
    }
  })
}

// A body is read before the row is looked for, so a route that ignored these would give a 404.
test "every write refuses a body that it has no use for" {
  with_server(() => {
    mine = add_mine()
    for (route, roles) in allowed {
      [method, path] = route.words().list() else panic("a route is a method and a path")
      if method == "GET" { continue }
      person = mine.in_role(roles[0])
      for body in [`{"surplus":1}`, `{"surplus":null}`] {
        reply = person.call(method, path, body)
        expect (route, reply.status()) == (route, 400) and reply.text_at("field") == "surplus"
      }

      for body in ["[]", "null", "true", `""`, "surplus=1", "\{", `{}{"surplus":1}`] {
        expect (route, body, person.call(method, path, body).status()) == (route, body, 400)
      }

      expect person.call(method, path, `{ }`).status() == person.call(method, path, "").status()
    }
  })
}

// Each list's filters, as README.md gives them. One that isn't here has none.
const filters = Map<Text, List<Text>>.of_pairs([
  ("/orders", ["supplier_id", "is_open"]),
  ("/lines", ["order_id", "supplier_id", "is_open"]),
  ("/tires", ["line_id", "serial", "status"]),
  ("/fittings", ["tire_id", "truck_id", "is_current"]),
  ("/amendments", ["line_id", "serial"]),
  ("/inspections", ["tire_id"]),
  ("/failures", ["tire_id", "status"]),
  ("/credits", ["line_id", "supplier_id"]),
])

test "every list reads its own parameters, and refuses any other by name" {
  near_misses: List<Text> = ["id", "Limit", "lineId", "line_id[]", "line id", "línea"]
  names = Set.of(filters.values().join([]) + near_misses + ["after", "limit"])
  with_server(() => {
    _ = add_mine().add_truck("T1")
    for (route, _) in allowed {
      path = route.strip_prefix("GET ") else continue
      if path.ends_with("/99") { continue }
      list = path.replace("99", "1")
      for name in names {
        is_own = name is "after" | "limit" or (filters.get(path)?.has(name) else false)
        start = "{list}?{name.percent_encode()}="
        harmless = if name == "limit" { "{start}1" } else { copy start }
        status = scenes.admin().get(harmless).status()
        expect (harmless, status) == (harmless, if is_own { 200 } else { 400 })

        // No parameter can have this value, so a list that accepts it has ignored it.
        reply = scenes.admin().get("{start}*")
        expect reply.status() == 400 and (is_own or reply.text_at("field") == name)
      }
    }
  })
}

// Each write that has numbers with a range, and their names.
const ranged: List<(Text, List<Text>)> = [
  ("POST /orders", ["quantity", "unit_price_cents", "guaranteed_hours"]),
  ("PUT /lines/99/quantity", ["quantity"]),
  ("PUT /lines/99/tread", ["new_mm", "worn_mm"]),
  ("POST /lines/99/credits", ["cents"]),
  ("POST /tires/99/fittings", ["position", "meter"]),
  ("POST /tires/99/failure", ["tread_mm"]),
  ("POST /trucks", ["positions"]),
  ("POST /trucks/99/readings", ["meter"]),
  ("POST /tires/99/inspections", ["tread_mm"]),
  ("POST /failures/99/dispute", ["hours", "tread_mm"]),
]

// A body with just the one field, which for an order is in its line.
fn one_number(path: Str, field: Str, number: Int) -> Text {
  body = json.object().put(field, number).finish()
  if path == "/orders" { "\{\"lines\":[{body}]}" } else { body }
}

// If a number is accepted, another field is found missing.
test "a number that's out of range is told a range whose ends are both accepted" {
  with_server(() => {
    (mine, roles) = (add_mine(), Map.of_pairs(allowed))
    for (route, fields) in ranged {
      [method, path] = route.words().list() else panic("a route is a method and a path")
      person = mine.in_role(roles[route][0])
      for field in fields {
        for wrong in [-1, 1 << 60] {
          refusal = person.call(method, path, one_number(path, field, wrong)).text_at("error")
          [.., low, "to", high] = refusal.words().list() else panic("no range in: {refusal}")
          for end in [low, high] {
            number = end.to_int() else panic("no range in: {refusal}")
            reply = person.call(method, path, one_number(path, field, number))
            expect (field, end, reply.body.contains("{field}:")) == (field, end, false)
          }
        }
      }
    }
  })
}
