// Verifies a small order service against four callers' contracts, which are in callers/. The
// mobile team's contract is wrong on purpose, so that there's something to report.

import contracts { Contract }
import json { Json }

const contract_files = embed "callers/"

// The provider.

data Request is Json { order: Int? = none, customer: Text? = none, ping: Bool = false }
data Order is Json { id: Int, status: Text, customer: Customer, lines: List<Line> }
data Customer { name: Text, fax: Text }
data Line { sku: Text, cents: Int, warehouse: Text }
data Account is Json { name: Text, status: Text, fax: Text }
data Shop { orders: List<Order> = [] }

// "no route" is for requests that are meant to match none. Left unplaced, they'd count everywhere.
const endpoints: List<Text> = ["orders", "customers", "health", "no route"]

fn route(body: Str) -> Text? {
  match json.decode<Request>(body) {
    Request { order: some(_), .. } => "orders"
    Request { customer: some(_), .. } => "customers"
    Request { ping: true, .. } => "health"
    else => "no route"
  }
}

fn respond(edit shop: Shop, body: Str) -> Text {
  request = json.decode<Request>(body)
  if request.order is some(id) {
    order = shop.orders.first_where(each => each.id == id) else return `{"error": "no such order"}`
    json.encode(order)
  } else if request.customer is some(name) {
    order = shop.orders.first_where(each => each.customer.name == name)
      else return `{"error": "no such customer"}`
    json.encode(Account { name, status: "active", fax: order.customer.fax })
  } else if request.ping {
    `{"status": "up"}`
  } else {
    `{"error": "no such route"}`
  }
}

// The starting conditions that it offers its callers.

fn set_up(condition: Str) -> Shop? {
  match condition {
    "default" => Shop {}
    "order 7 is paid" => Shop { orders: [paid_order(7)] }
    else => none
  }
}

fn paid_order(id: Int) -> Order {
  customer = Customer { name: "Ann", fax: "555-0100" }
  Order {
    id,
    status: "paid",
    customer,
    lines: [Line { sku: "tea", cents: 450, warehouse: "north" }],
  }
}

fn main() -> u8 {
  all = contract_files.map(((_, source)) => Contract.parse(source))
  report = contracts.verify_endpoints(all, endpoints, route, set_up, respond)
  Console.print("{report}")

  Console.print("\nIf lines[].sku were removed, it would break:")
  for example in report.who_would_break("lines[].sku", :removed) { Console.print("  {example}") }

  Console.print("\nIf status became \"settled\" at orders, it would break:")
  for example in report.who_would_break_at("orders", "status", :becomes(`"settled"`)) {
    Console.print("  {example}")
  }

  if report.passed() { 0 } else { 1 }
}
