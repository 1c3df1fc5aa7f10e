// Verifies a small order service against three callers' contracts, which are in callers/. The
// mobile team's contract is wrong on purpose, so that there's something to report.

import contracts { Contract }
import json { Json }

const contract_files = embed "callers/"

// The provider.

data Request is Json { order: Int }
data Order is Json { id: Int, status: Text, customer: Customer, lines: List<Line> }
data Customer { name: Text, fax: Text }
data Line { sku: Text, cents: Int, warehouse: Text }
data Shop { orders: List<Order> = [] }

fn respond(edit shop: Shop, body: Str) -> Text {
  request = json.decode<Request>(body)
  order = shop.orders.first_where(each => each.id == request.order)
    else return `{"error": "no such order"}`
  json.encode(order)
}

// The starting conditions that it offers its callers.

fn set_up(condition: Str) -> Shop? {
  match condition {
    "default" => Shop {}
    "order 7 is paid" => Shop { orders: [paid_order(7)] }
    else => none
  }
}

fn paid_order(id: Int) -> Order {
  customer = Customer { name: "Ann", fax: "555-0100" }
  Order {
    id,
    status: "paid",
    customer,
    lines: [Line { sku: "tea", cents: 450, warehouse: "north" }],
  }
}

fn main() -> u8 {
  all = contract_files.map(((_, source)) => Contract.parse(source))
  report = contracts.verify(all, set_up, respond)
  Console.print("{report}")

  Console.print("\nIf lines[].sku were removed, it would break:")
  for example in report.who_would_break("lines[].sku", :removed) { Console.print("  {example}") }

  Console.print("\nIf status became \"settled\", it would break:")
  for example in report.who_would_break("status", :becomes(`"settled"`)) {
    Console.print("  {example}")
  }

  if report.passed() { 0 } else { 1 }
}
