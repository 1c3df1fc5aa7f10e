import system { FakeLog, FakeStdout }

test "the demo blames only the mobile team's contract" {
  var stdout = FakeStdout.new()
  code = with Console = edit stdout, Log = FakeLog.new() { main() }
  expect code == 1
  expect stdout.out.utf8_lossy() == """
    Failed: 5 of 7 examples verified.

    Failures for mobile:
      "shows an order" at "orders"
        id: expected a string, but found 7
        arrives: expected a string or null, but it's missing
      "shows a refund" at "orders"
        the provider doesn't know the condition "order 7 is refunded"

    Contradictions:
      For \{"order":7} given "order 7 is paid"
        id
          billing "prices an order" expects 7
          mobile "shows an order" expects a string
          shipping "packs an order" expects an integer

    Fields that nobody relies on at "orders":
      customer.fax, in the reply to billing "prices an order"
      lines[].warehouse, in the reply to billing "prices an order"

    Fields that nobody relies on at "customers":
      status, in the reply to mailer "greets a customer"
      fax, in the reply to mailer "greets a customer"

    Endpoints that nobody calls:
      "health"

    Fields that no reply had at "orders":
      customer.phone, mentioned by shipping "packs an order"

    If lines[].sku were removed, it would break:
      shipping "packs an order"

    If status became "settled" at orders, it would break:
      billing "prices an order"
      mobile "shows a refund"

    """
}
