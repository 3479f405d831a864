import system { FakeLog, FakeStdout }

test "the demo finds one partial and two exact rewritings" {
  var stdout = FakeStdout.new()
  code = with Console = edit stdout, Log = FakeLog.new() { main() }
  expect code == 0

  printed = stdout.out.utf8_lossy()
  expect printed.lines().filter(line => line.contains(", cost ")) == [
    "partial, cost 700: q(item, 'Oslo') :- oslo_items(item)",
    "exact, cost 40000: q(item, city) :- sales(item, city)",
    "exact, cost 98000: q(item, city) :- all_orders(id, who, item), addresses(who, city)",
  ]

  expect printed.contains("who -> customer, hidden in sales(item, city)")
  expect printed.contains("For every row, use q(item, city) :- sales(item, city)\n\nasked: ")
  expect not printed.contains("cut short")
}

test "the demo answers a query that takes a key and a reference" {
  var stdout = FakeStdout.new()
  _ = with Console = edit stdout, Log = FakeLog.new() { main() }

  printed = stdout.out.utf8_lossy()
  expect printed.contains("With nothing declared, 0 rewritings.")
  expect printed.contains("use q(who, item) :- items(id, item), buyers(id, who, _1)")
  expect printed.lines().filter(line => line.contains("rests on")) == [
    "  It rests on the key orders[0].",
    "  It rests on the reference from orders[1] to customers[0].",
  ]
}
