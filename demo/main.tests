import system { FakeLog, FakeStdout }

test "the demo finds one partial and two exact rewritings" {
  var stdout = FakeStdout.new()
  code = with Console = edit stdout, Log = FakeLog.new() { main() }
  expect code == 0

  printed = stdout.out.utf8_lossy()
  expect printed.lines().filter(line => line.contains(", cost ")) == [
    "partial, cost 700: q(item, 'Oslo') :- oslo_items(item)",
    "exact, cost 40000: q(item, city) :- sales(item, city)",
    "exact, cost 98000: q(item, city) :- all_orders(id, who, item), addresses(who, city)",
  ]

  expect printed.contains("who -> customer, hidden in sales(item, city)")
  expect printed.ends_with("For every row, use q(item, city) :- sales(item, city)\n")
  expect not printed.contains("cut short")
}
