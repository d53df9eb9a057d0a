// Sends 1,000 letters at once.
fn arrivals_under(conditions: Conditions) -> List<Arrival> {
  var network = Network(random.new(1)), arrivals = List<Arrival>()
  network.conditions = conditions
  for ticket in 0..1000 { _ = network.send(ticket, 0s) }
  while network.next_by(1h) is some(arrival) { arrivals.push(arrival) }
  arrivals
}

test "a healthy network delivers each letter once, soon, and out of order" {
  arrivals = arrivals_under(Conditions {})
  tickets = arrivals.map(arrival => Int(arrival.ticket))
  expect tickets.sorted() == List.filled_by(1000, ticket => Int(ticket)) and not tickets.is_sorted()
  expect arrivals.map(arrival => arrival.at).is_sorted()
  expect arrivals.all(arrival => 1ms <= arrival.at <= 5ms)
}

test "letters are lost or late as often as the conditions say" {
  expect arrivals_under(Conditions { loss: 100 }) == []
  expect 650 < arrivals_under(Conditions { loss: 30 }).size < 750
  expect 250 < arrivals_under(Conditions { late: 30 }).count(arrival => arrival.at > 5ms) < 350
}

test "a repeated letter is marked as the last only the second time" {
  var seen = Set<Ticket>()
  arrivals = arrivals_under(Conditions { repeat: 100 })
  expect arrivals.size == 2000
  for arrival in arrivals {
    expect arrival.is_last == seen.has(arrival.ticket)
    seen.add(arrival.ticket)
  }
}

test "the network knows when its last letter is due" (seed: Int, late: Percent, repeat: Percent) {
  var network = Network(random.new(seed)), last = 0s
  network.conditions = Conditions { late, repeat }
  for ticket in 0..20 { _ = network.send(ticket, 1s) }
  while network.next_by(1h) is some(arrival) { last = arrival.at }
  expect network.last_due == last
}

test "a letter doesn't arrive before its time" {
  var network = Network(random.new(1))
  expect network.send(0, 1s)
  expect network.next_by(1s) is none
  expect network.next_by(1005ms) is not none
}
