fn numbered(number: Size, to: Person = 1) -> Envelope {
  Envelope { from: 0, to, message: :summary(Frozen.of([number])) }
}

fn Network.drain(edit self) -> List<Envelope> {
  var arrivals = List<Envelope>()
  while not @is_idle() { arrivals.append(@tick()) }
  arrivals
}

fn hundred() -> List<Envelope> { List.filled_by(100, number => numbered(number)) }

fn after_sending_hundred(conditions: Conditions) -> Network {
  var network = Network(2)
  network.conditions = conditions
  for envelope in hundred() { network.send(envelope) }
  network
}

test "a perfect network delivers everything in order, in one tick" {
  var network = after_sending_hundred(Conditions {})
  expect network.tick() == hundred() and network.is_idle()
}

test "delays reorder messages without losing any" {
  var network = after_sending_hundred(Conditions { delay: 5 })
  arrivals = network.drain()
  expect arrivals != hundred()
    and arrivals.size == 100
    and hundred().all(sent => arrivals.has(sent))
  expect network.now == 5
}

test "losses and repeats happen at about their rates, and are counted" {
  var network = after_sending_hundred(Conditions { loss: 30, repeat: 50 })
  traffic = network.traffic
  expect 20 <= traffic.lost <= 40 and 25 <= traffic.repeated <= 45
  expect network.drain().size == traffic.sent - traffic.lost + traffic.repeated
}

test "a split stops messages between its sides until it heals" {
  var network = Network(3)
  network.send(numbered(1))
  network.split([0, 2])
  network.send(numbered(2))
  network.send(numbered(3, to: 2))
  expect network.drain() == [numbered(3, to: 2)] and network.traffic.lost == 2

  network.heal()
  network.send(numbered(4))
  expect network.drain() == [numbered(4)]
}

test "each split makes a side of its own, and one heal ends them all" {
  var network = Network(3)
  network.split([0])
  network.split([1])
  expect not (network.connects(0, 1) or network.connects(0, 2) or network.connects(1, 2))

  network.heal()
  expect not network.is_split()
}
