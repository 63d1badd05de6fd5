// Sends messages from the nodes "0", "1" and so on, to "west".
fn loaded(faults: Faults, count: Size) -> Network {
  var network = Network(1)
  network.faults = faults
  for number in 0..count {
    network.send(Envelope { from: "{number}", to: "west", message: :missing([]) })
  }

  network
}

fn Network.senders(edit self) -> List<Text> { @arrivals().map(envelope => envelope.from) }

test "with no faults each message arrives once, though not in order" {
  var network = loaded(Faults {}, 8)
  senders = network.senders()
  expect senders.sorted() == ["0", "1", "2", "3", "4", "5", "6", "7"]
  expect not senders.is_sorted()
  expect network.senders() == []
}

test "messages are lost at about the rate that's asked for" {
  var network = loaded(Faults { loss: 30 }, 1000)
  arrived = network.senders().size
  expect 650 < arrived < 750
  expect network.traffic == Traffic { sent: 1000, lost: 1000 - arrived }
}

test "a duplicated message arrives twice, and a delayed one arrives later" {
  var network = loaded(Faults { duplicate: 100, delay: 100 }, 1)
  expect network.senders() == []
  network.faults = Faults {}
  expect network.senders() == ["0", "0"]
}

test "a partition loses the messages that cross it, until it heals" {
  var network = loaded(Faults {}, 3)
  network.partition(["1", "west"])
  expect network.senders() == ["1"]
  expect network.connects("0", "2") and not network.connects("0", "1")
  network.heal()
  expect network.connects("0", "1")
}
