// A simulated network that loses, repeats, delays and reorders messages. A seed decides which.
import random
import ./node { Message }

pub type Percent = Int where 0 <= it <= 100

pub data Faults {
  loss: Percent = 0,
  duplicate: Percent = 0,
  delay: Percent = 0,  // The chance that a message is held back, each time that it could arrive.
}

pub data Envelope { from: Text, to: Text, message: Message }

pub spec fn is_among(envelope: Envelope, envelopes: [Envelope]) -> Bool {
  any other in envelopes { identical(other, envelope) }
}

pub data Traffic { sent: Int = 0, lost: Int = 0, duplicated: Int = 0, delays: Int = 0 }

pub type Network {
  pub faults: Faults = Faults {},
  pub readonly traffic: Traffic = Traffic {},
  partitions: List<Set<Text>> = [],  // Each has the nodes that are on one side of a cut.
  pub readonly in_flight: List<Envelope> = [],
  rng: random.Rng,
}

pub fn Network.new(seed: Int) -> Network { Network { rng: random.new(seed) } }

// Cuts these nodes off from all the others. Earlier cuts stay.
pub fn Network.partition(edit self, nodes: [Text]) { @partitions.push(Set.of(nodes)) }

pub fn Network.heal(edit self) { @partitions.clear() }

pub spec fn Network.is_reliable(self) -> Bool { @partitions.size == 0 and @faults == Faults {} }

// Whether a message gets through if it's sent often enough.
pub fn Network.connects(self, from: Str, to: Str) -> Bool {
  @faults.loss < 100 and @faults.delay < 100 and not @is_cut(from, to)
}

pub fn Network.send(edit self, take envelope: Envelope) {
  claim every sent in @in_flight { identical(sent, envelope) or is_among(sent, old @in_flight) }

  @traffic.sent += 1
  if @happens(@faults.duplicate) {
    @traffic.duplicated += 1
    @in_flight.push(envelope)
  }

  @in_flight.push(envelope)
}

// Returns the messages that arrive now, in any order.
pub fn Network.arrivals(edit self) -> List<Envelope> {
  // The network never makes up a message, or changes one.
  claim every envelope in result { is_among(envelope, old @in_flight) }
  claim every envelope in @in_flight { is_among(envelope, old @in_flight) }

  var arrived = List<Envelope>()
  due = replace(edit @in_flight, [])
  for envelope in take due {
    if @happens(@faults.delay) {
      @traffic.delays += 1
      @in_flight.push(envelope)
    } else if @is_cut(envelope.from, envelope.to) or @happens(@faults.loss) {
      @traffic.lost += 1
    } else {
      arrived.push(envelope)
    }
  }

  @rng.shuffle(edit arrived)
  arrived
}

fn Network.is_cut(self, from: Str, to: Str) -> Bool {
  @partitions.any(side => side.has(from) != side.has(to))
}

fn Network.happens(edit self, chance: Percent) -> Bool { @rng.below(100) < chance }
