// A simulated network that loses, repeats, delays and so reorders messages. Time passes in ticks,
// and the same seed always gives the same run.
import random
import sorted { SortedMap }
import ./gestures { Person }
import ./node { Envelope, Message }

// A network that lost everything could never settle. A split does that job.
pub type Loss = Int where 0 <= it <= 99
pub type Percent = Int where 0 <= it <= 100
pub type Delay = Int where 1 <= it <= 0xffff_ffff

// Each message takes from 1 to `delay` ticks.
pub data Conditions { loss: Loss = 0, repeat: Percent = 0, delay: Delay = 1 }

pub data Traffic { sent: Int = 0, lost: Int = 0, repeated: Int = 0 }

pub type Network {
  pub conditions: Conditions = Conditions {},
  pub readonly now: Int = 0,
  pub readonly traffic: Traffic = Traffic {},
  rng: random.Rng = random.new(0),
  // Two people can reach each other if they're on the same side.
  sides: List<Int>,
  splits: Int = 0,
  // Messages on their way, by the tick at which they arrive.
  in_flight: SortedMap<Int, List<Envelope>> = SortedMap(),
}
  claim @splits >= 0 and every side in @sides { side <= @splits }
  claim @in_flight.is_valid()
  // Time never jumps past a message, which would then stay on its way for ever.
  claim every arrival: Int {
    if @in_flight.get(arrival) is not none { arrival > @now }
  }

pub fn Network.new(people: Size) -> Network { Network { sides: List.filled(people, 0) } }

pub spec fn Network.carries(self, message: Message) -> Bool {
  any arrival: Int {
    @in_flight.get(arrival) is some(envelopes)
      and any envelope in envelopes { envelope.message == message }
  }
}

pub fn Network.reseed(edit self, seed: Int) { @rng = random.new(seed) }

// Cuts these people off from everyone else, but not from each other.
pub fn Network.split(edit self, people: [Person]) {
  claim every a in 0..@sides.size {
    every b in 0..@sides.size {
      @connects(a, b)
        == if people.has(a) or people.has(b) {
          people.has(a) and people.has(b)
        } else {
          (old self).connects(a, b)
        }
    }
  }

  @splits += 1
  for at, person in people {
    invariant every other, side in @sides {
      side == if people[..at].has(other) { @splits } else { (old @sides)[other] }
    }

    @sides[person] = @splits
  }
}

pub fn Network.heal(edit self) {
  claim every a in 0..@sides.size {
    every b in 0..@sides.size { @connects(a, b) }
  }

  for edit side in @sides { side = 0 }
}

pub fn Network.connects(self, a: Person, b: Person) -> Bool { @sides[a] == @sides[b] }

pub fn Network.is_split(self) -> Bool { @sides.any(side => side != @sides[0]) }

pub fn Network.is_idle(self) -> Bool { @in_flight.is_empty() }

pub fn Network.send(edit self, envelope: Envelope) {
  claim every message: Message {
    if @carries(message) { (old self).carries(message) or message == envelope.message }
  }

  @traffic.sent += 1
  if not @connects(envelope.from, envelope.to) or @rng.below(100) < @conditions.loss {
    @traffic.lost += 1
    return
  }

  @launch(envelope)
  if @rng.below(100) < @conditions.repeat {
    @traffic.repeated += 1
    @launch(envelope)
  }
}

fn Network.launch(edit self, envelope: Envelope) {
  arrival = @now + 1 + @rng.below(@conditions.delay)
  @in_flight.get_or_insert(arrival, []).push(envelope)
}

// Lets up to this many ticks pass, but stops before one in which a message arrives.
pub fn Network.skip(edit self, ticks: Size) {
  claim every message: Message { @carries(message) == (old self).carries(message) }

  @now += if @in_flight.first() is some(next) { min(ticks, next.key - @now - 1) } else { ticks }
}

// Lets one tick pass, and returns the messages that arrive. A split also cuts those on their way.
pub fn Network.tick(edit self) -> List<Envelope> {
  // The network never makes a message up or alters one.
  claim every envelope in result { (old self).carries(envelope.message) }
  claim every message: Message {
    if @carries(message) { (old self).carries(message) }
  }

  @now += 1
  var arrivals = @in_flight.remove(@now) else return []
  due = arrivals.size
  arrivals.retain(envelope => @connects(envelope.from, envelope.to))
  @traffic.lost += due - arrivals.size
  arrivals
}
