// The simulated network, which decides when each letter arrives, and how many times.
import random { Rng }
import ./clusters { Ticket }

pub type Percent = Int where 0 <= it <= 100, "must be from 0 to 100"
pub type Delay = Duration where it >= 1ms, "must be at least 1ms"

// The defaults are a healthy network.
pub data Conditions {
  loss: Percent = 0,
  repeat: Percent = 0,
  late: Percent = 0,  // These may take `late_factor` times as long, and so outlast their epoch.
  max_delay: Delay = 5ms,
}

const late_factor = 100

// `is_last` says that the letter won't arrive again.
pub data Arrival { at: Duration, ticket: Ticket, is_last: Bool }

fn is_sooner(a: Arrival, b: Arrival) -> Bool {
  (a.at, a.ticket, a.is_last) < (b.at, b.ticket, b.is_last)
}

pub type Network {
  pub conditions: Conditions = Conditions {},
  pub readonly sent: Size = 0,
  pub readonly lost: Size = 0,
  pub readonly repeated: Size = 0,
  pub readonly last_due: Duration = 0s,  // by then, every letter sent so far will have arrived
  rng: Rng,
  arrivals: Heap<Arrival> = Heap(),
}

pub fn Network.new(take rng: Rng) -> Network { Network { rng } }

// Returns false if the letter is lost.
pub fn Network.send(edit self, ticket: Ticket, now: Duration) -> Bool {
  @sent += 1
  if @happens(@conditions.loss) {
    @lost += 1
    return false
  }

  var at = now + @delay()
  if @happens(@conditions.repeat) {
    @repeated += 1
    @arrivals.push(Arrival { at, ticket, is_last: false }, is_sooner)
    at += @delay()
  }

  @arrivals.push(Arrival { at, ticket, is_last: true }, is_sooner)
  @last_due = max(@last_due, at)
  true
}

// Takes the next arrival, unless it's after the deadline.
pub fn Network.next_by(edit self, deadline: Duration) -> Arrival? {
  if (try @arrivals.peek()).at > deadline { return none }
  @arrivals.pop(is_sooner)
}

// How many of the letters before that ticket have yet to arrive, for the first time or again.
pub fn Network.on_their_way(self, before: Ticket) -> Int {
  @arrivals.unordered().count(arrival => arrival.is_last and arrival.ticket < before)
}

fn Network.happens(edit self, chance: Percent) -> Bool { @rng.below(100) < chance }

fn Network.delay(edit self) -> Duration {
  delay = Duration.from_ms(@rng.between(1, @conditions.max_delay.ms()))
  if @happens(@conditions.late) { delay * late_factor } else { delay }
}
