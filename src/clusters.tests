import random
import ./mail { Answer }
import ./samples { read_of, sample }

// Delivers every letter in the order that it was sent, and returns the answers to narrators.
pub fn drain(edit cluster: Cluster, is_running: fn(DiskId) -> Bool) -> ignorable List<Answer> {
  var answers = List<Answer>()
  while cluster.in_flight.keys().min() is some(ticket) {
    is_lost = cluster.in_flight[ticket] is :to_node(node, _) and not is_running(node)
    if not is_lost { cluster.deliver(ticket) }
    if cluster.in_flight[ticket] is :answer(answer) { answers.push(answer) }
    cluster.discard(ticket)
  }

  answers
}

test "an upload is acknowledged, and can then be read" {
  var cluster = Cluster(3, least_copies: 1)
  cluster.submit(:read(2, read_of(1)))
  expect drain(edit cluster, _ => true) == [:no_such_take(read_of(1))]
  cluster.submit(:upload(0, sample(1)))
  expect drain(edit cluster, _ => true) == [:saved(sample(1).id, 1)]
  cluster.submit(:read(2, read_of(1)))
  expect drain(edit cluster, _ => true) == [:found(read_of(1), sample(1).audio)]
}

test "a wiped tail denies nothing, and gets its takes back under a new id" {
  var cluster = Cluster(2, least_copies: 1)
  cluster.submit(:upload(0, sample(1)))
  expect drain(edit cluster, _ => true) == [:saved(sample(1).id, 1)]

  cluster.wipe(1)
  expect cluster.nodes[0].shelf.ids == [sample(1).id] and cluster.nodes[2].shelf.ids == []
  for _ in 0..2 {
    cluster.submit(:read(2, read_of(1)))
    cluster.tick_node(2)
    expect drain(edit cluster, node => node != 1) == []
  }

  cluster.submit(:read(2, read_of(1)))
  expect drain(edit cluster, node => node != 1) == [:found(read_of(1), sample(1).audio)]
}

// Takes one step at random, with no regard for what timers would allow. Returns any take that it
// acknowledges.
fn Cluster.lurch(edit self, edit rng: random.Rng, newest_take: Size) -> TakeId? {
  node = rng.below(@nodes.size)
  match rng.below(100) {
    0 => @restart(node)
    1..=3 => for _ in 0..rng.below(12) { @tick_coordinator() }
    4..=13 => @tick_node(node)
    14..=19 => @submit(:upload(node, sample(rng.below(newest_take + 1))))
    else => {
      // One letter in eight is held back, so that it arrives many epochs late.
      ticket = try rng.choice(@in_flight.keys().filter(each => each % 8 != 0 or rng.chance(0.01)))
      letter = @in_flight[ticket]
      @deliver(ticket)
      if rng.chance(0.9) { @discard(ticket) }
      if letter is :answer(:saved(id, _)) { return id }
    }
  }

  none
}

test "after any order of events, any one copy can serve every acknowledged take" (seed: Int) {
  var cluster = Cluster(3, least_copies: 1)
  var rng = random.new(seed)
  var saved = Set<TakeId>()
  var steps = 0
  while steps < 1500 or not cluster.coordinator.chain.members.any(member => member.is_copy) {
    if cluster.lurch(edit rng, steps / 20) is some(id) { saved.add(id) }
    steps += 1
  }

  copies = cluster.coordinator.chain.members.filter(member => member.is_copy)
  expect_served_alone(cluster, copies[rng.below(copies.size)].node, saved)
}

// There are so few takes that most acknowledgments are repeats, of retries and of late letters. The
// test goes by the letters that are sent, and not by what the coordinator remembers.
test "after any order of events, a copy that has missed only repeats can serve alone" (seed: Int) {
  var cluster = Cluster(3, least_copies: 1), rng = random.new(seed), saved = Set<TakeId>()
  var orders = Map<Size, List<DiskId>>(), up_to_date = Set<DiskId>()
  for step in 0..1500 {
    chain = cluster.coordinator.chain
    orders[chain.epoch] = chain.members.map(member => member.node)
    for member in chain.members.filter(member => member.is_copy) { up_to_date.add(member.node) }

    first_sent = cluster.next_ticket
    _ = cluster.lurch(edit rng, step / 600)
    for ticket in first_sent..cluster.next_ticket {
      if cluster.in_flight[ticket] is :answer(:saved(id, epoch)) and not saved.has(id) {
        saved.add(id)
        up_to_date.retain(node => orders[epoch].has(node))
      }
    }
  }

  // One of these could still be a take's first acknowledgment.
  for ticket in cluster.in_flight.keys() { cluster.discard(ticket) }
  for survivor in up_to_date { expect_served_alone(cluster, survivor, saved) }
}

fn expect_served_alone(take cluster: Cluster, survivor: DiskId, saved: Set<TakeId>) {
  for _ in 0..15 {
    cluster.tick_node(survivor)
    cluster.tick_coordinator()
    drain(edit cluster, node => node == survivor)
  }

  expect cluster.coordinator.chain.member(survivor)?.is_copy == true
  for id in saved {
    cluster.submit(:read(survivor, read_of(id.number)))
    expect drain(edit cluster, node => node == survivor)
      == [:found(read_of(id.number), sample(id.number).audio)]
  }
}
