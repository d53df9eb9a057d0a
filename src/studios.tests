import random
import ./names { order_text }
import ./plays { can_read, first, second, with_one_take }

test "a node that's cut off is removed without knowing it" (seed: Int) {
  var studio = with_one_take(seed)
  studio.inflict(:cut, 2)
  studio.wait(1s)
  expect order_text(studio.roster, studio.cluster.coordinator.chain) == "n1 > n2"
  expect order_text(studio.roster, studio.cluster.nodes[2].chain) == "n1 > n2 > n3"
}

test "no late heartbeat lets a node retire, or brings a retired one back" (seed: Int) {
  var studio = with_one_take(seed)
  studio.network.conditions = Conditions { repeat: 50, late: 50, max_delay: 20ms }
  studio.wait(2s)
  for node in 1..3 { studio.inflict(:crash, node) }
  studio.ask_to_retire(0)
  studio.wait(5s)
  expect studio.cluster.coordinator.retiring == [0]

  studio.inflict(:restart, 1)
  for _ in 0..1000 {
    studio.wait(10ms)
    if studio.statuses[0] is :retired { expect studio.cluster.coordinator.chain.member(0) is none }
  }

  expect studio.statuses[0] is :retired and can_read(edit studio, first)
}

test "an upload gets through once, whenever and wherever a wipe interrupts it" (seed: Int) {
  var studio = with_one_take(seed)
  studio.upload(second)
  studio.wait(each(0..8) * 2ms)
  studio.inflict(:wipe, each(0..3))
  studio.finish()
  expect studio.tally.saved == 2 and studio.audit.violations.is_empty()
  expect studio.roster.current_disks.map(node => studio.cluster.nodes[node].shelf.ids.size)
    == [2, 2, 2]
}

// The letters to and from a node's old disks are still arriving as it's wiped again.
test "however late the letters, wipes that spare one copy lose no take" (seed: Int) {
  var rng = random.stream(seed, 1)
  var studio = Studio(Setup { copies: rng.between(1, 3) }, random.new(seed))
  studio.network.conditions = Conditions { loss: 10, repeat: 30, late: 20 }
  for number in 0..30 {
    studio.upload(TakeId { ..first, number })
    node = studio.roster.current_disks[rng.below(3)]
    studio.read(1, studio.last_acknowledged else first, first_asked: node)
    if studio.cluster.coordinator.chain.without(node).any(member => member.is_copy) {
      disks = studio.cluster.nodes.map(each => each.shelf.ids)
      studio.inflict(:wipe, node)
      expect studio.cluster.nodes.map(each => each.shelf.ids) == disks + [[]]
    }

    studio.wait(rng.below(4) * rng.below(4) * 60ms)
    members = studio.cluster.coordinator.chain.members
    expect members.all(member => studio.roster.current_disks.has(member.node))
  }

  studio.network.conditions = Conditions {}
  studio.finish()
  expect studio.is_settled() and studio.audit.violations.is_empty()
  expect studio.roster.current_disks.map(node => studio.cluster.nodes[node].shelf.ids.size)
    == [30, 30, 30]
}

// Each letter takes up to 5 ms. An upload needs one for each node and two more, and a read three.
test "with no faults, a request takes no longer than its letters, however early it's made" (
  seed: Int,
) {
  var rng = random.stream(seed, 1)
  nodes = rng.between(1, 8)
  var studio = Studio(Setup { nodes, copies: rng.between(1, nodes) }, random.new(seed))
  if each(false, true) { studio.wait(rng.below(8) * rng.below(20) * 1ms) }
  studio.upload(first)
  studio.read(1, second)
  studio.wait(15ms)
  expect studio.tally.not_found == 1

  studio.wait((nodes - 1) * 5ms)
  expect studio.tally.saved == 1 and studio.narrators.retries() == 0
}
