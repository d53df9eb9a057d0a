// Rules 1 to 6 of NOTES.md: an acknowledged take is kept once, can be read, and is never denied.
import ../plays { can_read, first, second, unhurried, with_one_take }
import ../setups { Setup }
import ../stories { play }

test "any one node is enough to read an acknowledged take" (seed: Int) {
  var studio = with_one_take(seed)
  survivor = each(0..3)
  for node in 0..3 {
    if node != survivor { studio.inflict(:destroy, node) }
  }

  expect can_read(edit studio, first)
}

test "a removed node that missed nothing can be the only survivor" (seed: Int) {
  var studio = with_one_take(seed)
  studio.inflict(:crash, 0)
  studio.wait(3s)
  for node in 1..3 { studio.inflict(:destroy, node) }
  studio.inflict(:restart, 0)
  expect can_read(edit studio, first)
}

test "a take outlives all of the nodes that first stored it" (seed: Int) {
  var studio = with_one_take(seed)
  for node in 0..3 {
    studio.inflict(:destroy, node)
    studio.add_node()
    studio.wait(2s)
  }

  expect can_read(edit studio, first)
}

test "an upload gets through once, whenever and wherever a crash interrupts it" (seed: Int) {
  var studio = with_one_take(seed)
  node = each(0..3)
  studio.upload(second)
  studio.wait(each(0..8) * 2ms)
  studio.inflict(:crash, node)
  studio.wait(each(1ms, 3s))
  studio.inflict(:restart, node)
  studio.wait(3s)
  expect studio.tally.saved == 2
  expect studio.cluster.nodes.all(stored => stored.shelf.ids == [first, second])
}

test "a node that's behind stays silent until an up-to-date one returns" (seed: Int) {
  var studio = with_one_take(seed)
  studio.inflict(:crash, 2)
  studio.upload(second)
  studio.wait(3s)
  for node in 0..2 { studio.inflict(:crash, node) }
  studio.inflict(:restart, 2)
  expect not can_read(edit studio, second) and studio.tally.not_found == 0

  studio.inflict(:restart, 0)
  studio.wait(3s)
  expect studio.tally.found == 1
  studio.inflict(:destroy, 0)
  expect can_read(edit studio, second)
}

test "with every up-to-date node destroyed, a read waits and the take isn't denied" (seed: Int) {
  story = unhurried(["upload ann/ch1/take1", "destroy n1, add, read ann/ch1/take1 by bo"])
  studio = play(story, Setup { nodes: 1 }, seed)
  expect studio.tally.saved == 1 and studio.narrators.unanswered() == 1
  expect studio.audit.violations.is_empty()
}

test "a removed tail gives out what it has, and can't deny what a later chain saved" (seed: Int) {
  var studio = with_one_take(seed)
  studio.inflict(:cut, 2)
  studio.wait(1s)
  studio.upload(second)
  studio.wait(2s)
  expect studio.last_acknowledged == second and not studio.cluster.nodes[2].shelf.has(second)

  // Its letters reach the coordinator again, but the new order hasn't reached it yet.
  studio.inflict(:reconnect, 2)
  for id in [first, second] { studio.read(1, id, first_asked: 2) }
  studio.wait(15ms)
  expect studio.cluster.nodes[2].chain.epoch == 1
  expect studio.tally.found == 1 and studio.tally.not_found == 0

  studio.wait(1s)
  expect studio.tally.found == 2 and studio.audit.violations.is_empty()
}
