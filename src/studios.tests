import random
import ./names { order_text }
import ./plays { first, second, with_one_take }

test "a node that's cut off is removed without knowing it" (seed: Int) {
  var studio = with_one_take(seed)
  studio.inflict(:cut, 2)
  studio.wait(1s)
  expect order_text(studio.roster, studio.cluster.coordinator.chain) == "n1 > n2"
  expect order_text(studio.roster, studio.cluster.nodes[2].chain) == "n1 > n2 > n3"
}

// Each letter takes up to 5 ms. An upload needs one for each node and two more, and a read three.
test "with no faults, a request takes no longer than its letters, however early it's made" (
  seed: Int,
) {
  var rng = random.stream(seed, 1)
  nodes = rng.between(1, 8)
  var studio = Studio(Setup { nodes, copies: rng.between(1, nodes) }, random.new(seed))
  if each(false, true) { studio.wait(rng.below(8) * rng.below(20) * 1ms) }
  studio.upload(first)
  studio.read(1, second)
  studio.wait(15ms)
  expect studio.tally.not_found == 1

  studio.wait((nodes - 1) * 5ms)
  expect studio.tally.saved == 1 and studio.narrators.retries() == 0
}
