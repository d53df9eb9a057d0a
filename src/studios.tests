import random
import ./names { order_text }
import ./plays { answers_to, first, second, with_one_take }

test "a node that's cut off is removed without knowing it" (seed: Int) {
  var studio = with_one_take(seed)
  studio.inflict(:cut, 2)
  studio.wait(1s)
  expect order_text(studio.roster, studio.cluster.coordinator.chain) == "n1 > n2"
  expect order_text(studio.roster, studio.cluster.nodes[2].chain) == "n1 > n2 > n3"
}

// Each letter takes up to 5 ms. An upload needs one for each node and two more, and a read three.
test "with no faults, a request takes no longer than its letters, however early it's made" (
  seed: Int,
) {
  var rng = random.stream(seed, 1)
  nodes = rng.between(1, 8)
  var studio = Studio(Setup { nodes, copies: rng.between(1, nodes) }, random.new(seed))
  if each(false, true) { studio.wait(rng.below(8) * rng.below(20) * 1ms) }
  studio.upload(first)
  studio.read(1, second)
  studio.wait(15ms)
  expect studio.tally.not_found == 1

  studio.wait((nodes - 1) * 5ms)
  expect studio.tally.saved == 1 and studio.narrators.retries() == 0
}

test "the first chain serves an upload or a read at time 0" (seed: Int) {
  expect answers_to("upload ann/ch1/take1\nwait 100ms\nread ann/ch1/take1 by bo", seed) == [
    "ann/ch1/take1 is acknowledged",
    "bo gets ann/ch1/take1, 99 bytes",
    "audit     no rule was broken",
  ]

  expect answers_to("read ann/ch1/take1 by bo\nwait 100ms\nupload ann/ch1/take1", seed) == [
    "bo is told that there's no ann/ch1/take1",
    "ann/ch1/take1 is acknowledged",
    "audit     no rule was broken",
  ]
}
