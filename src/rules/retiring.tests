// Rule 11 of NOTES.md: a node retires only once others can take its place.
import ../networks { Conditions }
import ../plays { answers_to, can_read, first, unhurried, with_one_take }
import ../reports
import ../setups { Setup }
import ../statuses { Event }
import ../stories { play }

test "a node counts as a copy until another can take its place" (seed: Int) {
  story = unhurried([
    "upload ann/ch1/take1",
    "retire n1",
    "upload ann/ch1/take2",
    "add",
    "crash n1, destroy n2, destroy n3",
    "read ann/ch1/take2 by bo",
  ])

  expect answers_to(story, seed, Setup { copies: 3 }) == [
    "ann/ch1/take1 is acknowledged",
    "ann/ch1/take2 is acknowledged",
    "n1 is retired",
    "bo gets ann/ch1/take2, 132 bytes",
    "audit     no rule was broken",
  ]
}

test "a node that failed just before the request is no help to one that's retiring" (seed: Int) {
  story = unhurried([
    "upload ann/ch1/take1",
    "destroy n2, crash n3, retire n1",
    "read ann/ch1/take1 by bo",
  ])

  expect answers_to(story, seed) == [
    "ann/ch1/take1 is acknowledged",
    "bo gets ann/ch1/take1, 99 bytes",
    "audit     no rule was broken",
    "retiring  n1",
  ]
}

test "nodes retire in the order asked, even if crashed, and their disks go with them" (seed: Int) {
  story = unhurried([
    "upload ann/ch1/take1",
    "crash n2, retire n2, retire n1",
    "read ann/ch1/take1 by bo",
    "add",
    "restart n2, destroy n3, destroy n4",
    "read ann/ch1/take1 by cy",
  ])

  expect answers_to(story, seed, Setup { copies: 2 }) == [
    "ann/ch1/take1 is acknowledged",
    "bo gets ann/ch1/take1, 99 bytes",
    "n2 is retired",
    "n1 is retired",
    "audit     no rule was broken",
    "lost      ann/ch1/take1",
    "waiting   1 request had no answer",
  ]
}

test "no late heartbeat lets a node retire, or brings a retired one back" (seed: Int) {
  var studio = with_one_take(seed)
  studio.network.conditions = Conditions { repeat: 50, late: 50, max_delay: 20ms }
  studio.wait(2s)
  for node in 1..3 { studio.inflict(:crash, node) }
  studio.ask_to_retire(0)
  studio.wait(5s)
  expect studio.cluster.coordinator.retiring == [0]

  studio.inflict(:restart, 1)
  for _ in 0..1000 {
    studio.wait(10ms)
    if studio.statuses[0] is :retired { expect studio.cluster.coordinator.chain.member(0) is none }
  }

  expect studio.statuses[0] is :retired and can_read(edit studio, first)
}

test "a step that names a retired node does nothing" {
  start = "upload ann/ch1/take1, retire n1"
  studio = play(unhurried([start, "{each(Event.all).name} n1", ""]), Setup {}, 1)
  expected = play(unhurried([start, "", ""]), Setup {}, 1)
  expect studio.timeline == expected.timeline and studio.statuses == [:retired, :running, :running]
  expect reports.summary(studio, []) == reports.summary(expected, [])
  expect reports.summary(studio, []).has("disks     n2 has 1 take, n3 has 1 take")
}
