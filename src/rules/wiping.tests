// Rule 12 of NOTES.md: a wipe costs one disk, and leaves all else as it was.
import random
import ../networks { Conditions }
import ../plays { answers_to, first, second, unhurried, with_one_take }
import ../reports
import ../setups { Setup }
import ../stories { play }
import ../studios { Studio }
import ../takes { TakeId }

test "a wiped node gets the takes back, and can then be the only one left" (seed: Int) {
  wipes = each(
    "wipe n2",
    unhurried(["wipe n2", "wipe n2"]),
    unhurried(["crash n2", "wipe n2", "restart n2"]),
  )
  story = unhurried([
    "upload ann/ch1/take1",
    wipes,
    "destroy n1",
    "destroy n3",
    "read ann/ch1/take1 by bo",
  ])
  expect answers_to(story, seed) == [
    "ann/ch1/take1 is acknowledged",
    "bo gets ann/ch1/take1, 99 bytes",
    "audit     no rule was broken",
  ]
}

test "a wiped node stays crashed or cut off, and is no copy until it's back" (seed: Int) {
  (leave, come_back) = each(("crash", "restart"), ("cut", "reconnect"))
  story = unhurried([
    "upload ann/ch1/take1",
    "{leave} n2",
    "wipe n2",
    "upload ann/ch1/take2",
    "read ann/ch1/take1 by bo",
    "{come_back} n2",
    "read ann/ch1/take2 by bo",
  ])

  expect answers_to(story, seed, Setup { nodes: 2, copies: 2 }) == [
    "ann/ch1/take1 is acknowledged",
    "bo gets ann/ch1/take1, 99 bytes",
    "ann/ch1/take2 is acknowledged",
    "bo gets ann/ch1/take2, 132 bytes",
    "audit     no rule was broken",
  ]
}

test "the only node can be wiped before a take is saved, and not after" (seed: Int) {
  story = unhurried(["wipe n1", "wipe n1", "upload ann/ch1/take1", "read ann/ch1/take1 by bo"])
  answers: List<Text> = [
    "ann/ch1/take1 is acknowledged",
    "bo gets ann/ch1/take1, 99 bytes",
    "audit     no rule was broken",
  ]

  expect answers_to(story, seed, Setup { nodes: 1 }) == answers
  wiped_again = unhurried([story, "wipe n1", "read ann/ch1/take1 by cy"])
  expect answers_to(wiped_again, seed, Setup { nodes: 1 })
    == answers + ["lost      ann/ch1/take1", "waiting   1 request had no answer"]
}

test "wiping the last up-to-date node loses or strands its takes" (seed: Int) {
  story =
    unhurried(["upload ann/ch1/take1", "crash n2", "upload ann/ch1/take2", "crash n1", "wipe n1"])
  expect answers_to(story, seed, Setup { nodes: 2 }) == [
    "ann/ch1/take1 is acknowledged",
    "ann/ch1/take2 is acknowledged",
    "audit     no rule was broken",
    "stranded  ann/ch1/take1",
    "lost      ann/ch1/take2",
  ]
}

test "an upload gets through once, whenever and wherever a wipe interrupts it" (seed: Int) {
  var studio = with_one_take(seed)
  studio.upload(second)
  studio.wait(each(0..8) * 2ms)
  studio.inflict(:wipe, each(0..3))
  studio.finish()
  expect studio.tally.saved == 2 and studio.audit.violations.is_empty()
  expect studio.roster.current_disks.map(node => studio.cluster.nodes[node].shelf.ids.size)
    == [2, 2, 2]
}

// The letters to and from a node's old disks are still arriving as it's wiped again.
test "however late the letters, wipes that spare one copy lose no take" (seed: Int) {
  var rng = random.stream(seed, 1)
  var studio = Studio(Setup { copies: rng.between(1, 3) }, random.new(seed))
  studio.network.conditions = Conditions { loss: 10, repeat: 30, late: 20 }
  for number in 0..30 {
    studio.upload(TakeId { ..first, number })
    node = studio.roster.current_disks[rng.below(3)]
    studio.read(1, studio.last_acknowledged else first, first_asked: node)
    if studio.cluster.coordinator.chain.without(node).any(member => member.is_copy) {
      disks = studio.cluster.nodes.map(each => each.shelf.ids)
      studio.inflict(:wipe, node)
      expect studio.cluster.nodes.map(each => each.shelf.ids) == disks + [[]]
    }

    studio.wait(rng.below(4) * rng.below(4) * 60ms)
    members = studio.cluster.coordinator.chain.members
    expect members.all(member => studio.roster.current_disks.has(member.node))
  }

  studio.network.conditions = Conditions {}
  studio.finish()
  expect studio.is_settled() and studio.audit.violations.is_empty()
  expect studio.roster.current_disks.map(node => studio.cluster.nodes[node].shelf.ids.size)
    == [30, 30, 30]
}

test "a node that's wiped while it waits to retire still goes" (seed: Int) {
  story = unhurried([
    "upload ann/ch1/take1",
    "crash n2",
    "retire n2",
    "wipe n2",
    "read ann/ch1/take1 by bo",
    "add",
    "wipe n2",
    "read ann/ch1/take1 by bo",
  ])

  expect answers_to(story, seed, Setup { nodes: 2, copies: 2 }) == [
    "ann/ch1/take1 is acknowledged",
    "bo gets ann/ch1/take1, 99 bytes",
    "n2 is retired",
    "bo gets ann/ch1/take1, 99 bytes",
    "audit     no rule was broken",
  ]
}

test "a wiped node keeps its turn to retire" (seed: Int) {
  // Both are asked at once, or n1 would take n2's place.
  story = unhurried(["upload ann/ch1/take1", "retire n2, retire n1", "wipe n2", "wipe n2"])
  expect answers_to(story, seed, Setup { copies: 2 })[1..]
    == ["audit     no rule was broken", "retiring  n2", "retiring  n1"]
  expect answers_to(unhurried([story, "add"]), seed, Setup { copies: 2 })[1..]
    == ["n2 is retired", "n1 is retired", "audit     no rule was broken"]
  expect answers_to(unhurried([story, "destroy n2", "add"]), seed, Setup { copies: 2 })[1..]
    == ["n1 is retired", "audit     no rule was broken"]
}

test "a wiped node doesn't pass for two successors" (seed: Int) {
  story = unhurried(["upload ann/ch1/take1", "retire n1", "wipe n2"])
  expect answers_to(story, seed, Setup { nodes: 2, copies: 2 })[1..]
    == ["audit     no rule was broken", "retiring  n1"]
}

test "a wipe uses up no name" (seed: Int) {
  story = unhurried([
    "upload ann/ch1/take1",
    "crash n2",
    "wipe n2",
    "restart n2",
    "add",
    "retire n4",
    "retire n2",
  ])
  expect answers_to(story, seed)[1..]
    == ["n4 is retired", "n2 is retired", "audit     no rule was broken"]
}

test "the timeline and the summary call a wiped node by its name" {
  story = unhurried(["upload ann/ch1/take1", "wipe n2", "crash n1, wipe n1, add"])
  studio = play(story, Setup {}, 1)
  expect studio.timeline.filter(entry => entry.at == 2s).map(entry => entry.text)
    == ["n2 gets a blank disk", "chain 2 is n1 > n3"]
  expect studio.timeline.filter(entry => entry.at > 2s).map(entry => entry.text) == [
    "chain 3 is n2 (catching up) > n1 > n3",
    "chain 4 is n1 > n3 > n2",
    "n1 crashes",
    "n1 gets a blank disk",
    "chain 5 is n3 > n2",
    "n4 starts with a blank disk",
    "chain 6 is n4 (catching up) > n3 > n2",
    "chain 7 is n3 > n2 > n4",
  ]

  summary = reports.summary(studio, [])
  expect summary.has("faults    1 crashed, 0 cut off, 2 destroyed")
  expect summary.has("chain     n3 > n2 > n4, after 6 changes")
  expect summary.has("disks     n1 has 0 takes, n2 has 1 take, n3 has 1 take, n4 has 1 take")
}
