// Rules 8 to 10 and 13 of NOTES.md: a new take waits for its copies, and holds up nothing else.
import random
import ../networks { Conditions }
import ../plays { answers_to, first, new_takes, unhurried }
import ../setups { Setup }
import ../statuses { Event, status_after }
import ../studios { Studio }
import ../takes { TakeId }

test "a new take waits for a second copy, while reads and repeats go on" (seed: Int) {
  story = unhurried([
    "upload ann/ch1/take1",
    "crash n2, crash n3",
    "upload ann/ch1/take2",
    "read ann/ch1/take1 by bo",
    "upload ann/ch1/take1",
    "destroy n1, restart n2",
    "read ann/ch1/take1 by cy",
    "restart n3",
    "read ann/ch1/take2 by bo",
  ])

  expect answers_to(story, seed, Setup { copies: 2 }) == [
    "ann/ch1/take1 is acknowledged",
    "bo gets ann/ch1/take1, 99 bytes",
    "ann/ch1/take1 is acknowledged",
    "cy gets ann/ch1/take1, 99 bytes",
    "ann/ch1/take2 is acknowledged",
    "bo gets ann/ch1/take2, 132 bytes",
    "audit     no rule was broken",
  ]
}

// Unlike a storm, this spares no copy. Steps come too fast for the coordinator to keep up.
test "every take can be read while fewer disks were lost than it had copies" (seed: Int) {
  var rng = random.stream(seed, 1)
  copies = rng.between(1, 3)
  var studio = Studio(Setup { copies }, random.new(seed))
  studio.network.conditions = Conditions { loss: 10, repeat: 10, late: 10 }
  for number in 0..60 {
    node = rng.choice(studio.remaining()) else panic("no node is left")
    event = rng.choice(Event.all) else panic("there are events")
    losses = studio.tally.events.count(past => past is :destroy | :wipe)
    expect studio.tally.lost_disks == losses
    expect studio.statuses.count(status => status is :destroyed) == losses
    match rng.below(10) {
      0 => studio.add_node()
      1 => if studio.is_staying(node) { studio.ask_to_retire(node) }
      2..=4 => studio.upload(TakeId { ..first, number })
      else => if status_after(event, studio.statuses[node]) is not none
          and (event is not :destroy | :wipe or losses + 1 < copies) {
        studio.inflict(event, node)
      }
    }

    studio.wait(rng.below(4) * rng.below(4) * 60ms)
  }

  studio.network.conditions = Conditions {}
  for node in studio.remaining() {
    for event in [Event.restart, Event.reconnect] {
      if status_after(event, studio.statuses[node]) is not none { studio.inflict(event, node) }
    }
  }

  saved = studio.cluster.coordinator.first_saves.keys()
  for id in saved { studio.read(1, id) }
  studio.finish()
  expect studio.tally.found == saved.size and studio.audit.violations.is_empty()
}

test "reads and repeats get past 200 uploads that are waiting for copies" {
  story = unhurried([
    "upload ann/ch1/take1",
    "crash n3",
    new_takes(1, 200),
    "read ann/ch1/take1 by bo",
    "read ann/ch1/take2 by bo",
  ])

  answers: List<Text> = [
    "ann/ch1/take1 is acknowledged",
    "bo gets ann/ch1/take1, 99 bytes",
    "bo is told that there's no ann/ch1/take2",
  ]

  verdict: List<Text> = ["audit     no rule was broken", "waiting   200 requests had no answer"]
  seed = each(1..=3)
  expect answers_to(story, seed, Setup { copies: 3 }) == answers + verdict
  expect answers_to(unhurried([story, "upload ann/ch1/take1"]), seed, Setup { copies: 3 })
    == answers + ["ann/ch1/take1 is acknowledged"] + verdict
}

// On 20 nodes, ann's take is past the head and not yet acknowledged when the head crashes.
const crash_behind_a_take = "wait 1s\nupload ann/ch1/take1\nwait 10ms\ncrash n1\n"

test "an upload made before its take's acknowledgment gets past new takes too" {
  again = "upload ann/ch1/take1\n"
  (uploads, acknowledged, waiting) = each(
    (new_takes(1, 64) + again, 2, 64),
    (new_takes(1, 64) + again + new_takes(65, 130) + again.repeat(70), 72, 130),
  )

  story = "{crash_behind_a_take}{uploads}wait 1m\nread ann/ch1/take1 by bo"
  expect answers_to(story, 1, Setup { nodes: 20, copies: 20 })
    == List.filled(acknowledged, Text("ann/ch1/take1 is acknowledged")) + [
      "bo gets ann/ch1/take1, 99 bytes",
      "audit     no rule was broken",
      "waiting   {waiting} requests had no answer",
    ]
}

test "a repeat gets past 64 uploads of one new take, which are then acknowledged once each" {
  story = crash_behind_a_take
    + "upload cy/ch2/take1\n".repeat(64)
    + "upload ann/ch1/take1\nwait 1m\nread ann/ch1/take1 by bo\nwait 2s\nrestart n1"

  expect answers_to(story, 1, Setup { nodes: 20, copies: 20 })
    == List.filled(2, Text("ann/ch1/take1 is acknowledged"))
      + ["bo gets ann/ch1/take1, 99 bytes"]
      + List.filled(64, Text("cy/ch2/take1 is acknowledged"))
      + ["audit     no rule was broken"]
}
