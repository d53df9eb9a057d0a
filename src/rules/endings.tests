// Rule 14 of NOTES.md: a story never ends too soon, and ends soon once it's stuck.
import random
import ../chains { DiskId }
import ../plays { answers_to, last_order, new_takes, unhurried }
import ../reports
import ../setups { Setup }
import ../statuses { Event }
import ../stories { play, try_step }
import ../studios { Studio }

test "a stuck story ends within a minute, however many uploads are waiting" {
  studio = play("crash n1\n" + new_takes(1, 3000), Setup { copies: 3 }, 1)
  expect studio.narrators.unanswered() == 3000 and studio.now <= 1m
}

// They overtake each other on the long chain, so only a few are acknowledged at each retry.
test "a story that's slowly getting somewhere plays to its end" {
  story = unhurried(["crash n1", "upload ann/ch1/take1\n".repeat(200), "restart n1"])
  expect answers_to(story, 1, Setup { nodes: 100, copies: 100 })
    == List.filled(200, Text("ann/ch1/take1 is acknowledged")) + ["audit     no rule was broken"]
}

test "a story waits for a retirement, unless its node is destroyed first" (seed: Int) {
  expect answers_to("cut n1\nretire n1", seed) == ["n1 is retired", "audit     no rule was broken"]
  expect answers_to("retire n1\ndestroy n1", seed) == ["audit     no rule was broken"]
}

test "a story waits for a node that's cut off to finish catching up" {
  studio = play(new_takes(1, 6000) + "wait 5s\nadd\nwait 120ms\ncut n2", Setup { nodes: 1 }, 1)
  expect reports.summary(studio, []).has("disks     n1 has 6,000 takes, n2 has 6,000 takes")
}

test "a story waits for a node that returned just too late to stay in the chain" {
  expect last_order("wait 1s\ncrash n1\nwait 520ms\nrestart n1") == "n2 > n3 > n1"
}

// Steps that come too fast for the chain to keep up, with up to thousands of requests at once.
fn draw_steps(edit rng: random.Rng, nodes: Size) -> Text {
  node = "n{rng.between(1, nodes)}"
  match rng.below(12) {
    0 => new_takes(1, if rng.chance(0.3) { 2000 } else { rng.between(1, 200) })
    1 => "upload cy/ch2/take1\n".repeat(rng.between(1, 200))
    2 => "read cy/ch2/take1 by bo"
    3 => "add\nwait {rng.below(130)}ms\n" + if rng.chance(0.5) { "cut n{nodes + 1}" } else { "" }
    4 => "retire {node}"
    5 => "crash {node}\nwait {rng.between(450, 600)}ms\nrestart {node}"
    6..=8 => "wait {rng.below(30) * rng.below(30)}ms"
    else => "{Event.all[rng.below(Event.all.size)].name} {node}"
  }
}

// The answers, the retirements, who counts as a copy, who is up to date, and what each disk holds.
fn outcome(studio: Studio) -> (Int, List<DiskId>, List<DiskId>, List<Int>) {
  copies = studio.cluster.coordinator.chain.members.filter(member => member.is_copy)
  disks = studio.cluster.nodes.map(node => Int(node.shelf.ids.size))
  (reports.answers(studio).size, copies.map(member => member.node), studio.survivors(), disks)
}

test "a story ends within a minute of its last event, and a longer wait would change nothing" (
  seed: Int,
) {
  set_time_limit(120s)
  var rng = random.stream(seed, 1)
  nodes = rng.between(1, 4)
  var studio = Studio(Setup { nodes, copies: rng.between(1, nodes) }, random.new(seed))
  for _ in 0..12 {
    for step in draw_steps(edit rng, studio.roster.current_disks.size).lines() {
      try_step(edit studio, step)
    }

    // The story could end after any of them.
    var ended = copy studio
    ended.finish()
    expect ended.timeline.last() is some(last) and ended.now <= max(last.at, studio.now) + 1m
    at_end = outcome(ended)
    ended.wait(10s)
    expect outcome(ended) == at_end
  }
}
