import ./plays { answers_to, last_order, new_takes, summary_line, unhurried }
import ./reports

fn problem_in(story: Str) -> Text {
  _ = play(story, Setup {}, 1) catch e { return "{e.number}: {e.problem}" }
  "none"
}

test problem_in {
  ""                                      => "none"
  "add\ncut n4 # comment\n\nreconnect n4" => "none"
  "\ncrash n4"                            => "2: expected a node from n1 to n3"
  "crash n0"                              => "1: expected a node from n1 to n3"
  "restart n1"                            => "1: can't restart n1, which is running"
  "destroy n1\nrestart n1"                => "2: can't restart n1, which is destroyed"
  "upload ann/ch1"                        => "1: expected a take, such as ann/ch1/take2"
  "upload ann/ch1/take99999999999999999"  => "1: expected a take, such as ann/ch1/take2"
  "read ann/ch1/take1 by zed"             => "1: expected a narrator, such as ann or bo"
  "wait -1s"                              => "1: expected a time, such as 20ms or 2s"
  "dance n1"                              => "1: expected upload TAKE, read TAKE by NARRATOR, wait TIME, add, retire NODE, wipe NODE, or an event and a node"
  "retire n4"                             => "1: expected a node from n1 to n3"
  "destroy n1\nretire n1"                 => "2: can't retire n1, which is destroyed"
  "retire n1\nretire n1"                  => "2: can't retire n1, which is already waiting to retire"
  "retire n1\nwait 2s\nretire n1"         => "3: can't retire n1, which is retired"
  "wipe n2\nwipe n2\nadd\nwipe n4"        => "none"
  "wipe n2\nwipe n4"                      => "2: expected a node from n1 to n3"
  "destroy n2\nwait 2s\nwipe n2"          => "3: can't wipe n2, which is destroyed"
  "wipe n2\ndestroy n2\nwipe n2"          => "3: can't wipe n2, which is destroyed"
  "wipe n2\nrestart n2"                   => "2: can't restart n2, which is running"
  "retire n1\nwipe n1\nretire n1"         => "3: can't retire n1, which is already waiting to retire"
}

test "a node that's cut off stays so through a crash and a restart" {
  faults = "cut n3, crash n3, restart n3"
  expect last_order(unhurried([faults, ""])) == "n1 > n2"
  expect last_order(unhurried([faults, "reconnect n3"])) == "n1 > n2 > n3"
}

// Each step changes one thing about a node, and is refused just when there's nothing to change.
test "a node is in the chain just while it's up and has its link" (events: List<Event>) {
  var studio = Studio(Setup {}, random.new(1))
  var is_up = true, is_linked = true, exists = true, wipes = 0
  for event in events {
    before = (is_up, is_linked, exists, wipes)
    if exists {
      match event {
        :crash | :restart => is_up = event is :restart
        :cut | :reconnect => is_linked = event is :reconnect
        :destroy => exists = false
        :wipe => wipes += 1
      }
    }

    if (is_up, is_linked, exists, wipes) == before {
      expect perform(edit studio, [event.name, "n3"]) fails BadStep { .. }
    } else {
      perform(edit studio, [event.name, "n3"])
    }

    studio.wait(1s)
    is_in_chain = studio.cluster.coordinator.chain.member(node_named(studio, "n3")) is not none
    expect is_in_chain == (is_up and is_linked and exists)
  }
}

test "the summary weighs the fewest copies against the longest wait" {
  outage = unhurried(["crash n2, crash n3", "upload ann/ch1/take1, wait 4s"])
  (copies, start) = each(
    (1, "saves     on 1 copy or more, within 0.0"),
    (2, "saves     on 2 copies or more, within 4.5"),
  )

  studio = play(outage + "restart n2", Setup { copies }, 1)
  expect summary_line(studio, "saves")?.starts_with(start) == true
  expect summary_line(play(outage, Setup { copies: 2 }, 1), "saves") is none
}

test "takes are listed in the order of their first acknowledgments" (seed: Int) {
  story = unhurried([
    "upload bo/ch2/take1",
    "upload ann/ch1/take1",
    "upload bo/ch2/take1",
    "destroy n1, destroy n2, destroy n3",
  ])

  expect answers_to(story, seed)[3..]
    == ["audit     no rule was broken", "lost      bo/ch2/take1", "lost      ann/ch1/take1"]
}

test "no take is listed while an up-to-date node is only crashed or cut off" (seed: Int) {
  story = unhurried(["upload ann/ch1/take1", each("crash n1", "cut n1"), "destroy n2, destroy n3"])
  expect answers_to(story, seed)
    == ["ann/ch1/take1 is acknowledged", "audit     no rule was broken"]
}

// n4 joins while the node that it asks is down, and is cut off. So the last chain that it heard of
// is older than the second take, which it fetches all the same.
test "no take is listed while a node that caught up without the coordinator is left" (seed: Int) {
  story = unhurried([
    "upload ann/ch1/take1",
    "crash n1, add, wait 200ms, cut n4",
    "upload ann/ch1/take2",
    "restart n1",
    "destroy n1, destroy n2, destroy n3, read ann/ch1/take2 by bo",
  ])

  expect answers_to(story, seed)[2..]
    == ["audit     no rule was broken", "waiting   1 request had no answer"]
  expect answers_to(story + "reconnect n4", seed)[2..]
    == ["bo gets ann/ch1/take2, 132 bytes", "audit     no rule was broken"]
}

test "the summary names what's stranded, what's lost and who is waiting to retire" (seed: Int) {
  story = unhurried([
    "upload ann/ch1/take1",
    "crash n2, crash n3",
    "upload ann/ch1/take2",
    "destroy n1, restart n2, restart n3",
    "retire n2",
    "read ann/ch1/take1 by bo",
  ])

  expect answers_to(story, seed) == [
    "ann/ch1/take1 is acknowledged",
    "ann/ch1/take2 is acknowledged",
    "audit     no rule was broken",
    "stranded  ann/ch1/take1",
    "lost      ann/ch1/take2",
    "retiring  n2",
    "waiting   1 request had no answer",
  ]
}

test "a story waits for a retirement, unless its node is destroyed first" (seed: Int) {
  expect answers_to("cut n1\nretire n1", seed) == ["n1 is retired", "audit     no rule was broken"]
  expect answers_to("retire n1\ndestroy n1", seed) == ["audit     no rule was broken"]
}

test "a stuck story ends within a minute, however many uploads are waiting" {
  studio = play("crash n1\n" + new_takes(1, 3000), Setup { copies: 3 }, 1)
  expect studio.narrators.unanswered() == 3000 and studio.now <= 1m
}

// They overtake each other on the long chain, so only a few are acknowledged at each retry.
test "a story that's slowly getting somewhere plays to its end" {
  story = unhurried(["crash n1", "upload ann/ch1/take1\n".repeat(200), "restart n1"])
  expect answers_to(story, 1, Setup { nodes: 100, copies: 100 })
    == List.filled(200, Text("ann/ch1/take1 is acknowledged")) + ["audit     no rule was broken"]
}

test "a story waits for a node that's cut off to finish catching up" {
  studio = play(new_takes(1, 6000) + "wait 5s\nadd\nwait 120ms\ncut n2", Setup { nodes: 1 }, 1)
  expect reports.summary(studio, []).has("disks     n1 has 6,000 takes, n2 has 6,000 takes")
}

test "a story waits for a node that returned just too late to stay in the chain" {
  expect last_order("wait 1s\ncrash n1\nwait 520ms\nrestart n1") == "n2 > n3 > n1"
}

// Steps that come too fast for the chain to keep up, with up to thousands of requests at once.
fn draw_steps(edit rng: random.Rng, nodes: Size) -> Text {
  node = "n{rng.between(1, nodes)}"
  match rng.below(12) {
    0 => new_takes(1, if rng.chance(0.3) { 2000 } else { rng.between(1, 200) })
    1 => "upload cy/ch2/take1\n".repeat(rng.between(1, 200))
    2 => "read cy/ch2/take1 by bo"
    3 => "add\nwait {rng.below(130)}ms\n" + if rng.chance(0.5) { "cut n{nodes + 1}" } else { "" }
    4 => "retire {node}"
    5 => "crash {node}\nwait {rng.between(450, 600)}ms\nrestart {node}"
    6..=8 => "wait {rng.below(30) * rng.below(30)}ms"
    else => "{Event.all[rng.below(Event.all.size)].name} {node}"
  }
}

// The answers, the retirements, who counts as a copy, who is up to date, and what each disk holds.
fn outcome(studio: Studio) -> (Int, List<DiskId>, List<DiskId>, List<Int>) {
  copies = studio.cluster.coordinator.chain.members.filter(member => member.is_copy)
  disks = studio.cluster.nodes.map(node => Int(node.shelf.ids.size))
  (reports.answers(studio).size, copies.map(member => member.node), studio.survivors(), disks)
}

test "a story ends within a minute of its last event, and a longer wait would change nothing" (
  seed: Int,
) {
  set_time_limit(120s)
  var rng = random.stream(seed, 1)
  nodes = rng.between(1, 4)
  var studio = Studio(Setup { nodes, copies: rng.between(1, nodes) }, random.new(seed))
  for _ in 0..12 {
    for step in draw_steps(edit rng, studio.roster.current_disks.size).lines() {
      perform(edit studio, step.words().list()) catch _ {}  // A bad step does nothing.
    }

    // The story could end after any of them.
    var ended = copy studio
    ended.finish()
    expect ended.timeline.last() is some(last) and ended.now <= max(last.at, studio.now) + 1m
    at_end = outcome(ended)
    ended.wait(10s)
    expect outcome(ended) == at_end
  }
}

test "the first chain serves an upload or a read at time 0" (seed: Int) {
  expect answers_to("upload ann/ch1/take1\nwait 100ms\nread ann/ch1/take1 by bo", seed) == [
    "ann/ch1/take1 is acknowledged",
    "bo gets ann/ch1/take1, 99 bytes",
    "audit     no rule was broken",
  ]

  expect answers_to("read ann/ch1/take1 by bo\nwait 100ms\nupload ann/ch1/take1", seed) == [
    "bo is told that there's no ann/ch1/take1",
    "ann/ch1/take1 is acknowledged",
    "audit     no rule was broken",
  ]
}
