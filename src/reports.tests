import ./plays { answers_to, summary_line, unhurried }
import ./setups { Setup }
import ./stories { play }

test "the summary weighs the fewest copies against the longest wait" {
  outage = unhurried(["crash n2, crash n3", "upload ann/ch1/take1, wait 4s"])
  (copies, start) = each(
    (1, "saves     on 1 copy or more, within 0.0"),
    (2, "saves     on 2 copies or more, within 4.5"),
  )

  studio = play(outage + "restart n2", Setup { copies }, 1)
  expect summary_line(studio, "saves")?.starts_with(start) == true
  expect summary_line(play(outage, Setup { copies: 2 }, 1), "saves") is none
}

test "the summary names what's stranded, what's lost and who is waiting to retire" (seed: Int) {
  story = unhurried([
    "upload ann/ch1/take1",
    "crash n2, crash n3",
    "upload ann/ch1/take2",
    "destroy n1, restart n2, restart n3",
    "retire n2",
    "read ann/ch1/take1 by bo",
  ])

  expect answers_to(story, seed) == [
    "ann/ch1/take1 is acknowledged",
    "ann/ch1/take2 is acknowledged",
    "audit     no rule was broken",
    "stranded  ann/ch1/take1",
    "lost      ann/ch1/take2",
    "retiring  n2",
    "waiting   1 request had no answer",
  ]
}

test "takes are listed in the order of their first acknowledgments" (seed: Int) {
  story = unhurried([
    "upload bo/ch2/take1",
    "upload ann/ch1/take1",
    "upload bo/ch2/take1",
    "destroy n1, destroy n2, destroy n3",
  ])

  expect answers_to(story, seed)[3..]
    == ["audit     no rule was broken", "lost      bo/ch2/take1", "lost      ann/ch1/take1"]
}

test "no take is listed while an up-to-date node is only crashed or cut off" (seed: Int) {
  story = unhurried(["upload ann/ch1/take1", each("crash n1", "cut n1"), "destroy n2, destroy n3"])
  expect answers_to(story, seed)
    == ["ann/ch1/take1 is acknowledged", "audit     no rule was broken"]
}

// n4 joins while the node that it asks is down, and is cut off. So the last chain that it heard of
// is older than the second take, which it fetches all the same.
test "no take is listed while a node that caught up without the coordinator is left" (seed: Int) {
  story = unhurried([
    "upload ann/ch1/take1",
    "crash n1, add, wait 200ms, cut n4",
    "upload ann/ch1/take2",
    "restart n1",
    "destroy n1, destroy n2, destroy n3, read ann/ch1/take2 by bo",
  ])

  expect answers_to(story, seed)[2..]
    == ["audit     no rule was broken", "waiting   1 request had no answer"]
  expect answers_to(story + "reconnect n4", seed)[2..]
    == ["bo gets ann/ch1/take2, 132 bytes", "audit     no rule was broken"]
}
