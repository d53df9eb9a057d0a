import ./plays { last_order, unhurried }

// Takes one step of a story, for the tests of other modules. A bad step does nothing.
pub fn try_step(edit studio: Studio, step: Str) {
  perform(edit studio, step.words().list()) catch _ {}
}

fn problem_in(story: Str) -> Text {
  _ = play(story, Setup {}, 1) catch e { return "{e.number}: {e.problem}" }
  "none"
}

test problem_in {
  ""                                      => "none"
  "add\ncut n4 # comment\n\nreconnect n4" => "none"
  "\ncrash n4"                            => "2: expected a node from n1 to n3"
  "crash n0"                              => "1: expected a node from n1 to n3"
  "restart n1"                            => "1: can't restart n1, which is running"
  "destroy n1\nrestart n1"                => "2: can't restart n1, which is destroyed"
  "upload ann/ch1"                        => "1: expected a take, such as ann/ch1/take2"
  "upload ann/ch1/take99999999999999999"  => "1: expected a take, such as ann/ch1/take2"
  "read ann/ch1/take1 by zed"             => "1: expected a narrator, such as ann or bo"
  "wait -1s"                              => "1: expected a time, such as 20ms or 2s"
  "dance n1"                              => "1: expected upload TAKE, read TAKE by NARRATOR, wait TIME, add, retire NODE, wipe NODE, or an event and a node"
  "retire n4"                             => "1: expected a node from n1 to n3"
  "destroy n1\nretire n1"                 => "2: can't retire n1, which is destroyed"
  "retire n1\nretire n1"                  => "2: can't retire n1, which is already waiting to retire"
  "retire n1\nwait 2s\nretire n1"         => "3: can't retire n1, which is retired"
  "wipe n2\nwipe n2\nadd\nwipe n4"        => "none"
  "wipe n2\nwipe n4"                      => "2: expected a node from n1 to n3"
  "destroy n2\nwait 2s\nwipe n2"          => "3: can't wipe n2, which is destroyed"
  "wipe n2\ndestroy n2\nwipe n2"          => "3: can't wipe n2, which is destroyed"
  "wipe n2\nrestart n2"                   => "2: can't restart n2, which is running"
  "retire n1\nwipe n1\nretire n1"         => "3: can't retire n1, which is already waiting to retire"
}

test "a node that's cut off stays so through a crash and a restart" {
  faults = "cut n3, crash n3, restart n3"
  expect last_order(unhurried([faults, ""])) == "n1 > n2"
  expect last_order(unhurried([faults, "reconnect n3"])) == "n1 > n2 > n3"
}

// Each step changes one thing about a node, and is refused just when there's nothing to change.
test "a node is in the chain just while it's up and has its link" (events: List<Event>) {
  var studio = Studio(Setup {}, random.new(1))
  var is_up = true, is_linked = true, exists = true, wipes = 0
  for event in events {
    before = (is_up, is_linked, exists, wipes)
    if exists {
      match event {
        :crash | :restart => is_up = event is :restart
        :cut | :reconnect => is_linked = event is :reconnect
        :destroy => exists = false
        :wipe => wipes += 1
      }
    }

    if (is_up, is_linked, exists, wipes) == before {
      expect perform(edit studio, [event.name, "n3"]) fails BadStep { .. }
    } else {
      perform(edit studio, [event.name, "n3"])
    }

    studio.wait(1s)
    is_in_chain = studio.cluster.coordinator.chain.member(node_named(studio, "n3")) is not none
    expect is_in_chain == (is_up and is_linked and exists)
  }
}
