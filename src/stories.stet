// A story is a run that someone has written out, with one step on each line.
import random
import time
import ./chains { DiskId }
import ./names { node_name, parse_narrator, parse_node, parse_take }
import ./setups { Setup }
import ./statuses { Event, status_after }
import ./studios { Studio }
import ./takes { TakeId }

pub data BadLine { number: Int, problem: Text }
data BadStep { problem: Text }

// Plays a story on a healthy network, and then lets the studio settle.
pub fn play(story: Str, setup: Setup, seed: Int) -> Studio {
  var studio = Studio(setup, random.new(seed))
  for index, line in story.lines() {
    (step, _) = line.cut('#')
    perform(edit studio, step.words().list()) catch e {
      fail BadLine { number: index + 1, problem: e.problem }
    }
  }

  studio.finish()
  studio
}

fn perform(edit studio: Studio, words: [Str]) {
  match words {
    [] => {}
    ["upload", name] => studio.upload(take_named(name))
    ["read", name, "by", reader] => {
      narrator = parse_narrator(reader) else fail expected("a narrator, such as ann or bo")
      studio.read(narrator, take_named(name))
    }
    ["wait", length] => studio.wait(parse_wait(length))
    ["add"] => studio.add_node()
    ["retire", name] => retire(edit studio, node_named(studio, name))
    [verb, name] if Event.from_name(verb) is some(event) =>
      inflict(edit studio, event, node_named(studio, name))
    else => fail expected(
      "upload TAKE, read TAKE by NARRATOR, wait TIME, add, retire NODE, wipe NODE, "
        + "or an event and a node"
    )
  }
}

fn inflict(edit studio: Studio, event: Event, node: DiskId) {
  status = studio.statuses[node]
  if status_after(event, status) is none {
    fail BadStep {
      problem: "can't {event.name} {node_name(studio.roster, node)}, which is {status.text}",
    }
  }

  studio.inflict(event, node)
}

fn retire(edit studio: Studio, node: DiskId) {
  if not studio.is_staying(node) {
    status = studio.statuses[node]
    state = if status.has_disk { "already waiting to retire" } else { status.text }
    fail BadStep { problem: "can't retire {node_name(studio.roster, node)}, which is {state}" }
  }

  studio.ask_to_retire(node)
}

fn node_named(studio: Studio, name: Str) -> DiskId {
  count = studio.roster.current_disks.size
  parse_node(studio.roster, name) else fail expected("a node from n1 to n{count}")
}

fn take_named(name: Str) -> TakeId {
  parse_take(name) else fail expected("a take, such as ann/ch1/take2")
}

fn parse_wait(text: Str) -> Duration {
  if time.parse_duration(text) is some(length) and length >= 0s { return length }
  fail expected("a time, such as 20ms or 2s")
}

fn expected(what: Str) -> BadStep { BadStep { problem: "expected {what}" } }
