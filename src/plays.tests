// Helpers for the tests that play out a run, as a story or by calling a Studio.
import random
import ./names { order_text }
import ./reports
import ./setups { Setup }
import ./stories { play }
import ./studios { Studio }
import ./takes { TakeId }

// A story with two seconds between one moment and the next, which is time for all to go quiet. A
// moment may have several steps, with commas between them, or none.
pub fn unhurried(moments: [Text]) -> Text { moments.join("\nwait 2s\n").replace(", ", "\n") + "\n" }

// The steps in which cy uploads the takes with those numbers.
pub fn new_takes(from: Int, to: Int) -> Text {
  List.filled_by(to - from + 1, at => "upload cy/ch2/take{from + at}\n").join("")
}

// What `play --answers` prints. It has to be the same after a further wait, as rule 14 says.
pub fn answers_to(story: Str, seed: Int, setup: Setup = Setup {}) -> List<Text> {
  var studio = play(story, setup, seed)
  at_end = answers_so_far(studio)
  studio.wait(2s)
  studio.finish()
  expect answers_so_far(studio) == at_end
  at_end
}

fn answers_so_far(studio: Studio) -> List<Text> {
  reports.answers(studio) + reports.verdict(studio, reports.broken_rules(studio))
}

pub fn last_order(story: Str) -> Text {
  studio = play(story, Setup {}, 1)
  order_text(studio.roster, studio.cluster.coordinator.chain)
}

pub fn summary_line(studio: Studio, heading: Str) -> Text? {
  reports.summary(studio, []).first_where(line => line.starts_with(heading))
}

pub const first = TakeId { narrator: 0, chapter: 1, number: 1 }
pub const second = TakeId { narrator: 0, chapter: 1, number: 2 }

// Three nodes on a healthy network, which have saved the first take.
pub fn with_one_take(seed: Int) -> Studio {
  var studio = Studio(Setup {}, random.new(seed))
  studio.upload(first)
  studio.wait(2s)
  expect studio.tally.saved == 1
  studio
}

pub fn can_read(edit studio: Studio, id: TakeId) -> Bool {
  found = studio.tally.found
  studio.read(1, id)
  studio.wait(3s)
  expect studio.audit.violations.is_empty()
  studio.tally.found == found + 1
}
