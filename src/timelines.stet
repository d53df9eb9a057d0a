// What happened in a run, in the words that are printed.
import ./chains { Chain, DiskId }
import ./mail { Answer }
import ./names { narrator_name, node_name, order_text, take_name }
import ./rosters { Roster }
import ./statuses { Event }
import ./takes { NarratorId, TakeId }

// `play --answers` prints just the answers.
pub data Entry { at: Duration, text: Text, is_answer: Bool = false }

pub fn new_order(at: Duration, roster: Roster, chain: Chain) -> Entry {
  Entry { at, text: "chain {chain.epoch} is {order_text(roster, chain)}" }
}

pub fn upload(at: Duration, id: TakeId) -> Entry {
  Entry { at, text: "{narrator_name(id.narrator)} uploads {take_name(id)}" }
}

pub fn read(
  at: Duration,
  roster: Roster,
  reader: NarratorId,
  id: TakeId,
  first_asked: DiskId?,
) -> Entry {
  asks = if first_asked is some(node) { "asks {node_name(roster, node)}" } else { "asks" }
  Entry { at, text: "{narrator_name(reader)} {asks} for {take_name(id)}" }
}

pub fn answer(at: Duration, heard: Answer) -> Entry {
  text = match heard {
    :saved(id, _) => "{take_name(id)} is acknowledged"
    :found(wanted, audio) =>
      "{narrator_name(wanted.reader)} gets {take_name(wanted.id)}, {audio.size} bytes"
    :no_such_take(wanted) =>
      "{narrator_name(wanted.reader)} is told that there's no {take_name(wanted.id)}"
  }

  Entry { at, text, is_answer: true }
}

table event_text(event: Event) -> Str {
  :crash     => "crashes"
  :restart   => "restarts"
  :cut       => "is cut off from the coordinator"
  :reconnect => "is reconnected"
  :destroy   => "is destroyed, with its disk"
  :wipe      => "gets a blank disk"
}

pub fn node_event(at: Duration, roster: Roster, node: DiskId, event: Event) -> Entry {
  Entry { at, text: "{node_name(roster, node)} {event_text(event)}" }
}

pub fn new_node(at: Duration, roster: Roster, node: DiskId) -> Entry {
  Entry { at, text: "{node_name(roster, node)} starts with a blank disk" }
}

pub fn request_to_retire(at: Duration, roster: Roster, node: DiskId) -> Entry {
  Entry { at, text: "{node_name(roster, node)} is asked to retire" }
}

// A retirement counts as an answer, to whoever asked for it.
pub fn retirement(at: Duration, roster: Roster, node: DiskId) -> Entry {
  Entry { at, text: "{node_name(roster, node)} is retired", is_answer: true }
}
