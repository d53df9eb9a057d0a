// What people call the nodes, narrators and takes.
import ./chains { Chain, NodeId }
import ./takes { NarratorId, TakeId }

const cast: List<Text> = ["ann", "bo", "cy", "di", "ed", "flo", "gus", "hal"]

pub fn node_name(node: NodeId) -> Text { "n{node + 1}" }

// After hal come ann2, bo2 and so on.
pub fn narrator_name(narrator: NarratorId) -> Text {
  name = cast[narrator % cast.size]
  if narrator < cast.size { name } else { "{name}{narrator / cast.size + 1}" }
}

pub fn take_name(id: TakeId) -> Text {
  "{narrator_name(id.narrator)}/ch{id.chapter}/take{id.number}"
}

pub fn order_text(chain: Chain) -> Text {
  if chain.members.is_empty() { return "no nodes" }
  chain.members
    .map(member => node_name(member.node) + if member.is_copy { "" } else { " (catching up)" })
    .join(" > ")
}

expect take_name(TakeId { narrator: 9, chapter: 3, number: 1 }) == "bo2/ch3/take1"
