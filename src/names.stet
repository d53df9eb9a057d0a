// What people call the nodes, narrators and takes.
import ./chains { Chain, DiskId }
import ./rosters { Roster }
import ./takes { NarratorId, TakeId }

const cast: List<Text> = ["ann", "bo", "cy", "di", "ed", "flo", "gus", "hal"]

pub fn node_name(roster: Roster, node: DiskId) -> Text { "n{roster.owners[node] + 1}" }

// After hal come ann2, bo2 and so on.
pub fn narrator_name(narrator: NarratorId) -> Text {
  name = cast[narrator % cast.size]
  if narrator < cast.size { name } else { "{name}{narrator / cast.size + 1}" }
}

pub fn take_name(id: TakeId) -> Text {
  "{narrator_name(id.narrator)}/ch{id.chapter}/take{id.number}"
}

pub fn order_text(roster: Roster, chain: Chain) -> Text {
  if chain.members.is_empty() { return "no nodes" }
  chain.members
    .map(member => {
      node_name(roster, member.node) + if member.is_copy { "" } else { " (catching up)" }
    })
    .join(" > ")
}

// Returns the disk that the node with this name has now.
pub fn parse_node(roster: Roster, name: Str) -> DiskId? {
  number = try parse_numbered(name, "n")
  roster.current_disks.get(number - 1)
}

pub fn parse_narrator(name: Str) -> NarratorId? { cast.find_where(each => each == name) }

pub fn parse_take(name: Str) -> TakeId? {
  [narrator, chapter, number] = name.split('/').list() else return none
  TakeId {
    narrator: try parse_narrator(narrator),
    chapter: try parse_numbered(chapter, "ch"),
    number: try parse_numbered(number, "take"),
  }
}

fn parse_numbered(word: Str, prefix: Str) -> Size? {
  digits = try word.strip_prefix(prefix)
  Size.of(try digits.parse_digits(10))
}

expect parse_take("bo/ch3/take1") == TakeId { narrator: 1, chapter: 3, number: 1 }
expect take_name(TakeId { narrator: 9, chapter: 3, number: 1 }) == "bo2/ch3/take1"
