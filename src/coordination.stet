// The coordinator, which decides the order of the chain. It never crashes, but its letters cross
// the same network as everyone else's.
import ./chains { Chain, Member, NodeId }
import ./mail { Announcement, ForCoordinator, Heartbeat, Letter }

// A member is removed after this many ticks without a heartbeat. It may only be slow or cut off,
// so no rule relies on its having stopped.
const max_silent_ticks = 10

data Contact { boot: Size = 0, silent_ticks: Size = 0 }

pub type Coordinator {
  pub readonly chain: Chain = Chain {},
  contacts: Map<NodeId, Contact> = Map(),
}

// The first chain has the nodes numbered below `founders`.
pub fn Coordinator.new(founders: Size) -> Coordinator {
  var coordinator = Coordinator {}
  coordinator.reorder(List.filled_by(founders, node => Member { node }))
  coordinator
}

// Removes the members that have been silent for too long.
pub fn Coordinator.tick(edit self) -> List<Letter> {
  var remaining = List<Member>()
  for member in @chain.members {
    edit contact = @contacts.get_or_insert(member.node, Contact {})
    contact.silent_ticks += 1
    if contact.silent_ticks <= max_silent_ticks { remaining.push(member) }
  }

  if remaining.size == @chain.members.size { return [] }
  @reorder(remaining)
  @announcements()
}

pub fn Coordinator.receive(edit self, message: ForCoordinator) -> List<Letter> {
  match message {
    :heartbeat(heartbeat) => @hear(heartbeat)
    :which_chain => [:order_for_narrators(@chain)]
  }
}

// Every heartbeat is answered, which makes up for any announcement that was lost.
fn Coordinator.hear(edit self, heartbeat: Heartbeat) -> List<Letter> {
  @contacts[heartbeat.node] = Contact { boot: heartbeat.boot }
  [@announcement(heartbeat.node)]
}

fn Coordinator.reorder(edit self, take members: List<Member>) {
  @chain = Chain { epoch: @chain.epoch + 1, members }
}

fn Coordinator.announcements(self) -> List<Letter> {
  @chain.members.map(member => @announcement(member.node)) + [:order_for_narrators(@chain)]
}

fn Coordinator.announcement(self, node: NodeId) -> Letter {
  :to_node(node, :announcement(Announcement { chain: @chain, boot: @contacts.get(node)?.boot }))
}
