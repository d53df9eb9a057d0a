// The coordinator, which decides the order of the chain. It never crashes, but its letters cross
// the same network as everyone else's.
import ./chains { Chain, Epoch, Member, NodeId }
import ./mail { Announcement, ForCoordinator, Heartbeat, Letter }

// A member is removed after this many ticks without a heartbeat. It may only be slow or cut off,
// so no rule relies on its having stopped.
const max_silent_ticks = 10

data Contact { boot: Size = 0, silent_ticks: Size = 0 }

pub type Coordinator {
  pub readonly chain: Chain = Chain {},
  // No take has been acknowledged in this epoch or a later one.
  unused_from: Epoch = 0,
  contacts: Map<NodeId, Contact> = Map(),
}

// The first chain has the nodes numbered below `founders`.
pub fn Coordinator.new(founders: Size) -> Coordinator {
  var coordinator = Coordinator {}
  coordinator.reorder(List.filled_by(founders, node => Member { node }))
  coordinator
}

// Removes the members that have been silent for too long.
pub fn Coordinator.tick(edit self) -> List<Letter> {
  var remaining = List<Member>()
  for member in @chain.members {
    edit contact = @contacts.get_or_insert(member.node, Contact {})
    contact.silent_ticks += 1
    if contact.silent_ticks <= max_silent_ticks { remaining.push(member) }
  }

  if remaining.size == @chain.members.size { return [] }
  @reorder(remaining)
  @announcements()
}

pub fn Coordinator.receive(edit self, message: ForCoordinator) -> List<Letter> {
  match message {
    :heartbeat(heartbeat) => @hear(heartbeat)
    :which_chain => [:order_for_narrators(@chain)]
    :first_save(id, epoch) => {
      if epoch != @chain.epoch { return [] }
      @unused_from = epoch + 1
      [:answer(:saved(id, epoch))]
    }
    :not_here(request, epoch) => {
      if epoch != @chain.epoch { return [] }
      [:answer(:no_such_take(request))]
    }
  }
}

// Every heartbeat is answered, which makes up for any announcement that was lost.
fn Coordinator.hear(edit self, heartbeat: Heartbeat) -> List<Letter> {
  @contacts[heartbeat.node] = Contact { boot: heartbeat.boot }
  known = @chain.member(heartbeat.node)
  present_from = known?.present_from else @unused_from
  is_copy = present_from <= heartbeat.complete_before
  if known is some(member) and (member.is_copy or not is_copy) {
    return [@announcement(heartbeat.node)]
  }

  // A node catches up at the head, where it sees every new take and answers nobody. Then it moves
  // to the tail.
  moved = Member { node: heartbeat.node, present_from, is_copy }
  others = @chain.without(heartbeat.node)
  @reorder(if is_copy { others + [moved] } else { [moved] + others })
  @announcements()
}

fn Coordinator.reorder(edit self, take members: List<Member>) {
  @chain = Chain { epoch: @chain.epoch + 1, members }
}

fn Coordinator.announcements(self) -> List<Letter> {
  @chain.members.map(member => @announcement(member.node)) + [:order_for_narrators(@chain)]
}

fn Coordinator.announcement(self, node: NodeId) -> Letter {
  boot = @contacts.get(node)?.boot
  is_in_use = @chain.epoch < @unused_from
  :to_node(node, :announcement(Announcement { chain: @chain, boot, is_in_use }))
}
