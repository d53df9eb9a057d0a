// How the coordinator lets a node go, once enough others can do without it.
part of coordination

pub fn Coordinator.ask_to_retire(edit self, node: DiskId) {
  require not @asked.has(node)
  claim @has_handled(old self, none, []) and identical(@first_saves, old @first_saves)
  claim @latest_roll_call == old @latest_roll_call + 1 and @asked.get(node) == @latest_roll_call

  @latest_roll_call += 1
  @asked[node] = @latest_roll_call
  @retiring.push(node)
}

// The node was destroyed, so any request of its own lapses. It stays in `asked`, or it could help
// another to retire while the chain still lists it.
pub fn Coordinator.drop_request(edit self, node: DiskId) {
  claim @has_handled(old self, none, []) and identical(@first_saves, old @first_saves)

  @retiring.retain(waiting => waiting != node)
}

// A wiped node keeps any request to retire, with its roll call and its turn.
fn Coordinator.hand_over_request(edit self, disk: DiskId, blank: DiskId) {
  roll_call = @asked.get(disk) else return
  @asked[blank] = roll_call
  @retiring = @retiring.map(waiting => if waiting == disk { blank } else { waiting })
}

// The latest roll call that the node has answered.
pub fn Coordinator.roll_call_of(self, node: DiskId) -> RollCall {
  @contacts.get(node)?.roll_call else 0
}

// The copies that are staying, and have shown that they're running since this node was asked.
pub spec fn Coordinator.successors(self, node: DiskId) -> [Member] {
  roll_call = @asked.get(node) else return []
  @chain.members.filter(member => {
    member.is_copy and not @asked.has(member.node) and @roll_call_of(member.node) >= roll_call
  })
}

fn Coordinator.can_spare(self, node: DiskId) -> Bool {
  claim if @asked.has(node) { result == (@successors(node).size >= @least_copies) }

  roll_call = @asked[node]
  successors = @chain.members.count(member => {
    member.is_copy and not @asked.has(member.node) and @roll_call_of(member.node) >= roll_call
  })

  successors >= @least_copies
}

// Nothing has changed but that some nodes that were asked to retire have gone.
spec fn Coordinator.has_let_go(self, earlier: Coordinator) -> Bool {
  @follows(earlier)
    and @has_chosen_keepers(earlier)
    and @has_retired_safely(earlier)
    and (every node in @retiring { earlier.retiring.has(node) })
    and identical(@first_saves, earlier.first_saves)
    and identical(@contacts, earlier.contacts)
    and identical(@asked, earlier.asked)
    and @latest_roll_call == earlier.latest_roll_call
    and (every member in @chain.members { earlier.chain.members.has(member) })
    and (every member in earlier.chain.members {
      @asked.has(member.node) or @chain.members.has(member)
    })
    and (every node: DiskId {
      @asked.has(node) or @retired.has(node) == earlier.retired.has(node)
    })
}

// A later request needs a later roll call, so none is ready before the first is.
fn Coordinator.retire_those_ready(edit self) {
  claim @has_let_go(old self)

  while @retiring.first() is some(node) and @can_spare(node) {
    invariant @has_let_go(old self)

    @keepers = proof_only(@successors(node))
    spec earlier = self
    if @chain.member(node) is not none { @reorder(@chain.without(node)) }
    @retired.add(node)
    @retiring.remove(0)
    prove every other: DiskId { @successors(other).size == earlier.successors(other).size } by {
      successors_stay(earlier, self, node, other)
    }
  }
}

// A node that was asked to retire is nobody's successor.
proof fn successors_stay(earlier: Coordinator, later: Coordinator, gone: DiskId, node: DiskId) {
  require identical(later.asked, earlier.asked), identical(later.contacts, earlier.contacts)
  require earlier.asked.has(gone)
  require later.chain == earlier.chain or later.chain.members == earlier.chain.without(gone)
  claim later.successors(node).size == earlier.successors(node).size
}
