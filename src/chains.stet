// The order in which the nodes copy a take.

// Names a node together with its disk. A node with a new disk gets a new id.
pub type NodeId = Size

// The coordinator gives each new order the next number.
pub type Epoch = Size

pub data Member { node: NodeId }

// The head is the first member, and the tail is the last.
pub data Chain { epoch: Epoch = 0, members: List<Member> = [] }

pub fn Chain.is_at(self, position: Int, node: NodeId) -> Bool {
  0 <= position < @members.size and @members[position].node == node
}
