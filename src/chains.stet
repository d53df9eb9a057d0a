// The order in which the nodes copy a take.

// The protocol knows a node only by its disk, so a wiped node is a stranger to it, and nothing that
// was said to or by the old disk can be taken for the new one's. rosters.stet links the two.
pub type DiskId = Size

// The coordinator gives each new order the next number.
pub type Epoch = Size

pub data Member {
  node: DiskId,
  // The node may have missed takes that were acknowledged in the epochs before this one. From this
  // one on, it has been in every chain that acknowledged a new take.
  present_from: Epoch = 0,
  // The coordinator has heard that the node has all that it missed.
  is_copy: Bool = true,
}

// The head is the first member, and the tail is the last.
pub data Chain { epoch: Epoch = 0, members: List<Member> = [] }

pub fn Chain.is_at(self, position: Int, node: DiskId) -> Bool {
  0 <= position < @members.size and @members[position].node == node
}

pub fn Chain.member(self, node: DiskId) -> Member? {
  @members.first_where(member => member.node == node)
}

pub fn Chain.copy_count(self) -> Size { @members.count(member => member.is_copy) }

pub fn Chain.without(self, node: DiskId) -> List<Member> {
  @members.filter(member => member.node != node)
}

pub spec fn are_distinct(members: [Member]) -> Bool {
  every a, first in members {
    every b, second in members { a == b or first.node != second.node }
  }
}

pub spec fn Chain.counts_as_copy(self, node: DiskId) -> Bool {
  any member in @members { member.node == node and member.is_copy }
}

pub spec fn Chain.has(self, node: DiskId) -> Bool {
  any member in @members { member.node == node }
}
