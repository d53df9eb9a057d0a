// Which machine each node is. People go by a machine's label, and the protocol by a node's id.
import ./chains { NodeId }

// The machines are numbered from 0, in the order that they were added.
pub type Label = Size

pub type Roster {
  pub readonly labels: List<Label>,    // at the position of each node's id
  pub readonly current: List<NodeId>,  // the node that each machine is now, by its label
}
  claim every label in @labels { label < @current.size }
  claim every label, node in @current { node < @labels.size and @labels[node] == label }

// True unless the node's machine has since become another.
pub fn Roster.is_current(self, node: NodeId) -> Bool {
  @labels.get(node) is some(label) and @current[label] == node
}

pub fn Roster.new(founders: Size) -> Roster {
  Roster {
    labels: List.filled_by(founders, node => Label(node)),
    current: List.filled_by(founders, label => NodeId(label)),
  }
}

// Adds a machine with the next label, and returns its node.
pub fn Roster.add(edit self) -> NodeId {
  node = @labels.size
  @labels.push(@current.size)
  @current.push(node)
  node
}

// Gives the node's machine a new node in its place.
pub fn Roster.wipe(edit self, node: NodeId) {
  require @is_current(node)

  label = @labels[node]
  @current[label] = @labels.size
  @labels.push(label)
}
