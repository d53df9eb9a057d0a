// The nodes, the coordinator and the letters between them. Its methods are all that can happen to
// them, and the caller chooses the order: there's no time or chance here.
import ./chains { NodeId }
import ./coordination { Coordinator }
import ./mail { Letter, Read }
import ./nodes { Node }
import ./takes { Take }

// Names a letter that's in flight. The network only handles tickets, so it can't alter a letter.
pub type Ticket = Size

// What a narrator can send.
pub type Request = upload(NodeId, Take) | download(NodeId, Read) | which_chain

pub type Cluster {
  pub readonly nodes: List<Node>,  // each at the position of its id
  pub readonly coordinator: Coordinator,
  pub readonly in_flight: Map<Ticket, Letter> = Map(),
  pub readonly next_ticket: Ticket = 0,
}

pub fn Cluster.new(founders: Size) -> Cluster {
  Cluster { nodes: List.filled_by(founders, id => Node(id)), coordinator: Coordinator(founders) }
}

// Adds a blank node, which asks to join with its first heartbeat.
pub fn Cluster.add_node(edit self) { @nodes.push(Node(@nodes.size)) }

pub fn Cluster.restart(edit self, node: NodeId) { @nodes[node].restart() }

pub fn Cluster.tick_node(edit self, node: NodeId) { @post(@nodes[node].tick()) }

pub fn Cluster.tick_coordinator(edit self) {
  letters = @coordinator.tick()
  @post(letters)
}

pub fn Cluster.submit(edit self, request: Request) {
  match request {
    :upload(node, recording) => @post([:to_node(node, :upload(recording))])
    :download(node, wanted) => @post([:to_node(node, :download(wanted))])
    :which_chain => @post([:to_coordinator(:which_chain)])
  }
}

// Hands a letter over. It stays in flight, and can be delivered again, until it's discarded.
pub fn Cluster.deliver(edit self, ticket: Ticket) {
  require @in_flight.has(ticket)

  replies = match @in_flight[ticket] {
    :to_node(node, message) => @nodes[node].receive(message)
    :to_coordinator(message) => @coordinator.receive(message)
    :order_for_narrators(_) | :answer(_) => List<Letter>()
  }

  @post(replies)
}

pub fn Cluster.discard(edit self, ticket: Ticket) { _ = @in_flight.swap_remove(ticket) }

fn Cluster.post(edit self, take letters: List<Letter>) {
  for letter in take letters {
    @in_flight[@next_ticket] = letter
    @next_ticket += 1
  }
}
