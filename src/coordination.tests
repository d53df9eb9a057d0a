fn Coordinator.order(self) -> List<NodeId> { @chain.members.map(member => member.node) }

fn heartbeat_from(node: NodeId) -> ForCoordinator { :heartbeat(Heartbeat { node, boot: 0 }) }

// Lets some ticks pass in which only these nodes are heard. Returns the letters of the last one.
fn Coordinator.pass(edit self, ticks: Size, heard: [NodeId]) -> ignorable List<Letter> {
  var letters = List<Letter>()
  for _ in 0..ticks {
    for node in heard { _ = @receive(heartbeat_from(node)) }
    letters = @tick()
  }

  letters
}

test "a silent node is removed, and the new order is announced" {
  var coordinator = Coordinator(3)
  expect coordinator.pass(10, [0, 2]) == []
  expect coordinator.order() == [0, 1, 2]

  letters = coordinator.pass(1, [0, 2])
  chain = coordinator.chain
  expect chain.epoch == 2 and coordinator.order() == [0, 2]
  expect letters is [:to_node(0, :announcement(a)), :to_node(2, :announcement(b)), last]
    and a.chain == chain
    and b.chain == chain
    and last == :order_for_narrators(chain)
}

test "a heartbeat is answered with the order, and with its own boot number" {
  var coordinator = Coordinator(2)
  letters = coordinator.receive(:heartbeat(Heartbeat { node: 1, boot: 7 }))
  expect letters is [:to_node(1, :announcement(news))]
    and news.chain == coordinator.chain
    and news.boot == 7
}

test "narrators can ask for the order" {
  var coordinator = Coordinator(2)
  expect coordinator.receive(:which_chain) == [:order_for_narrators(coordinator.chain)]
}
