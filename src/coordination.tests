import ./samples { read_of, sample }

fn Coordinator.order(self) -> List<DiskId> { @chain.members.map(member => member.node) }

fn heartbeat_from(node: DiskId, complete_before: Epoch = 0) -> ForCoordinator {
  :heartbeat(Heartbeat { node, boot: 0, complete_before })
}

// Lets some ticks pass in which only these nodes are heard. Returns the letters of the last one.
fn Coordinator.pass(edit self, ticks: Size, heard: [DiskId]) -> ignorable List<Letter> {
  var letters = List<Letter>()
  for _ in 0..ticks {
    for node in heard { _ = @receive(heartbeat_from(node)) }
    letters = @tick()
  }

  letters
}

// Hears an answer to that roll call, and returns who has retired.
fn Coordinator.hear_roll_call(edit self, node: DiskId, roll_call: RollCall) -> List<DiskId> {
  _ = @receive(:heartbeat(Heartbeat { node, boot: 0, complete_before: 0, roll_call }))
  @retired.keys()
}

// The order of the chain, and who counts as a copy.

test "a silent node is removed, and the new order is announced" {
  var coordinator = Coordinator(3, least_copies: 1)
  expect coordinator.pass(10, [0, 2]) == []
  expect coordinator.order() == [0, 1, 2]

  letters = coordinator.pass(1, [0, 2])
  chain = coordinator.chain
  expect chain.epoch == 2 and coordinator.order() == [0, 2]
  expect letters is [:to_node(0, :announcement(a)), :to_node(2, :announcement(b)), last]
    and a.chain == chain
    and b.chain == chain
    and last == :order_for_narrators(chain)
}

test "a heartbeat is answered with the order, and with its own boot number" {
  var coordinator = Coordinator(2, least_copies: 1)
  letters = coordinator.receive(:heartbeat(Heartbeat { node: 1, boot: 7, complete_before: 0 }))
  expect letters is [:to_node(1, :announcement(news))]
    and news.chain == coordinator.chain
    and news.boot == 7
}

test "narrators can ask for the order" {
  var coordinator = Coordinator(2, least_copies: 1)
  expect coordinator.receive(:which_chain) == [:order_for_narrators(coordinator.chain)]
}

test "a node that missed a take waits at the head, and counts as a copy once it has caught up" {
  var coordinator = Coordinator(3, least_copies: 1)
  coordinator.pass(11, [0, 2])
  _ = coordinator.receive(:reached_tail(sample(1).id, 2))

  for _ in 0..2 {
    _ = coordinator.receive(heartbeat_from(1, complete_before: 2))
  }

  expect coordinator.order() == [1, 0, 2] and coordinator.chain.epoch == 3
  expect coordinator.chain.member(1) == Member { node: 1, present_from: 3, is_copy: false }

  _ = coordinator.receive(heartbeat_from(1, complete_before: 3))
  _ = coordinator.receive(heartbeat_from(1, complete_before: 2))  // This one was delayed.
  expect coordinator.order() == [0, 2, 1] and coordinator.chain.epoch == 4
  expect coordinator.chain.member(1)?.is_copy == true
}

test "a node that missed nothing counts as a copy, even if no other is left" {
  var coordinator = Coordinator(2, least_copies: 1)
  _ = coordinator.receive(:reached_tail(sample(1).id, 1))
  coordinator.pass(11, [1])
  coordinator.pass(11, [])
  _ = coordinator.receive(heartbeat_from(0, complete_before: 2))
  expect coordinator.chain.members == [Member { node: 0, present_from: 2, is_copy: true }]
}

// Answers to narrators.

test "a tail that has been removed can't tell anyone that a take doesn't exist" {
  var coordinator = Coordinator(2, least_copies: 1)
  expect coordinator.receive(:not_here(read_of(1), 1)) == [:answer(:no_such_take(read_of(1)))]
  coordinator.pass(11, [0])
  expect coordinator.receive(:not_here(read_of(1), 1)) == []
}

test "an acknowledgment is passed on only in its own epoch" {
  var coordinator = Coordinator(2, least_copies: 1)
  id = sample(1).id
  coordinator.pass(11, [0])
  expect coordinator.receive(:reached_tail(id, 1)) == []
  expect coordinator.receive(:reached_tail(id, 2)) == [:answer(:saved(id, 2))]
}

test "a repeated acknowledgment is passed on, and leaves no node behind" {
  var coordinator = Coordinator(2, least_copies: 1)
  id = sample(1).id
  _ = coordinator.receive(:reached_tail(id, 1))
  coordinator.pass(11, [1])
  expect coordinator.receive(:reached_tail(id, 2)) == [:answer(:saved(id, 2))]
  _ = coordinator.receive(heartbeat_from(0, complete_before: 2))
  expect coordinator.chain.member(0) == Member { node: 0, present_from: 2, is_copy: true }
}

test "an acknowledgment that came too late doesn't make the next one a repeat" {
  var coordinator = Coordinator(2, least_copies: 1)
  id = sample(1).id
  coordinator.pass(11, [1])
  for epoch in 1..=2 { _ = coordinator.receive(:reached_tail(id, epoch)) }
  _ = coordinator.receive(heartbeat_from(0, complete_before: 2))
  expect coordinator.chain.member(0) == Member { node: 0, present_from: 3, is_copy: false }
}

test "a new take waits for enough copies and leaves no node behind, but a repeat needs only one" {
  var coordinator = Coordinator(2, least_copies: 2)
  id = sample(1).id
  expect coordinator.receive(:reached_tail(id, 1)) == [:answer(:saved(id, 1))]
  coordinator.pass(11, [1])
  expect coordinator.receive(:reached_tail(sample(2).id, 2)) == []
  expect coordinator.receive(:reached_tail(id, 2)) == [:answer(:saved(id, 2))]
  _ = coordinator.receive(heartbeat_from(0, complete_before: 2))
  expect coordinator.chain.member(0) == Member { node: 0, present_from: 2, is_copy: true }
}

test "a node that's catching up isn't one of a new take's copies" {
  var coordinator = Coordinator(2, least_copies: 2)
  id = sample(2).id
  _ = coordinator.receive(:reached_tail(sample(1).id, 1))
  coordinator.pass(11, [1])
  _ = coordinator.receive(heartbeat_from(2))
  expect coordinator.order() == [2, 1] and coordinator.receive(:reached_tail(id, 3)) == []
  _ = coordinator.receive(heartbeat_from(2, complete_before: 3))
  expect coordinator.receive(:reached_tail(id, 4)) == [:answer(:saved(id, 4))]
}

// Retiring.

test "a node retires once enough others have answered its roll call, and never rejoins" {
  var coordinator = Coordinator(3, least_copies: 2)
  coordinator.ask_to_retire(0)
  expect coordinator.receive(heartbeat_from(1)) is [:to_node(1, :announcement(news))]
    and news.roll_call == 1

  expect coordinator.hear_roll_call(0, 1) == [] and coordinator.hear_roll_call(1, 1) == []
  expect coordinator.hear_roll_call(1, 0) == []  // This one was delayed, and takes nothing back.
  expect coordinator.hear_roll_call(2, 0) == [] and coordinator.order() == [0, 1, 2]
  expect coordinator.hear_roll_call(2, 1) == [0] and coordinator.retiring == []
  expect coordinator.receive(heartbeat_from(0)) == [] and coordinator.order() == [1, 2]
}

test "each request has its own roll call, and those that are ready go in the order asked" {
  var coordinator = Coordinator(4, least_copies: 1)
  for node in [2, 0, 1] { coordinator.ask_to_retire(node) }
  expect coordinator.hear_roll_call(1, 3) == []
  expect coordinator.hear_roll_call(3, 2) == [2, 0] and coordinator.retiring == [1]
  expect coordinator.hear_roll_call(3, 3) == [2, 0, 1] and coordinator.order() == [3]
}

test "a node that's catching up, or has been removed, is no help to one that's retiring" {
  var coordinator = Coordinator(3, least_copies: 2)
  _ = coordinator.receive(:reached_tail(sample(1).id, 1))
  coordinator.ask_to_retire(0)
  expect coordinator.hear_roll_call(1, 1) == [] and coordinator.hear_roll_call(3, 1) == []
  coordinator.pass(11, [0, 2])
  expect coordinator.hear_roll_call(2, 1) == []
}

test "a node whose request has lapsed doesn't retire, and is no help to another" {
  var coordinator = Coordinator(3, least_copies: 1)
  for node in 0..2 { coordinator.ask_to_retire(node) }
  expect coordinator.hear_roll_call(1, 2) == []
  coordinator.drop_request(1)
  expect coordinator.hear_roll_call(1, 2) == [] and coordinator.hear_roll_call(2, 0) == []
  expect coordinator.hear_roll_call(2, 2) == [0] and coordinator.retiring == []
}

// Wiping.

test "a wiped node leaves the chain at once, and no late letter of its own counts" {
  var coordinator = Coordinator(2, least_copies: 1)
  _ = coordinator.receive(:reached_tail(sample(1).id, 1))
  letters = coordinator.wipe(1, 2)
  expect coordinator.order() == [0] and letters == coordinator.announcements()
  expect coordinator.receive(heartbeat_from(1, complete_before: 2)) == []
  expect coordinator.receive(:reached_tail(sample(2).id, 1)) == []

  _ = coordinator.receive(heartbeat_from(2))
  expect coordinator.order() == [2, 0] and coordinator.chain.copy_count() == 1
}

test "wiping a node that was removed changes no order, and keeps its old disk out" {
  var coordinator = Coordinator(2, least_copies: 1)
  coordinator.pass(11, [0])
  expect coordinator.wipe(1, 2) == [] and coordinator.receive(heartbeat_from(1)) == []
  expect coordinator.order() == [0] and coordinator.chain.epoch == 2
}

test "a wiped node's two disks aren't two successors to one that's retiring" {
  var coordinator = Coordinator(3, least_copies: 2)
  coordinator.ask_to_retire(0)
  expect coordinator.hear_roll_call(1, 1) == []
  _ = coordinator.wipe(1, 3)
  expect coordinator.hear_roll_call(3, 1) == [] and coordinator.hear_roll_call(1, 1) == []
  expect coordinator.hear_roll_call(2, 1) == [0]
}

test "a wiped node keeps its request to retire, its roll call and its turn" {
  var coordinator = Coordinator(4, least_copies: 1)
  for node in [2, 0, 1] { coordinator.ask_to_retire(node) }
  _ = coordinator.wipe(0, 4)
  expect coordinator.retiring == [2, 4, 1] and coordinator.hear_roll_call(4, 3) == []
  expect coordinator.hear_roll_call(3, 2) == [2, 4] and coordinator.retiring == [1]
}

test "a wipe starts no roll call" {
  var coordinator = Coordinator(3, least_copies: 2)
  coordinator.ask_to_retire(0)
  _ = coordinator.wipe(0, 3)
  expect coordinator.receive(heartbeat_from(1)) is [:to_node(1, :announcement(news))]
    and news.roll_call == 1
}
