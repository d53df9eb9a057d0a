import ./chains { Member }
import ./samples { chain_of, read_of, sample }

fn Node.adopt(edit self, chain: Chain) {
  _ = @receive(:announcement(Announcement { chain, boot: @boot }))
}

// One of the nodes of the chain 0, 1, 2 in epoch 1.
fn member(id: DiskId) -> Node {
  var node = Node(id)
  node.adopt(chain_of(1, [0, 1, 2]))
  node
}

fn hop_to(position: Size, attempt: Size = 1) -> ForNode {
  :store(Hop { recording: sample(1), epoch: 1, position, attempt })
}

test "a take is copied from node to node, and only the tail acknowledges it" {
  var head = member(0), middle = member(1), tail = member(2)
  id = sample(1).id
  expect head.receive(:upload(sample(1))) == [:to_node(1, hop_to(1))]
  expect middle.receive(hop_to(1)) == [:to_node(0, :stored(id, 1)), :to_node(2, hop_to(2))]
  expect tail.receive(hop_to(2))
    == [:to_node(1, :stored(id, 1)), :to_coordinator(:reached_tail(id, 1))]
  expect [head, middle, tail].all(node => node.shelf.get(id) == sample(1))
}

test "only the head takes uploads" {
  var node = member(each(1, 2, 3))
  expect node.receive(:upload(sample(1))) == []
  expect node.shelf.ids == []
}

test "a repeated take is acknowledged again and stored once" {
  var tail = member(2)
  first = tail.receive(hop_to(2))
  expect tail.receive(hop_to(2)) == first
  expect tail.shelf.ids == [sample(1).id]
}

test "a narrator's retry goes down the chain again, but a repeated letter doesn't" {
  var head = member(0), middle = member(1)
  receipt = ForNode.stored(sample(1).id, 1)
  _ = head.receive(:upload(sample(1)))
  _ = middle.receive(hop_to(1))
  _ = middle.receive(receipt)
  expect middle.receive(hop_to(1)) == [:to_node(0, receipt)]

  head.restart()
  expect head.receive(:upload(sample(1))) == [:to_node(1, hop_to(1, attempt: 2))]
  expect middle.receive(hop_to(1, attempt: 2)).has(:to_node(2, hop_to(2, attempt: 2)))
}

test "other audio under a stored take's name goes no further" {
  var head = member(0)
  _ = head.receive(:upload(sample(1)))
  _ = head.receive(:stored(sample(1).id, 1))
  expect head.receive(:upload(takes.Take { ..sample(1), audio: [0] })) == []
}

test "a later node that has other audio under a take's name doesn't pass it on or acknowledge it" {
  position = each(1, 2)
  var node = member(position)
  other = takes.Take { ..sample(1), audio: [0] }
  node.shelf.store(other)
  expect node.receive(hop_to(position)) == []
  expect node.shelf.get(other.id) == other
}

test "a copy is sent on each tick until its own receipt comes" {
  var head = member(0)
  _ = head.receive(:upload(sample(1)))
  _ = head.receive(:stored(sample(1).id, 0))
  _ = head.receive(:stored(sample(2).id, 1))
  expect head.tick().has(:to_node(1, hop_to(1)))
  _ = head.receive(:stored(sample(1).id, 1))
  expect not head.tick().has(:to_node(1, hop_to(1)))
}

test "a node never goes back to an older order, even after a crash" {
  var tail = member(2)
  tail.adopt(chain_of(2, [3, 1, 2]))
  tail.restart()
  tail.adopt(chain_of(1, [0, 1, 2]))
  expect tail.receive(hop_to(2)) == []
}

test "a chain always acknowledges through the coordinator" {
  var node = member(0)
  node.adopt(chain_of(2, [0]))
  node.adopt(chain_of(1, [0, 1, 2]))  // This one was delayed.
  expect node.receive(:upload(sample(1))) == [:to_coordinator(:reached_tail(sample(1).id, 2))]
  node.adopt(chain_of(2, [0]))
  expect node.receive(:upload(sample(2))) == [:to_coordinator(:reached_tail(sample(2).id, 2))]
}

test "a node that's behind acknowledges nothing, even as the only member" {
  var node = member(0)
  node.adopt(Chain { epoch: 4, members: [Member { node: 0, present_from: 3, is_copy: false }] })
  expect node.complete_before == 2 and not node.is_caught_up()
  expect node.receive(:upload(sample(1))) == []
}

// Node 0 has returned at the head, having missed epoch 2, and node 1 is up to date.
fn returned_and_source(held: [Size], saved: [Size]) -> List<Node> {
  var pair: List<Node> = [member(0), member(1)]
  for number in held { pair[0].shelf.store(sample(number)) }
  for number in saved { pair[1].shelf.store(sample(number)) }
  for edit node in pair { node.adopt(rejoining_chain(3)) }
  pair
}

fn rejoining_chain(epoch: Epoch) -> Chain {
  Chain {
    epoch,
    members: [Member { node: 0, present_from: epoch, is_copy: false }, Member { node: 1 }],
  }
}

// Ticks node 0, and delivers letters between the nodes until there are none. Returns them all.
fn converse(edit pair: List<Node>) -> List<Letter> {
  var letters = pair[0].tick(), delivered = 0
  while delivered < letters.size {
    if letters[delivered] is :to_node(node, message) { letters += pair[node].receive(message) }
    delivered += 1
  }

  letters
}

fn fetched_ids(letters: [Letter]) -> List<TakeId> {
  var ids = List<TakeId>()
  for letter in letters {
    if letter is :to_node(_, :fetched(recordings)) { ids += recordings.map(each => each.id) }
  }

  ids
}

test "a returning node fetches just what it missed" {
  saved =
    List.filled_by(each(0, 1, page_size - 1, page_size, page_size + 1, 3 * page_size), n => Size(n))
  var pair = returned_and_source(saved.filter(number => number % 3 == 1), saved)
  expect not pair[0].is_caught_up()

  letters = converse(edit pair)
  expect pair[0].is_caught_up()
  expect fetched_ids(letters) == saved.filter(number => number % 3 != 1).map(n => sample(n).id)
  expect saved.all(number => pair[0].shelf.get(sample(number).id) == sample(number))
}

test "a second catch-up starts where the first one ended" {
  var pair = returned_and_source([], [1, 2])
  _ = converse(edit pair)
  pair[0].restart()
  pair[1].shelf.store(sample(3))
  for edit node in pair { node.adopt(rejoining_chain(6)) }

  letters = converse(edit pair)
  expect letters.has(:to_node(1, :list(0, 2))) and fetched_ids(letters) == [sample(3).id]
  expect pair[0].is_caught_up()
}

test "a listing isn't enough without its takes, or without the pages before it" {
  var pair = returned_and_source([2], [1, 2])
  [:to_node(0, listing)] = pair[1].receive(:list(0, each(0, 1, 2))) else panic("no listing")
  _ = pair[0].receive(listing)
  expect not pair[0].is_caught_up()
}

test "nobody catches up from a node that's behind" {
  var pair = returned_and_source([], [1])
  expect pair[0].receive(:list(2, 0)) == []
}

test "the tail gives out a take that it has, and refers one that it lacks to the coordinator" {
  var head = member(0), tail = member(2)
  _ = head.receive(:upload(sample(1)))
  _ = tail.receive(hop_to(2))
  expect tail.receive(:read(read_of(1))) == [:answer(:found(read_of(1), sample(1).audio))]
  expect tail.receive(:read(read_of(2))) == [:to_coordinator(:not_here(read_of(2), 1))]
  expect head.receive(:read(read_of(1))) == []
}

test "after a crash, a node answers no reads until the coordinator has answered it" {
  var tail = member(2)
  _ = tail.receive(hop_to(2))
  tail.restart()
  _ = tail.receive(:announcement(Announcement { chain: tail.chain, boot: 0 }))
  expect tail.receive(:read(read_of(1))) == []
  tail.adopt(tail.chain)
  expect tail.receive(:read(read_of(1))) is [:answer(:found(_, _))]
}

test "a node that's behind answers no reads" {
  var node = member(0)
  node.shelf.store(sample(1))
  node.adopt(Chain { epoch: 4, members: [Member { node: 0, present_from: 3, is_copy: false }] })
  expect node.receive(:read(read_of(each(1, 2)))) == []
}

test "a heartbeat answers the latest roll call that the node has heard" {
  var node = member(0)
  for roll_call in [2, 1] {
    _ = node.receive(:announcement(Announcement { chain: node.chain, boot: 0, roll_call }))
  }

  expect node.tick() is [:to_coordinator(:heartbeat(beat))] and beat.roll_call == 2
}
