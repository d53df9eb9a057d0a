// The nodes, the coordinator and the letters between them. Its methods are all that can happen to
// them, and the caller chooses the order: there's no time or chance here.
import ./chains { DiskId }
import ./coordination { Coordinator }
import ./mail { Heartbeat, Letter, Read }
import ./nodes { Node }
import ./takes { Take, TakeId }
import ./worlds { Record, World }

// Names a letter that's in flight. The network only handles tickets, so it can't alter a letter.
pub type Ticket = Size

// What a narrator can send.
pub type Request = upload(DiskId, Take) | read(DiskId, Read) | which_chain

pub fn Request.letter(self) -> Letter {
  match self {
    :upload(node, recording) => :to_node(node, :upload(recording))
    :read(node, wanted) => :to_node(node, :read(wanted))
    :which_chain => :to_coordinator(:which_chain)
  }
}

pub type Cluster {
  pub readonly nodes: List<Node>,  // one for each disk that there has been, at its id
  pub readonly coordinator: Coordinator,
  pub readonly in_flight: Map<Ticket, Letter> = Map(),
  pub readonly next_ticket: Ticket = 0,
  pub readonly record: ProofOnly<Record> = proof_only(Record {}),
}
  // The guarantees in guarantees.stet follow from these three.
  claim @world().is_sound()
  claim @world().has_keepers()
  claim every _, letter in @in_flight { @world().is_true(letter) }
  claim every method { @world().follows((old self).world()) }
  // No step but a first acknowledgment that it misses puts a node out of date.
  claim every method { @world().keeps_up_to_date((old self).world()) }
  claim every method { @spares_nodes_that_miss_only_repeats(old self) }
  claim every method { @coordinator.has_retired_safely(old @coordinator) }
  claim every method except [submit] { identical(@record.uploaded, (old @record).uploaded) }
  claim every method except [wipe] { identical(@coordinator.wiped, old @coordinator.wiped) }
  claim every method except [add_node, wipe] { @nodes.size == old @nodes.size }

// This has no claims of its own, so a method may call it halfway through a step, before the claims
// above hold again.
pub spec fn Cluster.world(self) -> World {
  World { nodes: @nodes, coordinator: @coordinator, record: @record }
}

pub spec fn Cluster.is_carrying(self, letter: Letter) -> Bool {
  any _, carried in @in_flight { carried == letter }
}

// A narrator has heard that this take is saved, or a letter that says so is on its way.
spec fn Cluster.has_acknowledged(self, wanted: TakeId) -> Bool {
  @record.acknowledged.has(wanted)
    or any _, letter in @in_flight { letter is :answer(:saved(id, _)) and id == wanted }
}

// A retry never costs a copy. A step that puts a node out of date also sends the acknowledgment of
// a new take, from a chain that the node isn't in.
spec fn Cluster.spares_nodes_that_miss_only_repeats(self, earlier: Cluster) -> Bool {
  every node: DiskId {
    if earlier.world().is_up_to_date(node) and not @world().is_up_to_date(node) {
      any _, letter in @in_flight {
        letter is :answer(:saved(id, epoch))
          and not earlier.has_acknowledged(id)
          and not @world().had_member(epoch, node)
      }
    }
  }
}

// Every acknowledgment is remembered, so a take that's new to the coordinator has had none.
proof fn only_new_takes_cost_copies(earlier: Cluster, later: Cluster) {
  require later.world().keeps_up_to_date(earlier.world())
  require every id, epoch in later.coordinator.first_saves {
    earlier.coordinator.first_saves.has(id) or later.is_carrying(:answer(:saved(id, epoch)))
  }

  claim later.spares_nodes_that_miss_only_repeats(earlier)

  prove every id: TakeId {
    if earlier.has_acknowledged(id) { earlier.coordinator.first_saves.has(id) }
  }
}

// An up-to-date node counts as a copy once a heartbeat is heard that it sent under the present
// order. Any other heartbeat gets it a place in the chain, and an answer with the order.
pub spec fn Cluster.has_answered(self, earlier: Cluster, beat: Heartbeat) -> Bool {
  chain = @coordinator.chain
  is_current = earlier.world().is_up_to_date(beat.node)
    and earlier.nodes[beat.node].chain == earlier.coordinator.chain
    and earlier.nodes[beat.node].complete_before == beat.complete_before

  (if is_current { chain.counts_as_copy(beat.node) })
    and @coordinator.has_heard(earlier.coordinator, beat)
    and (any _, letter in @in_flight { letter.announces(chain, beat.node, beat.boot) })
    and identical(@nodes, earlier.nodes)
}

pub fn Cluster.new(founders: Size, least_copies: Size) -> Cluster {
  claim result.coordinator.least_copies == least_copies and result.nodes.size == founders

  // The first chain is ready for uploads and reads before any letter is sent.
  claim every node in result.nodes {
    node.chain == result.coordinator.chain and node.has_checked_in and node.is_caught_up()
  }

  coordinator = Coordinator(founders, least_copies)
  nodes = List.filled_by(founders, id => Node.founder(id, coordinator.chain))

  // Nothing has been saved, so empty disks are up to date.
  proof worlds.starts_sound(World { nodes, coordinator, record: Record {} })
  Cluster { nodes, coordinator }
}

// True if the node could count as a copy with no help from another, whether or not it's in the
// chain.
pub fn Cluster.is_up_to_date(self, id: DiskId) -> Bool {
  claim result == @world().is_up_to_date(id)

  node = @nodes[id]
  @coordinator.catch_up_to <= node.complete_before
    or (node.is_caught_up() and @coordinator.catch_up_to <= node.chain.epoch + 1)
}

// There's one more node, which started blank in the earlier epoch, and the others are just as they
// were.
pub spec fn Cluster.has_added_node(self, earlier: Cluster) -> Bool {
  added = earlier.nodes.size
  @nodes.size == added + 1
    and @record.started_in(added, @nodes[added].boot) == earlier.coordinator.chain.epoch
    and @nodes[added].is_blank()
    and every at, node in earlier.nodes { identical(@nodes[at], node) }
}

// Adds a blank node, which asks to join with its first heartbeat.
pub fn Cluster.add_node(edit self) {
  claim @has_added_node(old self) and identical(@coordinator, old @coordinator)

  @note_start(@nodes.size, 0)
  spec earlier = @world()
  @nodes.push(Node(@nodes.size))
  proof worlds.stays_sound(earlier, @world())
}

// Adds a blank Node for the new disk, and tells the coordinator. The old disk's Node stays in
// `nodes` as it was.
pub fn Cluster.wipe(edit self, disk: DiskId) {
  require disk < @nodes.size
  claim @has_added_node(old self)
    and @coordinator.has_wiped(old @coordinator, disk, old @nodes.size)

  blank = @nodes.size
  @add_node()
  spec earlier = @world()
  letters = @coordinator.wipe(disk, blank)
  proof worlds.coordinator_step_is_sound(earlier, @world(), none, letters)
  @post(letters)
}

pub fn Cluster.restart(edit self, node: DiskId) {
  claim @has_just_started(node)

  @note_start(node, @nodes[node].boot + 1)
  spec earlier = @world()
  @nodes[node].restart()
  proof worlds.node_step_is_sound(earlier, @world(), node, none, [])
}

pub spec fn Cluster.has_just_started(self, node: DiskId) -> Bool {
  node < @nodes.size and @record.started_in(node, @nodes[node].boot) == @coordinator.chain.epoch
}

fn Cluster.note_start(edit self, node: DiskId, boot: Size) {
  proved require node >= @nodes.size or boot > @nodes[node].boot
  claim @record.started_in(node, boot) == @coordinator.chain.epoch

  spec earlier = @world()
  @record = proof_only(@record.after_starting(node, boot, @coordinator.chain.epoch))
  proof worlds.stays_sound(earlier, @world())
}

pub fn Cluster.tick_node(edit self, node: DiskId) {
  claim identical(@world(), (old self).world()) and @is_carrying(@nodes[node].heartbeat())

  letters = @nodes[node].tick()
  prove every letter in letters { @world().is_true(letter) } by {
    // A letter that's sent again is as true as it was the first time.
    worlds.tick_sends_truth(@world(), node, letter)
  }

  @post(letters)
}

pub fn Cluster.tick_coordinator(edit self) {
  claim @coordinator.has_ticked(old @coordinator) and identical(@record, old @record)

  spec earlier = @world()
  letters = @coordinator.tick()
  proof worlds.coordinator_step_is_sound(earlier, @world(), none, letters)
  @post(letters)
}

pub fn Cluster.ask_to_retire(edit self, node: DiskId) {
  require not @coordinator.asked.has(node)
  claim identical(@nodes, old @nodes) and @coordinator.chain == old @coordinator.chain

  // No node has heard this roll call yet, so one that never runs again can't be a successor.
  claim @coordinator.asked.get(node) is some(roll_call)
    and every each in @nodes { each.roll_call < roll_call }

  spec earlier = @world()
  @coordinator.ask_to_retire(node)
  proof worlds.coordinator_step_is_sound(earlier, @world(), none, [])
}

pub fn Cluster.drop_request(edit self, node: DiskId) {
  spec earlier = @world()
  @coordinator.drop_request(node)
  proof worlds.coordinator_step_is_sound(earlier, @world(), none, [])
}

pub fn Cluster.submit(edit self, request: Request) {
  claim identical(@nodes, old @nodes) and @is_carrying(request.letter())
  claim every recording: Take {
    @record.uploaded.has(recording)
      == ((old @record).uploaded.has(recording)
        or request is :upload(_, sent) and sent == recording)
  }

  // A read that begins after its take was acknowledged never counts as early.
  claim every wanted: Read {
    if @record.early_reads.has(wanted) and @record.acknowledged.has(wanted.id) {
      (old @record).early_reads.has(wanted)
    }
  }

  letter = request.letter()
  spec earlier = @world()
  @record = proof_only(@record.after_sending(letter))
  proof worlds.stays_sound(earlier, @world())
  @post([letter])
}

// Hands a letter over. It stays in flight, and can be delivered again, until it's discarded.
pub fn Cluster.deliver(edit self, ticket: Ticket) {
  require @in_flight.has(ticket)
  claim if (old @in_flight)[ticket] is :answer(:saved(id, _)) { @record.acknowledged.has(id) }
  claim if (old @in_flight)[ticket] is not :answer(_) { identical(@record, old @record) }
  claim if (old @in_flight)[ticket] is :to_node(node, :read(wanted)) {
    if (old @nodes)[node].serves_reads()
        and (old @nodes)[node].shelf.audio.get(wanted.id) is some(audio) {
      @is_carrying(:answer(:found(wanted, audio)))
    }
  }

  claim if (old @in_flight)[ticket] is :to_node(node, :announcement(news)) {
    @nodes[node].has_heard((old @nodes)[node], news) and identical(@coordinator, old @coordinator)
  }

  claim if (old @in_flight)[ticket] is :to_coordinator(:heartbeat(beat))
      and not (old @coordinator).has_dismissed(beat.node) {
    @has_answered(old self, beat)
  }

  spec earlier = @world()
  proof unfold earlier.is_true(@in_flight[ticket])
  match @in_flight[ticket] {
    :to_node(node, message) => {
      replies = @nodes[node].receive(message)
      proof worlds.node_step_is_sound(earlier, @world(), node, message, replies)
      @post(replies)
    }
    :to_coordinator(message) => {
      replies = @coordinator.receive(message)
      proof worlds.coordinator_step_is_sound(earlier, @world(), message, replies)
      @post(replies)
      proof only_new_takes_cost_copies(old self, self)
    }
    :answer(answer) => {
      @record = proof_only(@record.after_hearing(answer))
      proof worlds.stays_sound(earlier, @world())
    }
    :order_for_narrators(_) => {}
  }
}

pub fn Cluster.discard(edit self, ticket: Ticket) { _ = @in_flight.swap_remove(ticket) }

fn Cluster.post(edit self, take letters: List<Letter>) {
  proved require every letter in letters { @world().is_true(letter) }
  claim identical(@world(), (old self).world())
  claim every letter in old letters { @is_carrying(letter) }

  for at, letter in take letters {
    invariant @next_ticket == old @next_ticket + at
    invariant every done in 0..at {
      @in_flight.get(old @next_ticket + done) == (old letters)[done]
    }

    @in_flight[@next_ticket] = letter
    @next_ticket += 1
  }
}
