// Why the protocol is safe. Nothing here runs.
//
// A world is *sound* if all that its nodes believe, and all that its letters say, is true. Each of
// those facts stays true once it's true, which is why a letter may arrive at any time, or twice.
import ./chains { Chain, DiskId, Epoch, Member }
import ./coordination { Coordinator }
import ./mail { Answer, ForCoordinator, ForNode, Letter, Listing, Read }
import ./nodes { Node }
import ./takes { Take, TakeId }

part lasting_facts, sound_steps, up_to_date

// What the narrators have done and heard, and when the nodes started.
pub spec data Record {
  uploaded: SpecSet<Take> = SpecSet<Take>(),
  acknowledged: SpecMap<TakeId, Epoch> = SpecMap<TakeId, Epoch>(),
  // The reads that were sent before their take was acknowledged.
  early_reads: SpecSet<Read> = SpecSet<Read>(),
  // The coordinator's epoch at each boot of each node. The first chain's nodes have no entry for
  // the boot that they begin the run with.
  starts: SpecMap<(DiskId, Size), Epoch> = SpecMap<(DiskId, Size), Epoch>(),
}

pub spec fn Record.started_in(self, node: DiskId, boot: Size) -> Epoch {
  @starts.get((node, boot)) else 0
}

pub spec fn Record.after_starting(self, node: DiskId, boot: Size, epoch: Epoch) -> Record {
  Record { ..self, starts: @starts.with_entry((node, boot), epoch) }
}

// It was uploaded, and no other audio was uploaded under its name. Narrators are trusted to keep to
// that, and one who doesn't puts only that name at risk.
pub spec fn Record.has_only(self, recording: Take) -> Bool {
  @uploaded.has(recording) and every other: Take {
    if @uploaded.has(other) and other.id == recording.id { other == recording }
  }
}

pub spec fn Record.after_sending(self, letter: Letter) -> Record {
  match letter {
    :to_node(_, :upload(recording)) => Record { ..self, uploaded: @uploaded.with_key(recording) }
    :to_node(_, :read(request)) if not @acknowledged.has(request.id) => Record {
      ..self,
      early_reads: @early_reads.with_key(request),
    }
    else => self
  }
}

pub spec fn Record.after_hearing(self, answer: Answer) -> Record {
  :saved(id, epoch) = answer else return self
  Record { ..self, acknowledged: @acknowledged.with_entry(id, epoch) }
}

pub spec data World { nodes: List<Node>, coordinator: Coordinator, record: Record }

pub spec fn World.epoch(self) -> Int { @coordinator.chain.epoch }

pub spec fn World.members(self, epoch: Epoch) -> [Member] {
  if epoch < @coordinator.history.size { @coordinator.history[epoch].members } else { [] }
}

spec fn World.has_stored(self, node: DiskId, epoch: Epoch, id: TakeId) -> Bool {
  node < @nodes.size and epoch <= @nodes[node].chain.epoch and @nodes[node].shelf.has(id)
}

// What's on that node's disk under that name.
pub spec fn World.audio_on(self, node: DiskId, id: TakeId) -> List<u8>? {
  if node < @nodes.size { @nodes[node].shelf.audio.get(id) } else { none }
}

// Every member before this position knows of the epoch, and has the same bytes as the head.
spec fn World.has_reached(self, id: TakeId, epoch: Epoch, position: Int) -> Bool {
  epoch <= @epoch() and every at, member in @members(epoch) {
    if at < position {
      @has_stored(member.node, epoch, id)
        and @audio_on(member.node, id) == @audio_on(@members(epoch)[0].node, id)
    }
  }
}

pub spec fn World.is_saved(self, id: TakeId, epoch: Epoch) -> Bool {
  @coordinator.has_saved(id, epoch) and @has_reached(id, epoch, @members(epoch).size)
}

spec fn World.is_complete(self, node: Node, limit: Int) -> Bool {
  limit <= @epoch() and every id, epoch in @coordinator.first_saves {
    if epoch < limit { node.shelf.has(id) }
  }
}

spec fn World.is_true_listing(self, page: Listing) -> Bool {
  opaque
  page.source < @nodes.size
    and page.epoch <= @epoch()
    and @nodes[page.source].shelf.lists(page.from, page.ids)
    and every id, epoch in @coordinator.first_saves {
      if page.is_last and epoch < page.epoch {
        @nodes[page.source].shelf.ids[..page.from + page.ids.size].has(id)
      }
    }
}

pub spec fn World.is_true_for_node(self, message: ForNode) -> Bool {
  opaque
  match message {
    :announcement(news) =>
      @coordinator.has_announced(news.chain) and news.roll_call <= @coordinator.latest_roll_call
    :upload(recording) => @record.uploaded.has(recording)
    :read(request) => @record.early_reads.has(request) or @record.acknowledged.has(request.id)
    :store(hop) => @record.uploaded.has(hop.recording)
      and @has_reached(hop.recording.id, hop.epoch, hop.position)
      and (if hop.position > 0 and @members(hop.epoch).first() is some(head) {
        @audio_on(head.node, hop.recording.id) == hop.recording.audio
      })
    :listing(page) => @is_true_listing(page)
    :fetched(recordings) => every recording in recordings { @record.uploaded.has(recording) }
    :stored(_, _) | :list(_, _) | :fetch(_, _) => true
  }
}

spec fn World.has_booted(self, node: DiskId, boot: Size) -> Bool {
  node < @nodes.size and boot <= @nodes[node].boot
}

// This chain wasn't yet replaced when that boot of the node began.
spec fn World.is_news(self, chain: Chain, node: DiskId, boot: Size) -> Bool {
  @has_booted(node, boot) and @record.started_in(node, boot) <= chain.epoch
}

pub spec fn World.is_meant_for(self, node: DiskId, message: ForNode) -> Bool {
  if message is :announcement(news) {
    news.chain.has(node) and (if news.boot is some(boot) { @is_news(news.chain, node, boot) })
  }
}

pub spec fn World.is_true_for_coordinator(self, message: ForCoordinator) -> Bool {
  match message {
    :heartbeat(beat) => @has_booted(beat.node, beat.boot)
      and beat.complete_before <= @nodes[beat.node].complete_before
      and beat.roll_call <= @nodes[beat.node].roll_call
    :reached_tail(id, epoch) => @has_reached(id, epoch, @members(epoch).size)
    :not_here(request, epoch) => @record.early_reads.has(request) or epoch < @epoch()
    :which_chain => true
  }
}

pub spec fn World.is_true(self, letter: Letter) -> Bool {
  opaque
  match letter {
    :to_node(node, message) => @is_true_for_node(message) and @is_meant_for(node, message)
    :to_coordinator(message) => @is_true_for_coordinator(message)
    :order_for_narrators(_) => true
    :answer(:saved(id, epoch)) => @is_saved(id, epoch)
    :answer(:found(request, audio)) => @record.uploaded.has(Take { id: request.id, audio })
    :answer(:no_such_take(request)) => @record.early_reads.has(request)
  }
}

spec fn World.has_compared(self, node: Node, source: DiskId) -> Bool {
  opaque
  count = node.compared_with(source)
  count == 0
    or (source < @nodes.size
      and count <= @nodes[source].shelf.ids.size
      and every at in 0..count { node.shelf.has(@nodes[source].shelf.ids[at]) })
}

// All that this node believes is true.
pub spec fn World.is_right(self, node: Node) -> Bool {
  opaque
  @coordinator.has_announced(node.chain)
    and (node.chain.epoch == 0 or node.chain.has(node.id))
    and (if node.has_checked_in { @is_news(node.chain, node.id, node.boot) })
    and node.roll_call <= @coordinator.latest_roll_call
    and @is_complete(node, node.complete_before)
    and (every source: DiskId { @has_compared(node, source) })
    and (every id, audio in node.shelf.audio { @record.uploaded.has(Take { id, audio }) })
    and (every letter in node.awaiting_receipt { @is_true(letter) })
}

pub spec fn World.has_caught_up(self, member: Member) -> Bool {
  member.node < @nodes.size and member.present_from <= @nodes[member.node].complete_before
}

pub spec fn World.roll_call_heard_by(self, node: DiskId) -> Int {
  if node < @nodes.size { @nodes[node].roll_call } else { 0 }
}

// The coordinator has heard of no node, boot or answer to a roll call that's yet to come.
pub spec fn World.knows_only_the_past(self) -> Bool {
  every node: DiskId {
    (if @coordinator.chain.has(node) { node < @nodes.size })
      and (if @coordinator.boot_of(node) is some(boot) { @has_booted(node, boot) })
      and @coordinator.roll_call_of(node) <= @roll_call_heard_by(node)
      and (every boot: Size { @record.started_in(node, boot) <= @epoch() })
  }
}

pub spec fn World.is_sound(self) -> Bool {
  opaque
  @coordinator.has_announced(Chain {})
    and @knows_only_the_past()
    and (every at, node in @nodes { node.id == at and @is_right(node) })
    and (every member in @coordinator.chain.members {
      if member.is_copy { @has_caught_up(member) }
    })
    and (every id, epoch in @record.acknowledged { @is_saved(id, epoch) })
    and (every id, epoch in @coordinator.first_saves { @is_saved(id, epoch) })
}

// What every step keeps to, whoever takes it.
pub spec fn World.follows(self, earlier: World) -> Bool {
  @nodes.size >= earlier.nodes.size
    and (every at, node in earlier.nodes { @nodes[at].follows(node) })
    and @coordinator.follows(earlier.coordinator)
    and @record.uploaded.has_all(earlier.record.uploaded)
    and @record.early_reads.has_all(earlier.record.early_reads)
    and (every id, _ in earlier.record.acknowledged { @record.acknowledged.has(id) })
    and (every node: DiskId, boot: Size {
      if earlier.has_booted(node, boot) {
        @record.started_in(node, boot) == earlier.record.started_in(node, boot)
      }
    })
}
