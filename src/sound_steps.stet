// A step of a node or of the coordinator keeps a world sound, and sends only true letters.
part of worlds

// The heart of the argument. A member that has caught up fetched what was saved before its
// `present_from`, and no new take could be saved since then without passing it. `earlier` is that
// node, as it is now or as it once was.
proof fn caught_up_node_has(world: World, earlier: Node, id: TakeId, epoch: Epoch) {
  require earlier.id < world.nodes.size, world.nodes[earlier.id].follows(earlier)
  require world.is_right(earlier), earlier.is_caught_up(), epoch <= earlier.chain.epoch
  require world.coordinator.first_saves.get(id) == epoch, world.is_saved(id, epoch)
  claim world.nodes[earlier.id].shelf.has(id)
}

pub proof fn copy_has(world: World, member: Member, id: TakeId) {
  require world.is_sound(), world.coordinator.first_saves.has(id)
  require world.coordinator.chain.members.has(member), member.is_copy
  claim member.node < world.nodes.size and world.nodes[member.node].shelf.has(id)
}

pub proof fn returned_node_has(world: World, node: DiskId, id: TakeId, epoch: Epoch) {
  require world.is_sound(), node < world.nodes.size, world.nodes[node].serves_reads()
  require world.coordinator.has_saved(id, epoch)
  require epoch <= world.record.started_in(node, world.nodes[node].boot)
  claim world.nodes[node].shelf.has(id)

  caught_up_node_has(world, world.nodes[node], id, world.coordinator.first_saves[id])
}

spec fn World.includes(self, node: Node) -> Bool {
  node.id < @nodes.size and identical(@nodes[node.id], node)
}

proof fn node_sends_truth(world: World, node: Node, message: ForNode?, letter: Letter) {
  require world.includes(node), world.coordinator.has_announced(node.chain)
  require if message is some(heard) { world.is_true_for_node(heard) }
  require node.may_send(message, letter)

  // A Hop needs less, since the node isn't known to be right until the Hops that it keeps are true.
  require letter is :to_node(_, :store(_)) or world.is_sound()
  claim world.is_true(letter)

  unfold world.is_right(node)
  unfold world.is_true(letter)
  if letter is :to_node(_, sent) { unfold world.is_true_for_node(sent) }
  if letter is :to_node(_, :listing(page)) {
    prove every id, epoch in world.coordinator.first_saves {
      if epoch < page.epoch { node.shelf.has(id) }
    } by {
      caught_up_node_has(world, node, id, epoch)
    }
  }

  if letter is :to_coordinator(:not_here(request, epoch))
      and epoch == world.epoch()
      and world.coordinator.first_saves.get(request.id) is some(saved_in) {
    caught_up_node_has(world, node, request.id, saved_in)
  }
}

proof fn comparison_advances(
  world: World,
  earlier: Node,
  node: Node,
  message: ForNode?,
  source: DiskId,
) {
  require world.has_compared(earlier, source),
    node.follows(earlier),
    node.has_learned(earlier, message)
  require if message is some(:listing(page)) { world.is_true_listing(page) }
  claim world.has_compared(node, source)
}

proof fn node_learns_truth(world: World, earlier: Node, node: Node, message: ForNode?) {
  require world.includes(node), world.is_right(earlier)
  require every id, epoch in world.coordinator.first_saves { world.is_saved(id, epoch) }
  require if message is some(heard) {
    world.is_true_for_node(heard) and world.is_meant_for(node.id, heard)
  }

  require node.follows(earlier), node.has_learned(earlier, message)
  claim world.is_right(node)

  unfold world.is_right(earlier)
  prove every source: DiskId { world.has_compared(node, source) } by {
    comparison_advances(world, earlier, node, message, source)
  }
}

pub proof fn starts_sound(world: World) {
  require world.coordinator.has_announced(Chain {}), world.record.acknowledged.is_empty()
  require world.coordinator.first_saves.is_empty(), world.knows_only_the_past()
  require every at, node in world.nodes {
    node.id == at
      and node.holds_at_most_an_order()
      and node.chain == world.coordinator.chain
      and node.chain.has(at)
  }

  require every member in world.coordinator.chain.members { world.has_caught_up(member) }
  claim world.is_sound()
}

// A later world is sound if whatever is new in it is right.
pub proof fn stays_sound(earlier: World, later: World) {
  require earlier.is_sound(), later.follows(earlier), later.knows_only_the_past()
  require every at, node in later.nodes {
    (at < earlier.nodes.size and identical(node, earlier.nodes[at]))
      or (node.id == at and (node.is_blank() or later.is_right(node)))
  }

  require every member in later.coordinator.chain.members {
    if member.is_copy and not earlier.coordinator.chain.members.has(member) {
      later.has_caught_up(member)
    }
  }

  require every id, epoch in later.record.acknowledged {
    earlier.record.acknowledged.get(id) == epoch or earlier.is_saved(id, epoch)
  }

  require every id, epoch in later.coordinator.first_saves {
    earlier.coordinator.first_saves.has(id) or later.is_saved(id, epoch)
  }

  claim later.is_sound()
  claim every letter: Letter {
    if earlier.is_true(letter) { later.is_true(letter) }
  } by {
    letter_stays_true(earlier, later, letter)
  }

  prove every id: TakeId, epoch: Epoch {
    if earlier.is_saved(id, epoch) { later.is_saved(id, epoch) }
  } by {
    save_stays_true(earlier, later, id, epoch)
  }

  prove every node in earlier.nodes { later.is_right(node) } by {
    node_stays_right(earlier, later, node)
  }
}

// The node `at` has handled a true message, or restarted, and nothing else has changed.
pub spec fn World.is_after_node_step(
  self,
  earlier: World,
  at: DiskId,
  message: ForNode?,
  letters: [Letter],
) -> Bool {
  at < earlier.nodes.size
    and @nodes.size == earlier.nodes.size
    and identical(@coordinator, earlier.coordinator)
    and identical(@record, earlier.record)
    and (every other, node in @nodes { other == at or identical(node, earlier.nodes[other]) })
    and @nodes[at].has_handled(earlier.nodes[at], message, letters)
    and (if message is some(heard) {
      earlier.is_true_for_node(heard) and earlier.is_meant_for(at, heard)
    })
}

pub proof fn node_step_is_sound(
  earlier: World,
  later: World,
  at: DiskId,
  message: ForNode?,
  letters: [Letter],
) {
  require earlier.is_sound(), later.is_after_node_step(earlier, at, message, letters)
  claim later.is_sound() and later.keeps_up_to_date(earlier)
  claim every letter: Letter {
    if earlier.is_true(letter) { later.is_true(letter) }
  }

  claim every letter in letters { later.is_true(letter) }

  if message is some(heard) { message_stays_true(earlier, later, heard) }
  node_step_keeps_up_to_date(earlier, later, at, message, letters)
  node_stays_right(earlier, later, earlier.nodes[at])
  node_learns_truth(later, earlier.nodes[at], later.nodes[at], message)
  stays_sound(earlier, later)
  prove every letter in letters { later.is_true(letter) } by {
    node_sends_truth(later, later.nodes[at], message, letter)
  }
}

pub proof fn tick_sends_truth(world: World, at: DiskId, letter: Letter) {
  require world.is_sound(), at < world.nodes.size
  require world.nodes[at].awaiting_receipt.has(letter) or world.nodes[at].may_send(none, letter)
  claim world.is_true(letter)

  if world.nodes[at].may_send(none, letter) {
    node_sends_truth(world, world.nodes[at], none, letter)
  }
}

pub proof fn coordinator_step_is_sound(
  earlier: World,
  later: World,
  message: ForCoordinator?,
  letters: [Letter],
) {
  require earlier.is_sound(),
    identical(later.nodes, earlier.nodes),
    identical(later.record, earlier.record)
  require later.coordinator.has_handled(earlier.coordinator, message, letters)
  require if message is some(heard) { earlier.is_true_for_coordinator(heard) }
  claim later.is_sound() and later.keeps_up_to_date(earlier)
  claim every letter: Letter {
    if earlier.is_true(letter) { later.is_true(letter) }
  }

  claim every letter in letters { later.is_true(letter) }
  claim if earlier.has_keepers() { later.has_keepers() }

  stays_sound(earlier, later)
  prove every member in later.coordinator.chain.members {
    if member.is_copy { later.is_up_to_date(member.node) }
  } by {
    copy_is_up_to_date(later, member)
  }
}
