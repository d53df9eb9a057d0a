// What NOTES.md means by an up-to-date node, and why one stays so and has every acknowledged take.
part of worlds

// It has caught up, and since then no take was first acknowledged by a chain that it isn't in. The
// coordinator may have removed it, and it may have crashed.
pub spec fn World.is_up_to_date(self, node: NodeId) -> Bool {
  opaque
  node < @nodes.size
    and @nodes[node].is_caught_up()
    and every _, epoch in @coordinator.first_saves {
      if epoch >= @nodes[node].chain.epoch { @had_member(epoch, node) }
    }
}

pub spec fn World.had_member(self, epoch: Epoch, node: NodeId) -> Bool {
  any member in @members(epoch) { member.node == node }
}

// Nothing puts a node out of date but a take's first acknowledgment, by a chain that it isn't in.
pub spec fn World.keeps_up_to_date(self, earlier: World) -> Bool {
  opaque
  every node: NodeId {
    if earlier.is_up_to_date(node) and not @is_up_to_date(node) {
      any id, epoch in @coordinator.first_saves {
        not earlier.coordinator.first_saves.has(id) and not @had_member(epoch, node)
      }
    }
  }
}

// However it was removed and let back in, it's asked to catch up on no epoch after its own.
proof fn is_asked_for_nothing_new(world: World, node: NodeId, epoch: Epoch, member: Member) {
  require world.is_sound(), world.is_up_to_date(node), world.members(epoch).has(member)
  claim member.present_from <= world.nodes[node].chain.epoch + 1
}

pub proof fn up_to_date_node_has(world: World, node: NodeId, id: TakeId) {
  require world.is_sound(), world.is_up_to_date(node), world.coordinator.first_saves.has(id)
  claim world.audio_on(node, id) is not none

  if world.coordinator.first_saves.get(id) is some(epoch) {
    caught_up_node_has(world, world.nodes[node], id, epoch)
  }
}

proof fn node_step_keeps_up_to_date(
  earlier: World,
  later: World,
  at: NodeId,
  message: ForNode?,
  letters: [Letter],
) {
  require earlier.is_sound(), later.is_after_node_step(earlier, at, message, letters)
  claim later.keeps_up_to_date(earlier)

  if earlier.is_up_to_date(at) {
    prove earlier.is_right(earlier.nodes[at])
    prove earlier.coordinator.has_announced(later.nodes[at].chain)

    // Leaving its epoch makes it complete through that one, which is all that a newer order asks.
    prove every member in later.nodes[at].chain.members {
      member.present_from <= earlier.nodes[at].chain.epoch + 1
    } by {
      is_asked_for_nothing_new(earlier, at, later.nodes[at].chain.epoch, member)
    }
  }
}
