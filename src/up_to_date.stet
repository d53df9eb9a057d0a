// What NOTES.md means by an up-to-date node, and why one stays so and has every acknowledged take.
part of worlds

// It has caught up, and since then no take was first acknowledged by a chain that it isn't in. The
// coordinator may have removed it, and it may have crashed or retired. If it was cut off, it may
// have caught up on chains that it never heard of.
pub spec fn World.is_up_to_date(self, node: DiskId) -> Bool {
  opaque
  node < @nodes.size and every _, epoch in @coordinator.first_saves {
    epoch < @nodes[node].complete_before
      or (@nodes[node].is_caught_up()
        and (epoch < @nodes[node].chain.epoch or @had_member(epoch, node)))
  }
}

pub spec fn World.had_member(self, epoch: Epoch, node: DiskId) -> Bool {
  any member in @members(epoch) { member.node == node }
}

// Nothing puts a node out of date but a take's first acknowledgment, by a chain that it isn't in.
pub spec fn World.keeps_up_to_date(self, earlier: World) -> Bool {
  opaque
  every node: DiskId {
    if earlier.is_up_to_date(node) and not @is_up_to_date(node) {
      any id, epoch in @coordinator.first_saves {
        not earlier.coordinator.first_saves.has(id) and not @had_member(epoch, node)
      }
    }
  }
}

// The copies that the coordinator last counted on are still up to date, even if it has removed
// them.
pub spec fn World.has_keepers(self) -> Bool {
  every keeper in @coordinator.keepers { @is_up_to_date(keeper.node) }
}

// However it was removed and let back in, it's asked to catch up on no epoch that's new to it.
proof fn is_asked_for_nothing_new(world: World, node: DiskId, epoch: Epoch, member: Member) {
  require world.is_sound(), world.is_up_to_date(node), world.members(epoch).has(member)
  claim member.present_from <= world.nodes[node].complete_before
    or (world.nodes[node].is_caught_up()
      and member.present_from <= world.nodes[node].chain.epoch + 1)
}

pub proof fn up_to_date_node_has(world: World, node: DiskId, id: TakeId) {
  require world.is_sound(), world.is_up_to_date(node), world.coordinator.first_saves.has(id)
  claim world.audio_on(node, id) is not none

  if world.coordinator.first_saves.get(id) is some(epoch)
      and epoch >= world.nodes[node].complete_before {
    caught_up_node_has(world, world.nodes[node], id, epoch)
  }
}

// Either it fetched the last new take, or that take passed it in a chain that it has heard of.
pub proof fn copy_is_up_to_date(world: World, member: Member) {
  require world.is_sound(), world.coordinator.chain.members.has(member), member.is_copy
  claim world.is_up_to_date(member.node)

  prove world.has_caught_up(member)
  prove world.is_right(world.nodes[member.node])
  prove world.nodes[member.node].chain.epoch == 0 or world.nodes[member.node].is_caught_up()
}

proof fn node_step_keeps_up_to_date(
  earlier: World,
  later: World,
  at: DiskId,
  message: ForNode?,
  letters: [Letter],
) {
  require earlier.is_sound(), later.is_after_node_step(earlier, at, message, letters)
  claim later.keeps_up_to_date(earlier)

  if earlier.is_up_to_date(at) {
    prove earlier.is_right(earlier.nodes[at])

    // Leaving its epoch makes it complete through that one, which is all that a newer order asks.
    prove every member in later.nodes[at].chain.members {
      member.present_from <= earlier.nodes[at].complete_before
        or (earlier.nodes[at].is_caught_up()
          and member.present_from <= earlier.nodes[at].chain.epoch + 1)
    } by {
      is_asked_for_nothing_new(earlier, at, later.nodes[at].chain.epoch, member)
    }
  }
}
