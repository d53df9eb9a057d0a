// What one step of the coordinator may change and send, as node_conduct.stet says of a node.
part of coordination

pub spec fn Coordinator.has_announced(self, chain: Chain) -> Bool {
  chain.epoch < @history.size and @history[chain.epoch] == chain
}

// The past doesn't change: no first acknowledgment is forgotten, or added to an epoch that's over.
pub spec fn Coordinator.follows(self, earlier: Coordinator) -> Bool {
  @chain.epoch >= earlier.chain.epoch
    and @least_copies == earlier.least_copies
    and @retired.has_all(earlier.retired)
    and @wiped.has_all(earlier.wiped)
    and @latest_roll_call >= earlier.latest_roll_call
    and (every node, roll_call in earlier.asked { @asked.get(node) == roll_call })
    and earlier.history.is_prefix_of(@history)
    and (every id, epoch in earlier.first_saves { @first_saves.get(id) == epoch })
    and (every id, epoch in @first_saves {
      earlier.first_saves.has(id) or epoch >= earlier.chain.epoch
    })
}

// The take was acknowledged in that epoch or an earlier one.
pub spec fn Coordinator.has_saved(self, id: TakeId, epoch: Int) -> Bool {
  @first_saves.get(id) is some(first) and first <= epoch
}

pub spec fn Coordinator.boot_of(self, node: DiskId) -> Size? { @contacts.get(node)?.boot }

// Every member and boot number that's new here came in a heartbeat. A founder starts at boot 0.
spec fn Coordinator.has_learned(self, earlier: Coordinator, message: ForCoordinator?) -> Bool {
  every node: DiskId {
    if message is some(:heartbeat(beat)) and beat.node == node and not earlier.has_dismissed(node) {
      @boot_of(node) == beat.boot
    } else {
      (if @chain.has(node) { earlier.chain.has(node) })
        and (@boot_of(node) == earlier.boot_of(node)
          or (@boot_of(node) == 0 and earlier.chain.has(node)))
    }
  }
}

// `message` is the one that the coordinator has just handled, if any.
pub spec fn Coordinator.may_send(self, message: ForCoordinator?, letter: Letter) -> Bool {
  match letter {
    :to_node(node, :announcement(news)) => news.chain == @chain
      and @chain.has(node)
      and news.boot == @boot_of(node)
      and news.roll_call == @latest_roll_call
    :order_for_narrators(chain) => chain == @chain
    :answer(:saved(id, epoch)) =>
      message == some(:reached_tail(id, epoch)) and @has_saved(id, epoch)
    :answer(:no_such_take(request)) => message == some(:not_here(request, @chain.epoch))
    else => false
  }
}

pub spec fn shows_caught_up(message: ForCoordinator?, member: Member) -> Bool {
  message is some(:heartbeat(beat))
    and beat.node == member.node
    and member.present_from <= beat.complete_before
}

pub spec fn Coordinator.has_handled(
  self,
  earlier: Coordinator,
  message: ForCoordinator?,
  letters: [Letter],
) -> Bool {
  @follows(earlier)
    and @has_learned(earlier, message)
    and (every id, epoch in @first_saves {
      if not earlier.first_saves.has(id) {
        message == some(:reached_tail(id, epoch)) and letters.has(:answer(:saved(id, epoch)))
      }
    })
    and (every member in @chain.members {
      if member.is_copy {
        earlier.chain.members.has(member) or shows_caught_up(message, member)
      }
    })
    and @has_chosen_keepers(earlier)
    and @has_retired_safely(earlier)
    and @has_heard_roll_calls(earlier, message)
    and (every letter in letters { @may_send(message, letter) })
}

// An answer to a roll call comes only in the node's own heartbeat.
spec fn Coordinator.has_heard_roll_calls(
  self,
  earlier: Coordinator,
  message: ForCoordinator?,
) -> Bool {
  every node: DiskId {
    @roll_call_of(node) == earlier.roll_call_of(node)
      or (message is some(:heartbeat(beat))
        and beat.node == node
        and beat.roll_call == @roll_call_of(node))
  }
}

// A node retires only if it was waiting to, and leaves enough successors.
pub spec fn Coordinator.has_retired_safely(self, earlier: Coordinator) -> Bool {
  every node in @retired {
    earlier.retired.has(node)
      or (earlier.retiring.has(node) and @successors(node).size >= @least_copies)
  }
}

// The keepers are copies as they're chosen, and they're chosen again for each new take.
spec fn Coordinator.has_chosen_keepers(self, earlier: Coordinator) -> Bool {
  (identical(@keepers, earlier.keepers) and identical(@first_saves, earlier.first_saves))
    or every keeper in @keepers { keeper.is_copy and @chain.members.has(keeper) }
}

// Unless its node was dismissed, a heartbeat leaves it in the chain, and speaks for no other. A
// node that shows that it has caught up is counted as a copy.
pub spec fn Coordinator.has_heard(self, earlier: Coordinator, beat: Heartbeat) -> Bool {
  @chain.has(beat.node)
    and @retired.has(beat.node) == earlier.retired.has(beat.node)
    and @silence(beat.node) == 0
    and (every other: DiskId {
      if other != beat.node and @chain.has(other) {
        earlier.chain.has(other) and @silence(other) == earlier.silence(other)
      }
    })
    and identical(@first_saves, earlier.first_saves)
    and (every member in earlier.chain.members {
      if shows_caught_up(some(:heartbeat(beat)), member) { @chain.counts_as_copy(beat.node) }
    })
    and (if earlier.catch_up_to <= beat.complete_before { @chain.counts_as_copy(beat.node) })
}

// One disk is wiped, and the others keep their places. The blank one has its request to retire.
pub spec fn Coordinator.has_wiped(self, earlier: Coordinator, disk: DiskId, blank: DiskId) -> Bool {
  (every other: DiskId {
    @wiped.has(other) == (other == disk or earlier.wiped.has(other))
  })
    and @wiped.size <= earlier.wiped.size + 1
    and (every member in earlier.chain.members {
      member.node == disk or @chain.members.has(member)
    })
    and @asked.get(blank) == earlier.asked.get(disk)
    and @retiring.size == earlier.retiring.size
    and every turn, waiting in earlier.retiring {
      @retiring[turn] == (if waiting == disk { blank } else { waiting })
    }
}

// How many ticks have passed since that member was last heard.
pub spec fn Coordinator.silence(self, node: DiskId) -> Int {
  @contacts.get(node)?.silent_ticks else 0
}

// A tick removes the members that have been silent for too long, and no others.
pub spec fn Coordinator.has_ticked(self, earlier: Coordinator) -> Bool {
  identical(@first_saves, earlier.first_saves)
    and identical(@retired, earlier.retired)
    and every node: DiskId {
      @chain.has(node) == (earlier.chain.has(node) and earlier.silence(node) < max_silent_ticks)
        and (if @chain.has(node) { @silence(node) == earlier.silence(node) + 1 })
    }
}
