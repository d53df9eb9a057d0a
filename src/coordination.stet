// The coordinator, which decides the order of the chain. It never crashes, but its letters cross
// the same network as everyone else's.
import ./chains { Chain, DiskId, Epoch, Member }
import ./mail { Announcement, ForCoordinator, Heartbeat, Letter, RollCall }
import ./takes { TakeId }

part coordinator_conduct, retirement

// A member is removed after this many ticks without a heartbeat. It may only be slow or cut off,
// so no rule relies on its having stopped.
pub const max_silent_ticks = 10

data Contact { boot: Size = 0, silent_ticks: Size = 0, roll_call: RollCall = 0 }

pub type Coordinator {
  pub readonly least_copies: Size,  // how many copies a new take needs
  pub readonly chain: Chain = Chain {},
  // The epoch of each take's first acknowledgment. Any other is a repeat.
  pub readonly first_saves: Map<TakeId, Epoch> = Map(),
  // A node that joins the chain counts as a copy only once it has the takes of every epoch before
  // this one, which is the one after the latest first acknowledgment.
  pub readonly catch_up_to: Epoch = 0,
  contacts: Map<DiskId, Contact> = Map(),

  pub readonly latest_roll_call: RollCall = 0,  // Only a request to retire starts another.
  // Every node that was ever asked to retire, with the roll call that this started.
  pub readonly asked: Map<DiskId, RollCall> = Map(),
  pub readonly retiring: List<DiskId> = [],   // those that are waiting, in the order asked
  pub readonly retired: Set<DiskId> = Set(),  // in the order that they went

  // The disks that were wiped. Each one's node carries on with a new id.
  pub readonly wiped: Set<DiskId> = Set(),

  // Every epoch's chain.
  pub readonly history: ProofOnly<List<Chain>> = proof_only([Chain {}]),
  // The copies that the last first acknowledgment or retirement counted on.
  pub readonly keepers: ProofOnly<List<Member>> = proof_only([]),
}
  claim @history.size == @chain.epoch + 1 and @history[@chain.epoch] == @chain
  claim chains.are_distinct(@chain.members)
  claim every _, epoch in @first_saves { epoch < @catch_up_to }
  claim @catch_up_to <= @chain.epoch + 1
  claim @catch_up_to == 0 or has_first_save_in(@first_saves, @catch_up_to - 1)
  // Each member's `present_from` means what it says.
  claim every later in 0..@history.size {
    every member in @history[later].members {
      every _, epoch in @first_saves {
        if member.present_from <= epoch <= later { @history[epoch].has(member.node) }
      }
    }
  }
  // And it's no later than it has to be: only a new take leaves a node behind.
  claim every chain in @history {
    every member in chain.members {
      member.present_from == 0 or has_first_save_in(@first_saves, member.present_from - 1)
    }
  }
  // And it never goes down.
  claim every chain in @history {
    every before in chain.members {
      every member in @chain.members {
        if member.node == before.node { before.present_from <= member.present_from }
      }
    }
  }
  claim every _, epoch in @first_saves {
    @history[epoch].members.count(member => member.is_copy) >= @least_copies
  }
  claim every node in @retiring { @asked.has(node) }
  claim every _, roll_call in @asked { roll_call <= @latest_roll_call }
  claim every member in @chain.members {
    not @retired.has(member.node) and not @wiped.has(member.node)
  }
  claim chains.are_distinct(@keepers) and every keeper in @keepers { not @retired.has(keeper.node) }
  claim @first_saves.is_empty() or @keepers.size >= @least_copies

spec fn has_first_save_in(first_saves: Map<TakeId, Epoch>, epoch: Int) -> Bool {
  any _, saved_in in first_saves { saved_in == epoch }
}

// The first chain has the nodes numbered below `founders`.
pub fn Coordinator.new(founders: Size, least_copies: Size) -> Coordinator {
  claim every member in result.chain.members { member.node < founders and member.present_from == 0 }
  claim every node in 0..founders { result.chain.has(node) }
  claim result.has_announced(Chain {}) and result.first_saves.is_empty()
  claim every node: DiskId {
    result.boot_of(node) is none and result.roll_call_of(node) == 0
  }

  claim result.least_copies == least_copies and result.keepers.is_empty()

  var coordinator = Coordinator { least_copies }
  coordinator.reorder(List.filled_by(founders, node => Member { node }))
  coordinator
}

// True if the node may never be in the chain again, however late its heartbeats are.
pub fn Coordinator.has_dismissed(self, node: DiskId) -> Bool {
  @retired.has(node) or @wiped.has(node)
}

// A node has the disk `blank` in place of `disk`. The old one goes at once and for good, or that
// node could count as two copies.
pub fn Coordinator.wipe(edit self, disk: DiskId, blank: DiskId) -> List<Letter> {
  require not @asked.has(blank)
  claim @has_handled(old self, none, result) and identical(@first_saves, old @first_saves)
  claim @has_wiped(old self, disk, blank) and @latest_roll_call == old @latest_roll_call

  @hand_over_request(disk, blank)
  was_member = @chain.member(disk) is not none
  if was_member { @reorder(@chain.without(disk)) }
  @wiped.add(disk)
  if was_member { @announcements() } else { [] }
}

// True if the next tick will remove a member, unless it's heard before then.
pub fn Coordinator.is_about_to_remove(self) -> Bool {
  @chain.members.any(member => {
    @contacts.get(member.node) is some(contact) and contact.silent_ticks >= max_silent_ticks
  })
}

// Removes the members that have been silent for too long.
pub fn Coordinator.tick(edit self) -> List<Letter> {
  claim @has_handled(old self, none, result) and @has_ticked(old self)

  var remaining = List<Member>()
  for at, member in @chain.members {
    invariant chains.are_distinct(remaining)
    invariant every kept in remaining { @chain.members[..at].has(kept) }
    invariant every kept in remaining { (old self).silence(kept.node) < max_silent_ticks }
    invariant every index, each in @chain.members {
      before = (old self).silence(each.node)
      @silence(each.node) == (if index < at { before + 1 } else { before })
        and (if index < at and before < max_silent_ticks { remaining.has(each) })
    }

    invariant @has_learned(old self, none) and @has_heard_roll_calls(old self, none)
    invariant remaining.size <= at
    invariant if remaining.size == at { remaining == @chain.members[..at] }

    edit contact = @contacts.get_or_insert(member.node, Contact {})
    contact.silent_ticks += 1
    if contact.silent_ticks <= max_silent_ticks { remaining.push(member) }
  }

  if remaining.size == @chain.members.size { return [] }
  @reorder(remaining)
  @announcements()
}

pub fn Coordinator.receive(edit self, message: ForCoordinator) -> List<Letter> {
  claim @has_handled(old self, message, result)
  claim if message is :heartbeat(beat) and not (old self).has_dismissed(beat.node) {
    @has_heard(old self, beat)
      and (any letter in result { letter.announces(@chain, beat.node, beat.boot) })
  }

  // A repeat needs no more copies than it has, and an upload that has to wait changes nothing.
  claim if message is :reached_tail(id, epoch) and epoch == old @chain.epoch {
    if (old @first_saves).has(id)
        or (old @chain).members.count(member => member.is_copy) >= @least_copies {
      result == [:answer(:saved(id, epoch))]
    } else {
      result.is_empty() and identical(self, old self)
    }
  }

  match message {
    :heartbeat(heartbeat) => if @has_dismissed(heartbeat.node) { [] } else { @hear(heartbeat) }
    :which_chain => [:order_for_narrators(@chain)]
    :reached_tail(id, epoch) => {
      if epoch != @chain.epoch { return [] }
      @acknowledge(id)
    }
    :not_here(request, epoch) => {
      if epoch != @chain.epoch { return [] }
      [:answer(:no_such_take(request))]
    }
  }
}

// The take has passed every member of the present chain. A repeat is always acknowledged, and a new
// take only if there are enough copies.
fn Coordinator.acknowledge(edit self, id: TakeId) -> List<Letter> {
  if not @first_saves.has(id) {
    if @chain.copy_count() < @least_copies { return [] }  // The narrator will retry.
    @note_first_acknowledgment(id)
  }

  [:answer(:saved(id, @chain.epoch))]
}

// Most of the rules rest on this step. From here on, the take has to be kept, the chain's copies
// are counted on to keep it, and every node that's outside the chain is out of date.
fn Coordinator.note_first_acknowledgment(edit self, id: TakeId) {
  proved require not @first_saves.has(id), @chain.copy_count() >= @least_copies

  @first_saves[id] = @chain.epoch
  @catch_up_to = @chain.epoch + 1
  @keepers = proof_only(@chain.members.filter(member => member.is_copy))
}

// A heartbeat is answered, which makes up for any announcement that was lost.
fn Coordinator.hear(edit self, heartbeat: Heartbeat) -> List<Letter> {
  proved require not @has_dismissed(heartbeat.node)
  claim @has_handled(old self, some(:heartbeat(heartbeat)), result)
  claim @has_heard(old self, heartbeat)
  claim any letter in result { letter.announces(@chain, heartbeat.node, heartbeat.boot) }

  epoch = @chain.epoch
  @admit(heartbeat)

  // Only a node that's staying can bring another's retirement closer.
  if not @asked.has(heartbeat.node) { @retire_those_ready() }
  if @chain.epoch == epoch { [@announcement(heartbeat.node)] } else { @announcements() }
}

// Gives the heartbeat's node the place in the chain that it's due.
fn Coordinator.admit(edit self, heartbeat: Heartbeat) {
  proved require not @has_dismissed(heartbeat.node)
  claim @has_handled(old self, some(:heartbeat(heartbeat)), []) and @has_heard(old self, heartbeat)
  claim identical(@keepers, old @keepers) and identical(@retired, old @retired)

  roll_call = max(@roll_call_of(heartbeat.node), heartbeat.roll_call)
  @contacts[heartbeat.node] = Contact { boot: heartbeat.boot, roll_call }
  known = @chain.member(heartbeat.node)
  present_from = known?.present_from else @catch_up_to
  is_copy = present_from <= heartbeat.complete_before
  if known is some(member) and (member.is_copy or not is_copy) { return }

  // A node catches up at the head, where it sees every new take and answers nobody. Then it moves
  // to the tail.
  moved = Member { node: heartbeat.node, present_from, is_copy }
  others = @chain.without(heartbeat.node)
  @reorder(if is_copy { others + [moved] } else { [moved] + others })
}

fn Coordinator.reorder(edit self, take members: List<Member>) {
  proved require chains.are_distinct(members)
  proved require every member in members { not @has_dismissed(member.node) }

  // A member keeps its `present_from`, and a newcomer has to catch up on every take so far.
  proved require every member in members {
    member.present_from == @catch_up_to or any known in @chain.members {
      known.node == member.node and known.present_from == member.present_from
    }
  }

  claim @follows(old self) and @chain.members == old members
  claim identical(@first_saves, old @first_saves) and identical(@contacts, old @contacts)

  @chain = Chain { epoch: @chain.epoch + 1, members }
  @history = proof_only(@history + [@chain])
}

fn Coordinator.announcements(self) -> List<Letter> {
  claim every letter in result { @may_send(none, letter) }
  claim every member in @chain.members { result.has(@announcement(member.node)) }

  @chain.members.map(member => @announcement(member.node)) + [:order_for_narrators(@chain)]
}

fn Coordinator.announcement(self, node: DiskId) -> Letter {
  :to_node(node, :announcement(Announcement {
    chain: @chain,
    boot: @contacts.get(node)?.boot,
    roll_call: @latest_roll_call,
  }))
}
