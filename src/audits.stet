// Watches every letter of a run, and checks the rules in NOTES.md against what's really on the
// disks. It takes no node's word for being up to date.
import ./chains { Chain, DiskId, Epoch }
import ./mail { Letter, Read }
import ./names { node_name, take_name }
import ./nodes { Node }
import ./rosters { Roster }
import ./takes { Take, TakeId }

pub type Violation =
  | acknowledged_early(TakeId, DiskId)
  | copy_lacks(TakeId, DiskId)
  | denied(TakeId)
  | answered_while_behind(TakeId, DiskId)
  | extra_take(TakeId, DiskId)
  | wrong_audio(TakeId)
  | too_few_copies(TakeId, Size)
  | no_survivor(destroyed: Size)

pub fn Violation.text(self, roster: Roster) -> Text {
  match self {
    :acknowledged_early(id, node) =>
      "{take_name(id)} was acknowledged before {node_name(roster, node)} had it"
    :copy_lacks(id, node) => "{node_name(roster, node)} counted as a copy without {take_name(id)}"
    :denied(id) => "{take_name(id)} was saved, and then said not to exist"
    :answered_while_behind(id, node) =>
      "{node_name(roster, node)} answered a read before it had {take_name(id)}"
    :extra_take(id, node) => "{node_name(roster, node)} has one {take_name(id)} too many"
    :wrong_audio(id) => "{take_name(id)} was read with the wrong bytes"
    :too_few_copies(id, copies) =>
      "{take_name(id)} was first acknowledged on {copies.with_noun("copy", "copies")}"
    :no_survivor(destroyed) =>
      "takes were lost or stranded with {destroyed.with_noun("node", "nodes")} destroyed"
  }
}

pub type Audit {
  pub readonly violations: Set<Violation> = Set(),
  pub readonly fewest_copies: Size? = none,  // at any first acknowledgment
  least_copies: Size,
  chains: Map<Epoch, Chain>,
  epoch: Epoch,
  uploaded: Map<TakeId, Take> = Map(),
  // An acknowledgment counts from when it's sent, even if it's then lost.
  saved: Set<TakeId> = Set(),
  saved_in_order: List<TakeId> = [],
  // For each node, how many of those have been seen on its disk, from the oldest on.
  seen: List<Size> = [],
  // How many takes had been saved when each node last started.
  saved_at_start: List<Size> = [],
  // Whether each read's take had been saved when it was first asked for.
  was_saved: Map<Read, Bool> = Map(),
}

// `serial` counts the takes that were saved before this one.
data Saved { id: TakeId, serial: Size }

pub fn Audit.new(first: Chain, least_copies: Size) -> Audit {
  var audit = Audit {
    least_copies,
    chains: Map.of_pairs([(first.epoch, first)]),
    epoch: first.epoch,
  }

  for _ in first.members { audit.add_node() }
  audit
}

pub fn Audit.add_node(edit self) {
  @seen.push(0)
  @saved_at_start.push(@saved.size)
}

pub fn Audit.see_restart(edit self, node: DiskId) { @saved_at_start[node] = @saved.size }

// Checks a letter as it's sent. `sender` is none unless a node sent it.
pub fn Audit.see(edit self, nodes: [Node], sender: DiskId?, letter: Letter) {
  match letter {
    :to_node(_, :upload(recording)) => _ = @uploaded.get_or_insert(recording.id, recording)
    :to_node(_, :read(wanted)) => _ = @was_saved.get_or_insert(wanted, @saved.has(wanted.id))
    :order_for_narrators(chain) => if chain.epoch > @epoch {
      @epoch = chain.epoch
      @chains[chain.epoch] = chain
      @check_copies(nodes)
    }
    :answer(:saved(id, epoch)) => @see_save(nodes, id, epoch)
    :answer(:found(wanted, audio)) => {
      if @uploaded.get(wanted.id)?.audio != audio { @violations.add(:wrong_audio(wanted.id)) }
      if sender is some(node) { @check_answerer(nodes[node]) }
    }
    :to_coordinator(:not_here(_, _)) => if sender is some(node) { @check_answerer(nodes[node]) }
    :answer(:no_such_take(wanted)) => if @was_saved[wanted] { @violations.add(:denied(wanted.id)) }
    :to_node(_, _) | :to_coordinator(_) => {}
  }
}

// Checks that each disk has at most one take for each upload, and that no copy has lost or changed
// a take since it was seen there.
pub fn Audit.check_disks(edit self, nodes: [Node]) {
  for member in @chains[@epoch].members.filter(member => member.is_copy) {
    if @saved.keys().first_where(id => not @is_on(nodes[member.node], id)) is some(id) {
      @violations.add(:copy_lacks(id, member.node))
    }
  }

  for node in nodes {
    var seen = Set<TakeId>()
    for id in node.shelf.ids {
      if seen.has(id) or not @uploaded.has(id) { @violations.add(:extra_take(id, node.id)) }
      seen.add(id)
    }
  }
}

// Checks that too few losses haven't cost a take. `survivors` are the remaining nodes that pass for
// up to date, and one of them really has to have every take.
pub fn Audit.check_survivors(edit self, nodes: [Node], survivors: [DiskId], destroyed: Size) {
  if @saved.is_empty() or destroyed >= @least_copies { return }
  for node in survivors {
    if @oldest_missing(nodes[node]) is none { return }
  }

  @violations.add(:no_survivor(destroyed))
}

fn Audit.see_save(edit self, nodes: [Node], id: TakeId, epoch: Epoch) {
  for member in @chains[epoch].members {
    if not @is_on(nodes[member.node], id) { @violations.add(:acknowledged_early(id, member.node)) }
  }

  if @saved.has(id) { return }
  copies = @chains[epoch].members.count(member => member.is_copy)
  @fewest_copies = min(@fewest_copies else copies, copies)
  if copies < @least_copies { @violations.add(:too_few_copies(id, copies)) }

  @saved.add(id)
  @saved_in_order.push(id)
  @check_copies(nodes)
}

fn Audit.check_copies(edit self, nodes: [Node]) {
  for member in @chains[@epoch].members.filter(member => member.is_copy) {
    if @oldest_missing(nodes[member.node]) is some(missing) {
      @violations.add(:copy_lacks(missing.id, member.node))
    }
  }
}

fn Audit.check_answerer(edit self, node: Node) {
  if @oldest_missing(node) is some(missing) and missing.serial < @saved_at_start[node.id] {
    @violations.add(:answered_while_behind(missing.id, node.id))
  }
}

fn Audit.oldest_missing(edit self, node: Node) -> Saved? {
  loop {
    serial = @seen[node.id]
    id = try @saved_in_order.get(serial)
    if not @is_on(node, id) { return Saved { id, serial } }
    @seen[node.id] += 1
  }
}

fn Audit.is_on(self, node: Node, id: TakeId) -> Bool {
  @uploaded.get(id) is some(recording) and node.shelf.audio.get(id) == recording.audio
}
