// What can happen to a studio's nodes: faults, wipes, new nodes and retirements.
part of studios

pub fn Studio.inflict(edit self, event: Event, node: NodeId) {
  require node < @statuses.size
  claim if event is :wipe { @keeps_disks_and_names(old self) }
  claim if event is :wipe and (old @statuses)[node] is not :retired {
    blank = old @cluster.nodes.size
    @roster.is_current(blank)
      and @roster.labels[blank] == @roster.labels[node]
      and @cluster.nodes[blank].is_blank()
  }

  if @statuses[node] is :retired { return }

  // One more loss could excuse what's already wrong.
  if event is :destroy | :wipe { @audit_survivors() }
  @statuses[node] = status_after(event, @statuses[node]) else panic("the caller checks the status")
  @timeline.push(timelines.node_event(@now, @roster, node, event))
  @tally.events.push(event)
  if event is :destroy { @cluster.drop_request(node) }
  if event is :wipe { @swap_disk(node) }
  if event is :restart {
    @cluster.restart(node)
    @audit.see_restart(node)
  }
}

// Every node's shelf is as it was, every node has the name that it had, and no name was used up.
spec fn Studio.keeps_disks_and_names(self, earlier: Studio) -> Bool {
  @cluster.nodes.size >= earlier.cluster.nodes.size
    and (every at, node in earlier.cluster.nodes {
      identical(@cluster.nodes[at].shelf, node.shelf)
    })
    and earlier.roster.labels.is_prefix_of(@roster.labels)
    and @roster.current.size == earlier.roster.current.size
}

// The node is destroyed with its disk, and a blank one takes over its name and its status.
fn Studio.swap_disk(edit self, node: NodeId) {
  epoch = @cluster.coordinator.chain.epoch
  @roster.replace(node)
  @statuses.push(@statuses[node])
  @statuses[node] = :destroyed
  @audit.add_node()
  @cluster.wipe(node)
  if @cluster.coordinator.chain.epoch != epoch { @note_order() }
  @send_letters(none)
}

// True if the node is neither destroyed nor asked to retire.
pub fn Studio.is_staying(self, node: NodeId) -> Bool {
  @statuses[node] is not :destroyed and not @cluster.coordinator.asked.has(node)
}

pub fn Studio.ask_to_retire(edit self, node: NodeId) {
  require node < @statuses.size and @is_staying(node)

  @timeline.push(timelines.request_to_retire(@now, @roster, node))
  @cluster.ask_to_retire(node)
}

pub fn Studio.add_node(edit self) {
  node = @roster.add()
  @statuses.push(:running)
  @cluster.add_node()
  @audit.add_node()
  @timeline.push(timelines.new_node(@now, @roster, node))
}

fn Studio.switch_off(edit self, nodes: [NodeId]) {
  for node in nodes {
    @statuses[node] = :retired
    @timeline.push(timelines.retirement(@now, @roster, node))
  }

  @audit_survivors()
}

// The nodes that still have their disks, even if they've crashed or are cut off, in order of name.
pub fn Studio.remaining(self) -> List<NodeId> {
  @roster.current.filter(node => @statuses[node].has_disk)
}

// Those of them that are up to date.
pub fn Studio.survivors(self) -> List<NodeId> {
  @remaining().filter(node => @cluster.is_up_to_date(node))
}

fn Studio.audit_survivors(edit self) {
  destroyed = @roster.current.count(node => @statuses[node] is :destroyed)
  @audit.check_survivors(@cluster.nodes, @survivors(), destroyed + @cluster.coordinator.wiped.size)
}
