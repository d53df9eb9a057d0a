// What can happen to a studio's nodes: faults, wipes, new nodes and retirements.
part of studios

pub fn Studio.inflict(edit self, event: Event, node: DiskId) {
  require node < @statuses.size
  claim if event is :wipe { @keeps_disks_and_names(old self) }
  claim if event is :wipe and (old @statuses)[node] is not :retired {
    blank = old @cluster.nodes.size
    @roster.is_current(blank)
      and @roster.owners[blank] == @roster.owners[node]
      and @cluster.nodes[blank].is_blank()
  }

  if @statuses[node] is :retired { return }

  status = status_after(event, @statuses[node]) else panic("the caller checks the status")
  @timeline.push(timelines.node_event(@now, @roster, node, event))
  @tally.events.push(event)
  match event {
    :crash | :cut | :reconnect => @statuses[node] = status
    :restart => {
      @statuses[node] = status
      @cluster.restart(node)
      @audit.see_restart(node)
    }
    :destroy => {
      @lose_disk(node)
      @cluster.drop_request(node)
    }
    :wipe => @wipe(node, status)
  }
}

// Every node's shelf is as it was, every node has the name that it had, and no name was used up.
spec fn Studio.keeps_disks_and_names(self, earlier: Studio) -> Bool {
  @cluster.nodes.size >= earlier.cluster.nodes.size
    and (every at, node in earlier.cluster.nodes {
      identical(@cluster.nodes[at].shelf, node.shelf)
    })
    and earlier.roster.owners.is_prefix_of(@roster.owners)
    and @roster.current_disks.size == earlier.roster.current_disks.size
}

// The old disk is destroyed, and the node carries on with a blank one, which has that status.
fn Studio.wipe(edit self, disk: DiskId, status: Status) {
  @lose_disk(disk)
  @roster.wipe(disk)
  @cluster.wipe(disk)
  @track_blank_disk(status)
  @follow_up(none)
}

pub fn Studio.add_node(edit self) {
  node = @roster.add()
  @cluster.add_node()
  @track_blank_disk(:running)
  @timeline.push(timelines.new_node(@now, @roster, node))
}

// Call this for each disk that's added to the roster and the cluster.
fn Studio.track_blank_disk(edit self, status: Status) {
  @statuses.push(status)
  @audit.add_node()
}

// Every loss is counted here, whether the node is destroyed or wiped.
fn Studio.lose_disk(edit self, disk: DiskId) {
  @audit_survivors()  // One more loss could excuse what's already wrong.
  @statuses[disk] = :destroyed
  @tally.lost_disks += 1
}

// True if the node is neither destroyed nor asked to retire.
pub fn Studio.is_staying(self, node: DiskId) -> Bool {
  @statuses[node] is not :destroyed and not @cluster.coordinator.asked.has(node)
}

pub fn Studio.ask_to_retire(edit self, node: DiskId) {
  require node < @statuses.size and @is_staying(node)

  @timeline.push(timelines.request_to_retire(@now, @roster, node))
  @cluster.ask_to_retire(node)
}

fn Studio.switch_off_retired(edit self) {
  retired = @cluster.coordinator.retired.keys()
  for node in retired[@switched_off..] {
    @statuses[node] = :retired
    @timeline.push(timelines.retirement(@now, @roster, node))
  }

  @switched_off = retired.size
  @audit_survivors()
}

// The nodes that still have their disks, even if they've crashed or are cut off, in order of name.
pub fn Studio.remaining(self) -> List<DiskId> {
  @roster.current_disks.filter(node => @statuses[node].has_disk)
}

// Those of them that are up to date.
pub fn Studio.survivors(self) -> List<DiskId> {
  @remaining().filter(node => @cluster.is_up_to_date(node))
}

fn Studio.audit_survivors(edit self) {
  @audit.check_survivors(@cluster.nodes, @survivors(), @tally.lost_disks)
}
