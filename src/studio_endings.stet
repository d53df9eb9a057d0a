// When a run ends.
part of studios

// True if every request has its answer, nobody is waiting to retire, and the chain is just the
// running nodes, all caught up.
pub fn Studio.is_settled(self) -> Bool {
  members = @cluster.coordinator.chain.members
  @narrators.unanswered() == 0
    and @cluster.coordinator.retiring.is_empty()
    and members.size == @statuses.count(status => status is :running)
    and members.all(member => member.is_copy and @statuses[member.node] is :running)
}

// True if it's settled, and nothing is under way. Even a node that's cut off may be fetching takes.
fn Studio.is_quiet(self) -> Bool {
  @is_settled()
    and not @cluster.coordinator.is_about_to_remove()
    and not @roster.current_disks.any(node => {
      @statuses[node].is_up and @cluster.nodes[node].awaits_reply()
    })
}

// What changes while a run is getting somewhere. Heartbeats and retries go on in one that's stuck.
data Progress { unanswered: Int, retiring: Size, epoch: Epoch, caught_up: Int }

fn Studio.progress(self) -> Progress {
  Progress {
    unanswered: @narrators.unanswered(),
    retiring: @cluster.coordinator.retiring.size,
    epoch: @cluster.coordinator.chain.epoch,
    caught_up: @roster.current_disks.sum(node => @cluster.nodes[node].catch_up_progress()),
  }
}

// Well over the longest pause in the progress of a run that isn't stuck: half a second for a
// removal or a retry, and then one letter for each node that a take has to pass.
fn Studio.patience(self) -> Duration {
  5s + @network.conditions.max_delay * @cluster.coordinator.chain.members.size
}

// On a healthy network, waits until all is quiet or it has stopped getting anywhere. It doesn't
// give up before the letters now in flight have arrived, since a late heartbeat puts even a
// destroyed node back in the chain for a while.
pub fn Studio.settle(edit self) {
  var deadline = max(@now, @network.last_due) + @patience()
  while not @is_quiet() and @now < deadline {
    before = @progress()
    @wait(tick_interval)
    if @progress() != before { deadline = max(deadline, @now + @patience()) }
  }
}

// Lets it settle, and makes the checks that wait for the end of a run.
pub fn Studio.finish(edit self) {
  @settle()
  @audit.check_disks(@cluster.nodes)
  @audit_survivors()
}
