// A simulated studio: a cluster, its narrators and a network, run on one simulated clock.
import random { Rng }
import ./audits { Audit }
import ./chains { Epoch, NodeId }
import ./clusters { Cluster, Ticket }
import ./mail { Answer, Letter }
import ./narration { Narrators }
import ./networks { Conditions, Network }
import ./rosters { Roster }
import ./statuses { Event, Status, status_after }
import ./takes { NarratorId, Take, TakeId }
import ./timelines { Entry }

const tick_interval = 50ms

pub type Studio {
  pub network: Network,
  pub readonly now: Duration = 0s,
  pub readonly cluster: Cluster,
  pub readonly roster: Roster,
  pub readonly statuses: List<Status>,
  pub readonly narrators: Narrators,
  pub readonly audit: Audit,
  pub readonly timeline: List<Entry> = [],
  pub readonly tally: Tally = Tally {},
  pub readonly last_acknowledged: TakeId? = none,
  pub readonly healing: Healing? = none,  // A story has none.
  next_tick: Duration = 0s,
  next_unsent: Ticket = 0,
}
  // The audio of every upload follows from its name, so no name is given to two recordings.
  claim @narrators.uploads_only_made_up()
  claim every recording: Take {
    if @cluster.record.uploaded.has(recording) { recording.is_made_up() }
  }
  // The coordinator knows of every disk that was pulled.
  claim @roster.labels.size == @cluster.nodes.size
  claim every node in 0..@roster.labels.size {
    @roster.is_current(node) or @cluster.coordinator.wiped.has(node)
  }

pub data Tally { saved: Int = 0, found: Int = 0, not_found: Int = 0, events: List<Event> = [] }

// How far a run had got when its storm ended.
pub data Healing { saved: Int, next_ticket: Ticket }

pub fn Studio.new(nodes: Size, take rng: Rng, least_copies: Size = 1) -> Studio {
  cluster = Cluster(nodes, least_copies)
  var studio = Studio {
    network: Network(rng),
    roster: Roster(nodes),
    statuses: List.filled(nodes, Status.running),
    narrators: Narrators(cluster.coordinator.chain),
    audit: Audit(cluster.coordinator.chain, least_copies),
    cluster,
  }

  studio.note_order()
  studio
}

pub fn Studio.upload(edit self, id: TakeId) {
  @timeline.push(timelines.upload(@now, id))
  @narrators.upload(Take.made_up(id), @now)
  @submit_requests()
}

pub fn Studio.download(edit self, reader: NarratorId, id: TakeId, first_asked: NodeId? = none) {
  @timeline.push(timelines.download(@now, @roster, reader, id, first_asked))
  @narrators.download(reader, id, first_asked)
  @submit_requests()
}

pub fn Studio.inflict(edit self, event: Event, node: NodeId) {
  require node < @statuses.size
  claim if event is :wipe { @keeps_disks_and_names(old self) }
  claim if event is :wipe and (old @statuses)[node] is not :retired {
    blank = old @cluster.nodes.size
    @roster.is_current(blank)
      and @roster.labels[blank] == @roster.labels[node]
      and @cluster.nodes[blank].is_blank()
  }

  if @statuses[node] is :retired { return }

  // One more loss could excuse what's already wrong.
  if event is :destroy | :wipe { @audit_survivors() }
  @statuses[node] = status_after(event, @statuses[node]) else panic("the caller checks the status")
  @timeline.push(timelines.node_event(@now, @roster, node, event))
  @tally.events.push(event)
  if event is :destroy { @cluster.drop_request(node) }
  if event is :wipe { @swap_disk(node) }
  if event is :restart {
    @cluster.restart(node)
    @audit.see_restart(node)
  }
}

// Every node's shelf is as it was, every node has the name that it had, and no name was used up.
spec fn Studio.keeps_disks_and_names(self, earlier: Studio) -> Bool {
  @cluster.nodes.size >= earlier.cluster.nodes.size
    and (every at, node in earlier.cluster.nodes {
      identical(@cluster.nodes[at].shelf, node.shelf)
    })
    and earlier.roster.labels.is_prefix_of(@roster.labels)
    and @roster.current.size == earlier.roster.current.size
}

// The node is destroyed with its disk, and a blank one takes over its name and its status.
fn Studio.swap_disk(edit self, node: NodeId) {
  epoch = @cluster.coordinator.chain.epoch
  @roster.replace(node)
  @statuses.push(@statuses[node])
  @statuses[node] = :destroyed
  @audit.add_node()
  @cluster.wipe(node)
  if @cluster.coordinator.chain.epoch != epoch { @note_order() }
  @send_letters(none)
}

// True if the node is neither destroyed nor asked to retire.
pub fn Studio.is_staying(self, node: NodeId) -> Bool {
  @statuses[node] is not :destroyed and not @cluster.coordinator.asked.has(node)
}

pub fn Studio.ask_to_retire(edit self, node: NodeId) {
  require node < @statuses.size and @is_staying(node)

  @timeline.push(timelines.request_to_retire(@now, @roster, node))
  @cluster.ask_to_retire(node)
}

pub fn Studio.add_node(edit self) {
  node = @roster.add()
  @statuses.push(:running)
  @cluster.add_node()
  @audit.add_node()
  @timeline.push(timelines.new_node(@now, @roster, node))
}

// Ends a storm. The letters in flight keep their delays.
pub fn Studio.heal(edit self) {
  @network.conditions = Conditions {}
  @healing = Healing { saved: @tally.saved, next_ticket: @cluster.next_ticket }
}

// The nodes that still have their disks, even if they've crashed or are cut off, in order of name.
pub fn Studio.remaining(self) -> List<NodeId> {
  @roster.current.filter(node => @statuses[node].has_disk)
}

// Those of them that are up to date.
pub fn Studio.survivors(self) -> List<NodeId> {
  @remaining().filter(node => @cluster.is_up_to_date(node))
}

// True if every request has its answer, nobody is waiting to retire, and the chain is just the
// running nodes, all caught up.
pub fn Studio.is_settled(self) -> Bool {
  members = @cluster.coordinator.chain.members
  @narrators.unanswered() == 0
    and @cluster.coordinator.retiring.is_empty()
    and members.size == @statuses.count(status => status is :running)
    and members.all(member => member.is_copy and @statuses[member.node] is :running)
}

// True if it's settled, and nothing is under way. Even a node that's cut off may be fetching takes.
fn Studio.is_quiet(self) -> Bool {
  @is_settled()
    and not @cluster.coordinator.is_about_to_remove()
    and not @roster.current.any(node => {
      @statuses[node].is_up and @cluster.nodes[node].awaits_reply()
    })
}

// What changes while a run is getting somewhere. Heartbeats and retries go on in one that's stuck.
data Progress { unanswered: Int, retiring: Size, epoch: Epoch, caught_up: Int }

fn Studio.progress(self) -> Progress {
  Progress {
    unanswered: @narrators.unanswered(),
    retiring: @cluster.coordinator.retiring.size,
    epoch: @cluster.coordinator.chain.epoch,
    caught_up: @roster.current.sum(node => @cluster.nodes[node].catch_up_progress()),
  }
}

// Well over the longest pause in the progress of a run that isn't stuck: half a second for a
// removal or a retry, and then one letter for each node that a take has to pass.
fn Studio.patience(self) -> Duration {
  5s + @network.conditions.max_delay * @cluster.coordinator.chain.members.size
}

// On a healthy network, waits until all is quiet or it has stopped getting anywhere. It doesn't
// give up before the letters now in flight have arrived, since a late heartbeat puts even a
// destroyed node back in the chain for a while.
pub fn Studio.settle(edit self) {
  var deadline = max(@now, @network.last_due) + @patience()
  while not @is_quiet() and @now < deadline {
    before = @progress()
    @wait(tick_interval)
    if @progress() != before { deadline = max(deadline, @now + @patience()) }
  }
}

// Lets it settle, and makes the checks that wait for the end of a run.
pub fn Studio.finish(edit self) {
  @settle()
  @audit.check_disks(@cluster.nodes)
  @audit_survivors()
}

fn Studio.audit_survivors(edit self) {
  destroyed = @roster.current.count(node => @statuses[node] is :destroyed)
  @audit.check_survivors(@cluster.nodes, @survivors(), destroyed + @cluster.coordinator.wiped.size)
}

// Lets time pass.
pub fn Studio.wait(edit self, length: Duration) {
  end = @now + length
  loop {
    if @network.next_by(min(@next_tick, end)) is some(arrival) {
      @now = arrival.at
      @deliver(arrival.ticket)
      if arrival.is_last { @cluster.discard(arrival.ticket) }
    } else if @next_tick <= end {
      @now = @next_tick
      @next_tick += tick_interval
      @tick()
    } else {
      @now = end
      return
    }
  }
}

fn Studio.tick(edit self) {
  for node in copy @roster.current {
    if @statuses[node].is_up { @act(node, (edit cluster) => cluster.tick_node(node)) }
  }

  @act(none, (edit cluster) => cluster.tick_coordinator())
  @submit_requests()
}

fn Studio.submit_requests(edit self) {
  requests = @narrators.requests(@now)
  prove every request in requests {
    if request is :upload(_, recording) { recording.is_made_up() }
  }

  for request in requests { @act(none, (edit cluster) => cluster.submit(request)) }
}

fn Studio.deliver(edit self, ticket: Ticket) {
  match @cluster.in_flight[ticket] {
    :to_node(node, message) => {
      status = @statuses[node]
      if status is :running or (status is :cut_off and message is not :announcement(_)) {
        @act(node, (edit cluster) => cluster.deliver(ticket))
      }
    }
    :to_coordinator(_) => @act(none, (edit cluster) => cluster.deliver(ticket))
    :order_for_narrators(chain) => @narrators.hear_order(chain)
    :answer(answer) => {
      heard = copy answer
      @cluster.deliver(ticket)
      @hear_answer(heard)
    }
  }
}

// Takes one step of the cluster. `actor` is the node that takes it, if it's a node.
fn Studio.act(edit self, actor: NodeId?, step: fn(edit Cluster)) {
  epoch = @cluster.coordinator.chain.epoch
  retired = @cluster.coordinator.retired.size
  step(edit @cluster)
  if @cluster.coordinator.chain.epoch != epoch { @note_order() }
  if @cluster.coordinator.retired.size != retired {
    @switch_off(@cluster.coordinator.retired.keys()[retired..])
  }

  @send_letters(actor)
}

// Gives the network the letters that the last step posted.
fn Studio.send_letters(edit self, actor: NodeId?) {
  is_cut_off = actor is some(node) and @statuses[node] is :cut_off
  for ticket in @next_unsent..@cluster.next_ticket {
    @audit.see(@cluster.nodes, actor, @cluster.in_flight[ticket])
    is_blocked = is_cut_off and @cluster.in_flight[ticket] is :to_coordinator(_)
    if is_blocked or not @network.send(ticket, @now) { @cluster.discard(ticket) }
  }

  @next_unsent = @cluster.next_ticket
}

fn Studio.switch_off(edit self, nodes: [NodeId]) {
  for node in nodes {
    @statuses[node] = :retired
    @timeline.push(timelines.retirement(@now, @roster, node))
  }

  @audit_survivors()
}

fn Studio.hear_answer(edit self, answer: Answer) {
  if not @narrators.hear_answer(answer, @now) { return }
  match answer {
    :saved(id, _) => {
      @tally.saved += 1
      @last_acknowledged = id
    }
    :found(_, _) => @tally.found += 1
    :no_such_take(_) => @tally.not_found += 1
  }

  @timeline.push(timelines.answer(@now, answer))
  @submit_requests()
}

fn Studio.note_order(edit self) {
  @timeline.push(timelines.new_order(@now, @roster, @cluster.coordinator.chain))
}
