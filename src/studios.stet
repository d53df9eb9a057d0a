// A simulated studio: a cluster, its narrators and a network, run on one simulated clock.
import random { Rng }
import ./audits { Audit }
import ./chains { DiskId, Epoch }
import ./clusters { Cluster, Ticket }
import ./mail { Answer }
import ./narration { Narrators }
import ./networks { Conditions, Network }
import ./rosters { Roster }
import ./setups { Setup }
import ./statuses { Event, Status, status_after }
import ./takes { NarratorId, Take, TakeId }
import ./timelines { Entry }

part studio_delivery, studio_endings, studio_nodes

const tick_interval = 50ms

pub type Studio {
  pub network: Network,
  pub readonly now: Duration = 0s,
  pub readonly cluster: Cluster,
  pub readonly roster: Roster,
  pub readonly statuses: List<Status>,  // by disk
  pub readonly narrators: Narrators,
  pub readonly audit: Audit,
  pub readonly timeline: List<Entry> = [],
  pub readonly tally: Tally = Tally {},
  pub readonly last_acknowledged: TakeId? = none,
  pub readonly healing: Healing? = none,  // A story has none.
  next_tick: Duration = 0s,

  // How far `follow_up` has got with the cluster's orders, retirements and letters.
  noted_epoch: Epoch = 0,
  switched_off: Size = 0,
  next_unsent: Ticket = 0,
}
  // The audio of every upload follows from its name, so no name is given to two recordings.
  claim @narrators.uploads_only_made_up()
  claim every recording: Take {
    if @cluster.record.uploaded.has(recording) { recording.is_made_up() }
  }
  // The coordinator knows of every disk that was wiped.
  claim @roster.owners.size == @cluster.nodes.size
  claim every disk in 0..@roster.owners.size {
    @roster.is_current(disk) or @cluster.coordinator.wiped.has(disk)
  }

pub data Tally {
  saved: Int = 0,
  found: Int = 0,
  not_found: Int = 0,
  events: List<Event> = [],
  lost_disks: Size = 0,  // destroyed or wiped, but not retired
}

// How far a run had got when its storm ended.
pub data Healing { saved: Int, next_ticket: Ticket }

pub fn Studio.new(setup: Setup, take rng: Rng) -> Studio {
  require setup.copies <= setup.nodes

  cluster = Cluster(setup.nodes, least_copies: setup.copies)
  var studio = Studio {
    network: Network(rng),
    roster: Roster(setup.nodes),
    statuses: List.filled(setup.nodes, Status.running),
    narrators: Narrators(cluster.coordinator.chain),
    audit: Audit(cluster.coordinator.chain, least_copies: setup.copies),
    cluster,
  }

  studio.note_order()
  studio
}

pub fn Studio.upload(edit self, id: TakeId) {
  @timeline.push(timelines.upload(@now, id))
  @narrators.upload(Take.made_up(id), @now)
  @submit_requests()
}

pub fn Studio.read(edit self, reader: NarratorId, id: TakeId, first_asked: DiskId? = none) {
  @timeline.push(timelines.read(@now, @roster, reader, id, first_asked))
  @narrators.read(reader, id, first_asked)
  @submit_requests()
}

// Ends a storm. The letters in flight keep their delays.
pub fn Studio.heal(edit self) {
  @network.conditions = Conditions {}
  @healing = Healing { saved: @tally.saved, next_ticket: @cluster.next_ticket }
}

// Lets time pass.
pub fn Studio.wait(edit self, length: Duration) {
  end = @now + length
  loop {
    if @network.next_by(min(@next_tick, end)) is some(arrival) {
      @now = arrival.at
      @deliver(arrival.ticket)
      if arrival.is_last { @cluster.discard(arrival.ticket) }
    } else if @next_tick <= end {
      @now = @next_tick
      @next_tick += tick_interval
      @tick()
    } else {
      @now = end
      return
    }
  }
}

fn Studio.tick(edit self) {
  for number in 0..@roster.current_disks.size {
    node = @roster.current_disks[number]
    if @statuses[node].is_up {
      @cluster.tick_node(node)
      @follow_up(node)
    }
  }

  @cluster.tick_coordinator()
  @follow_up(none)
  @submit_requests()
}
