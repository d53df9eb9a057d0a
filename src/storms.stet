// A random run. Narrators upload and read through a storm of faults. Then the network heals, the
// nodes come back, and every take is read once more.
import cli
import random { Rng }
import ./chains { DiskId }
import ./networks { Conditions, Delay, Percent }
import ./setups { Count, Setup }
import ./statuses { Event }
import ./studios { Studio }
import ./takes { TakeId }

pub data Settings {
  seed: Int = 1,  // the same seed and options give the same run
  setup: Setup,
  narrators: Count = 3,   // how many narrators there are
  takes: Size = 100,      // how many takes they upload in all
  duration: Delay = 60s,  // how long the storm lasts, in simulated time
  faults: Size = 20,      // how many times a node crashes, is cut off or is destroyed
  retire: Size = 0,       // how many times a node is asked to retire, and a blank one is added
  loss: Percent = 10,     // the percentage of messages that are lost
  repeat: Percent = 5,    // the percentage that arrive twice
  late: Percent = 2,      // the percentage that take 100 times as long
  delay: Delay = 20ms,    // the longest that any other message takes
}

pub Settings is cli.Cli

const takes_per_chapter = 3
const longest_outage = 4s
const rejoining_time = 200ms  // about how long a node takes to get back in and catch up

// Takes and faults are numbered from 0.
type Cue = upload(Size) | read(Size) | strike(Size) | repair(Size) | ask_victim(Size) | retire

pub fn run(settings: Settings) -> Studio {
  var studio = storm(settings)
  studio.heal()
  studio.settle()
  for number in 0..settings.takes { studio.read(0, settings.take_id(number)) }
  studio.finish()
  studio
}

fn storm(settings: Settings) -> Studio {
  var rng = random.stream(settings.seed, 0), victims = Map<Size, DiskId>()
  var studio = Studio(settings.setup, random.stream(settings.seed, 1))
  studio.network.conditions = Conditions {
    loss: settings.loss,
    repeat: settings.repeat,
    late: settings.late,
    max_delay: settings.delay,
  }

  for (at, cue) in plan(settings, edit rng) {
    studio.wait(at - studio.now)
    match cue {
      :upload(number) => studio.upload(settings.take_id(number))
      :read(number) => studio.read(rng.below(settings.narrators), settings.take_id(number))
      :strike(fault) => if strike(edit studio, edit rng) is some(node) { victims[fault] = node }
      :repair(fault) => if edit victims.get(fault) is some(node) {
        node = repair(edit studio, node)
      }
      :ask_victim(fault) => if victims.get(fault) is some(node)
          and studio.last_acknowledged is some(id) {
        studio.read(rng.below(settings.narrators), id, first_asked: node)
      }
      :retire => replace_a_node(edit studio, edit rng)
    }
  }

  studio.wait(settings.duration - studio.now)
  studio
}

fn plan(settings: Settings, edit rng: Rng) -> List<(Duration, Cue)> {
  var cues = List<(Duration, Cue)>()
  end = settings.duration
  upload_times = List.filled_by(settings.takes, _ => up_to(end, edit rng)).sorted()
  for number, at in upload_times {
    cues.push((at, :upload(number)))

    // One read races the upload, and another comes at any time, perhaps before it.
    cues.push((min(at + up_to(1s, edit rng), end), :read(number)))
    cues.push((up_to(end, edit rng), :read(number)))

    // An anxious narrator uploads it again, whether or not it was acknowledged.
    if rng.below(10) == 0 { cues.push((at + up_to(end - at, edit rng), :upload(number))) }
  }

  for fault in 0..settings.faults {
    at = up_to(end, edit rng)
    repaired_at = min(at + up_to(longest_outage, edit rng), end)
    cues.push((at, :strike(fault)))
    cues.push((repaired_at, :repair(fault)))

    // Narrators who know the order never ask a node that's behind, which would leave rules 3 and 4
    // untried. So a mistaken one asks the victim for the newest take: while it's still away, as it
    // returns, and while it catches up.
    for offset in [-rejoining_time, 0s, up_to(rejoining_time, edit rng)] {
      cues.push((min(max(repaired_at + offset, at), end), :ask_victim(fault)))
    }
  }

  for _ in 0..settings.retire { cues.push((up_to(end, edit rng), :retire)) }

  cues.sort_by(((at, _)) => at)
  cues
}

fn up_to(limit: Duration, edit rng: Rng) -> Duration {
  Duration.from_ms(rng.between(0, limit.ms()))
}

// The narrators take turns.
fn Settings.take_id(self, number: Size) -> TakeId {
  turn = number / @narrators
  TakeId {
    narrator: number % @narrators,
    chapter: turn / takes_per_chapter + 1,
    number: turn % takes_per_chapter + 1,
  }
}

// Returns the node that it struck, or none if no node was running.
fn strike(edit studio: Studio, edit rng: Rng) -> DiskId? {
  // A tail that's removed without knowing it is the hardest case for rule 3, and would be rare if
  // it were left to chance.
  tail = studio.cluster.coordinator.chain.members.last()?.node
  if rng.below(6) == 0 and tail is some(node) and studio.statuses[node] is :running {
    studio.inflict(:cut, node)
    return node
  }

  all = studio.cluster.nodes.map(node => node.id)
  victim = try rng.choice(all.filter(node => studio.statuses[node] is :running))
  event: Event = match rng.below(5) {
    0 if has_another_copy(studio, victim) => :destroy
    1 => :cut
    else => :crash
  }

  studio.inflict(event, victim)
  victim
}

// The spec promises nothing once the last up-to-date node is gone, so a storm spares its disk. A
// node that's waiting to retire won't do, as the victim may already have shown that it's running.
fn has_another_copy(studio: Studio, node: DiskId) -> Bool {
  studio.cluster.coordinator.chain.members.any(member => {
    member.is_copy and member.node != node and studio.is_staying(member.node)
  })
}

fn replace_a_node(edit studio: Studio, edit rng: Rng) {
  staying = studio.remaining().filter(node => studio.is_staying(node))
  studio.ask_to_retire(rng.choice(staying) else panic("a storm leaves a node that's staying"))
  studio.add_node()
}

// Returns the node that now runs in that one's place.
fn repair(edit studio: Studio, node: DiskId) -> DiskId {
  match studio.statuses[node] {
    :crashed => studio.inflict(:restart, node)
    :cut_off => studio.inflict(:reconnect, node)
    :destroyed => {
      studio.add_node()
      return studio.statuses.size - 1
    }
    :retired => {}  // It was replaced when it was asked.
    :running | :crashed_and_cut_off =>
      panic("a node is repaired once for each time that it's struck")
  }

  node
}
