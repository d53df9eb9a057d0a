// Why one up-to-date node is enough. Each function here takes any Cluster, whatever has happened to
// it, and plays out a calm spell in which only one node and the coordinator hear each other. The
// command doesn't call them: they're here for their claims.
import ./chains { DiskId }
import ./clusters { Cluster, Request }
import ./coordination { max_silent_ticks }
import ./mail { Letter, Read }
import ./worlds

// The node is up to date, and hasn't been wiped or retired, though it may be waiting to retire.
pub spec fn is_survivor(cluster: Cluster, node: DiskId) -> Bool {
  cluster.world().is_up_to_date(node) and not cluster.coordinator.has_dismissed(node)
}

// However few of the others are left, one up-to-date node gives out any acknowledged take.
pub fn read_from_survivor(edit cluster: Cluster, node: DiskId, wanted: Read) {
  proved require is_survivor(cluster, node), cluster.record.acknowledged.has(wanted.id)
  claim (old cluster).world().audio_on(node, wanted.id) is some(audio)
    and cluster.is_carrying(:answer(:found(wanted, audio)))

  proof worlds.up_to_date_node_has(cluster.world(), node, wanted.id)
  outlast_the_others(edit cluster, node)
  exchange_heartbeat(edit cluster, node)
  prove cluster.coordinator.chain.members.last()?.node == node
  prove cluster.nodes[node].id == node and cluster.nodes[node].is_caught_up()
  request = Request.read(node, wanted)
  cluster.submit(request)
  cluster.deliver(ticket_of(cluster, letter => letter == request.letter()) else return)
}

// If the node was removed, the first heartbeat only lets it back in.
pub fn count_as_copy(edit cluster: Cluster, node: DiskId) {
  proved require is_survivor(cluster, node)
  claim cluster.coordinator.chain.counts_as_copy(node)

  exchange_heartbeat(edit cluster, node)
  exchange_heartbeat(edit cluster, node)
}

// The node is still a survivor, and its disk has lost nothing.
spec fn carries_on(cluster: Cluster, earlier: Cluster, node: DiskId) -> Bool {
  is_survivor(cluster, node)
    and node < cluster.nodes.size
    and node < earlier.nodes.size
    and cluster.nodes[node].shelf.follows(earlier.nodes[node].shelf)
}

fn outlast_the_others(edit cluster: Cluster, node: DiskId) {
  proved require is_survivor(cluster, node)
  claim carries_on(cluster, old cluster, node)
  claim every other: DiskId { other == node or not cluster.coordinator.chain.has(other) }

  for ticks in 0..max_silent_ticks + 1 {
    invariant carries_on(cluster, old cluster, node)
    invariant every other: DiskId {
      if other != node and cluster.coordinator.chain.has(other) {
        ticks <= cluster.coordinator.silence(other) and ticks <= max_silent_ticks
      }
    }

    send_heartbeat(edit cluster, node)
    cluster.tick_coordinator()
  }
}

// The node's heartbeat reaches the coordinator, and the answer gets back.
fn exchange_heartbeat(edit cluster: Cluster, node: DiskId) {
  proved require is_survivor(cluster, node)
  claim carries_on(cluster, old cluster, node) and is_only_one_heard(cluster, old cluster, node)
  claim cluster.nodes[node].chain == cluster.coordinator.chain
    and cluster.nodes[node].has_checked_in
  claim if (old cluster).nodes[node].chain == (old cluster).coordinator.chain {
    cluster.coordinator.chain.counts_as_copy(node)
  }

  send_heartbeat(edit cluster, node)
  hear_order(edit cluster, node)
}

spec fn is_only_one_heard(cluster: Cluster, earlier: Cluster, node: DiskId) -> Bool {
  cluster.coordinator.chain.has(node) and every other: DiskId {
    if other != node and cluster.coordinator.chain.has(other) {
      earlier.coordinator.chain.has(other)
        and cluster.coordinator.silence(other) == earlier.coordinator.silence(other)
    }
  }
}

spec fn is_answered(cluster: Cluster, node: DiskId) -> Bool {
  node < cluster.nodes.size and any _, letter in cluster.in_flight {
    letter.announces(cluster.coordinator.chain, node, cluster.nodes[node].boot)
  }
}

fn send_heartbeat(edit cluster: Cluster, node: DiskId) {
  proved require is_survivor(cluster, node)
  claim carries_on(cluster, old cluster, node) and is_only_one_heard(cluster, old cluster, node)
  claim is_answered(cluster, node)
  claim if (old cluster).nodes[node].chain == (old cluster).coordinator.chain {
    cluster.coordinator.chain.counts_as_copy(node)
  }

  cluster.tick_node(node)
  heartbeat = cluster.nodes[node].heartbeat()
  prove cluster.nodes[node].id == node
  cluster.deliver(ticket_of(cluster, letter => letter == heartbeat) else return)
}

fn hear_order(edit cluster: Cluster, node: DiskId) {
  proved require is_survivor(cluster, node), is_answered(cluster, node)
  claim carries_on(cluster, old cluster, node)
    and identical(cluster.coordinator, (old cluster).coordinator)
  claim cluster.nodes[node].chain == cluster.coordinator.chain
    and cluster.nodes[node].has_checked_in

  chain = cluster.coordinator.chain
  boot = cluster.nodes[node].boot
  cluster.deliver(ticket_of(cluster, letter => letter.announces(chain, node, boot)) else return)
  prove identical(cluster.coordinator, (old cluster).coordinator)
  prove cluster.world().is_right(cluster.nodes[node])
  prove cluster.coordinator.has_announced(cluster.nodes[node].chain)
}

fn ticket_of(cluster: Cluster, is_wanted: fn(Letter) -> Bool) -> clusters.Ticket? {
  for ticket, letter in cluster.in_flight {
    if is_wanted(letter) { return ticket }
  }

  none
}
