// Why one up-to-date node is enough. Each function here takes any Cluster, whatever has happened to
// it, and plays out a calm spell in which only one node and the coordinator hear each other. The
// command doesn't call them: they're here for their claims.
import ./chains { NodeId }
import ./clusters { Cluster }
import ./mail { Letter }

// If the node was removed, the first heartbeat only lets it back in.
pub fn count_as_copy(edit cluster: Cluster, node: NodeId) {
  proved require cluster.world().is_up_to_date(node)
  claim cluster.coordinator.chain.counts_as_copy(node)

  exchange_heartbeat(edit cluster, node)
  exchange_heartbeat(edit cluster, node)
}

// The node's heartbeat reaches the coordinator, and the answer gets back.
fn exchange_heartbeat(edit cluster: Cluster, node: NodeId) {
  proved require cluster.world().is_up_to_date(node)
  claim cluster.world().is_up_to_date(node)
  claim cluster.nodes[node].chain == cluster.coordinator.chain
    and cluster.nodes[node].has_checked_in
  claim if (old cluster).nodes[node].chain == (old cluster).coordinator.chain {
    cluster.coordinator.chain.counts_as_copy(node)
  }

  send_heartbeat(edit cluster, node)
  hear_order(edit cluster, node)
}

spec fn is_answered(cluster: Cluster, node: NodeId) -> Bool {
  node < cluster.nodes.size and any _, letter in cluster.in_flight {
    letter.announces(cluster.coordinator.chain, node, cluster.nodes[node].boot)
  }
}

fn send_heartbeat(edit cluster: Cluster, node: NodeId) {
  proved require cluster.world().is_up_to_date(node)
  claim cluster.world().is_up_to_date(node) and is_answered(cluster, node)
  claim if (old cluster).nodes[node].chain == (old cluster).coordinator.chain {
    cluster.coordinator.chain.counts_as_copy(node)
  }

  cluster.tick_node(node)
  heartbeat = cluster.nodes[node].heartbeat()
  prove cluster.nodes[node].id == node
  cluster.deliver(ticket_of(cluster, letter => letter == heartbeat) else return)
}

fn hear_order(edit cluster: Cluster, node: NodeId) {
  proved require cluster.world().is_up_to_date(node), is_answered(cluster, node)
  claim cluster.world().is_up_to_date(node)
    and identical(cluster.coordinator, (old cluster).coordinator)
  claim cluster.nodes[node].chain == cluster.coordinator.chain
    and cluster.nodes[node].has_checked_in

  chain = cluster.coordinator.chain
  boot = cluster.nodes[node].boot
  cluster.deliver(ticket_of(cluster, letter => letter.announces(chain, node, boot)) else return)
  prove identical(cluster.coordinator, (old cluster).coordinator)
  prove cluster.world().is_right(cluster.nodes[node])
  prove cluster.coordinator.has_announced(cluster.nodes[node].chain)
}

fn ticket_of(cluster: Cluster, is_wanted: fn(Letter) -> Bool) -> clusters.Ticket? {
  for ticket, letter in cluster.in_flight {
    if is_wanted(letter) { return ticket }
  }

  none
}
