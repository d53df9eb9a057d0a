// What's true of every Cluster, and so after any series of steps, with any number of nodes.
import ./chains { DiskId, Epoch }
import ./clusters { Cluster }
import ./studios { Studio }
import ./survivors
import ./takes { Take, TakeId }
import ./worlds

pub proof fn every_member_stores_a_take_before_it_is_acknowledged(cluster: Cluster) {
  claim every _, letter in cluster.in_flight {
    if letter is :answer(:saved(id, epoch)) {
      epoch < cluster.coordinator.history.size
        and every member in cluster.coordinator.history[epoch].members {
          member.node < cluster.nodes.size and cluster.nodes[member.node].shelf.audio.has(id)
        }
    }
  }
}

// This holds even if two recordings were given that name.
pub proof fn every_member_stores_the_same_bytes(cluster: Cluster) {
  claim every _, letter in cluster.in_flight {
    if letter is :answer(:saved(id, epoch)) {
      members = cluster.world().members(epoch)
      every a in members {
        every b in members {
          cluster.world().audio_on(a.node, id) == cluster.world().audio_on(b.node, id)
        }
      }
    }
  }
}

// So what's said below of `first_saves` covers every acknowledgment, even one that was then lost.
pub proof fn the_coordinator_remembers_every_acknowledgment(cluster: Cluster) {
  claim every id, epoch in cluster.record.acknowledged { cluster.coordinator.has_saved(id, epoch) }
  claim every _, letter in cluster.in_flight {
    if letter is :answer(:saved(id, epoch)) { cluster.coordinator.has_saved(id, epoch) }
  }
}

pub proof fn every_copy_has_every_acknowledged_take(cluster: Cluster) {
  claim every id, _ in cluster.coordinator.first_saves {
    every member in cluster.coordinator.chain.members {
      if member.is_copy {
        member.node < cluster.nodes.size and cluster.nodes[member.node].shelf.audio.has(id)
      }
    }
  } by {
    worlds.copy_has(cluster.world(), member, id)
  }
}

// This doesn't depend on whom the coordinator counts. Cluster claims that such a node stays so.
pub proof fn an_up_to_date_node_has_every_acknowledged_take(cluster: Cluster, node: DiskId) {
  require cluster.world().is_up_to_date(node)
  claim every id, _ in cluster.coordinator.first_saves {
    cluster.world().audio_on(node, id) is some(audio)
      and cluster.record.uploaded.has(Take { id, audio })
  } by {
    worlds.up_to_date_node_has(cluster.world(), node, id)
  }
}

pub proof fn every_copy_is_up_to_date(cluster: Cluster) {
  claim every member in cluster.coordinator.chain.members {
    if member.is_copy { cluster.world().is_up_to_date(member.node) }
  } by {
    worlds.copy_is_up_to_date(cluster.world(), member)
  }
}

pub proof fn a_first_acknowledgment_has_enough_copies(cluster: Cluster) {
  claim every id, epoch in cluster.coordinator.first_saves {
    members = cluster.world().members(epoch)
    members.count(member => member.is_copy) >= cluster.coordinator.least_copies
      and every member in members { cluster.world().audio_on(member.node, id) is not none }
  }
}

// Whichever nodes are destroyed or wiped, if they're too few, another is up to date and hasn't
// retired. So it has every acknowledged take, and `read_from_survivor` gets any of them from it.
pub proof fn too_few_losses_leave_a_survivor(cluster: Cluster, destroyed: [DiskId]) {
  require destroyed.size + cluster.coordinator.wiped.size < cluster.coordinator.least_copies
  require not cluster.coordinator.first_saves.is_empty()
  claim any node: DiskId {
    not destroyed.has(node) and survivors.is_survivor(cluster, node)
  }

  keepers = cluster.coordinator.keepers
  losses = destroyed + cluster.coordinator.wiped.keys()
  if keepers.all(keeper => losses.has(keeper.node)) {
    pigeonhole(keepers, keeper => keeper.node, losses)
  }
}

// Cluster claims that a node retires only with enough successors, and that its roll call was new
// to every node when it was asked. So each of them has run since.
pub proof fn a_successor_has_heard_the_roll_call(cluster: Cluster, node: DiskId) {
  claim every member in cluster.coordinator.successors(node) {
    cluster.coordinator.asked.get(node) is some(roll_call)
      and cluster.world().roll_call_heard_by(member.node) >= roll_call
  }
}

// Cluster claims that it stays retired.
pub proof fn a_retired_node_is_not_in_the_chain(cluster: Cluster) {
  claim every node in cluster.coordinator.retired { not cluster.coordinator.chain.has(node) }
}

// No late letter can make a node answer reads before it has every take that was saved while it was
// away. `Node.receive` claims that it answers only if it `serves_reads`.
pub proof fn a_returning_node_answers_only_once_it_has_caught_up(cluster: Cluster, node: DiskId) {
  require node < cluster.nodes.size, cluster.nodes[node].serves_reads()
  claim every id: TakeId, epoch: Epoch {
    if cluster.coordinator.has_saved(id, epoch)
        and epoch <= cluster.record.started_in(node, cluster.nodes[node].boot) {
      cluster.nodes[node].shelf.has(id)
    }
  } by {
    worlds.returned_node_has(cluster.world(), node, id, epoch)
  }
}

// Only a read that was sent before the acknowledgment came can be told that there's no such take.
pub proof fn no_saved_take_is_denied(cluster: Cluster) {
  claim every _, letter in cluster.in_flight {
    if letter is :answer(:no_such_take(request)) { cluster.record.early_reads.has(request) }
  }
}

pub proof fn a_read_gets_what_was_uploaded(cluster: Cluster) {
  claim every _, letter in cluster.in_flight {
    if letter is :answer(:found(request, audio)) {
      cluster.record.uploaded.has(Take { id: request.id, audio })
    }
  }
}

// A Shelf has each id once, so with this, retries can't make a second take under any name.
pub proof fn nodes_hold_only_what_was_uploaded(cluster: Cluster) {
  claim every node in cluster.nodes {
    every id, audio in node.shelf.audio { cluster.record.uploaded.has(Take { id, audio }) }
  }
}

// The bytes that were uploaded are the ones that were acknowledged, that every copy holds and that
// every read gets.
pub proof fn a_take_has_the_same_bytes_everywhere(cluster: Cluster, recording: Take) {
  require cluster.record.has_only(recording)
  claim every _, letter in cluster.in_flight {
    if letter is :answer(:saved(id, epoch)) and id == recording.id {
      every member in cluster.world().members(epoch) {
        cluster.world().audio_on(member.node, id) == recording.audio
      }
    }
  }

  claim every member in cluster.coordinator.chain.members {
    if member.is_copy and cluster.record.acknowledged.has(recording.id) {
      cluster.world().audio_on(member.node, recording.id) == recording.audio
    }
  }

  claim every _, letter in cluster.in_flight {
    if letter is :answer(:found(request, audio)) and request.id == recording.id {
      audio == recording.audio
    }
  }

  every_member_stores_a_take_before_it_is_acknowledged(cluster)
  every_copy_has_every_acknowledged_take(cluster)
  nodes_hold_only_what_was_uploaded(cluster)
}

// So the guarantee above covers every take of every storm and story.
pub proof fn simulated_narrators_never_reuse_a_name(studio: Studio, recording: Take) {
  require studio.cluster.record.uploaded.has(recording)
  claim studio.cluster.record.has_only(recording)
}

// So however often it's wiped, one node is never two of a take's copies, or two successors.
pub proof fn no_name_is_in_the_chain_twice(studio: Studio) {
  claim every a, first in studio.cluster.coordinator.chain.members {
    every b, second in studio.cluster.coordinator.chain.members {
      a == b or studio.roster.owners[first.node] != studio.roster.owners[second.node]
    }
  }
}
