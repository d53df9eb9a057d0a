// How letters get from a studio's cluster to its network, and on to whoever they're for.
part of studios

fn Studio.submit_requests(edit self) {
  requests = @narrators.requests(@now)
  prove every request in requests {
    if request is :upload(_, recording) { recording.is_made_up() }
  }

  for request in requests { @act(none, (edit cluster) => cluster.submit(request)) }
}

fn Studio.deliver(edit self, ticket: Ticket) {
  match @cluster.in_flight[ticket] {
    :to_node(node, message) => {
      status = @statuses[node]
      if status is :running or (status is :cut_off and message is not :announcement(_)) {
        @act(node, (edit cluster) => cluster.deliver(ticket))
      }
    }
    :to_coordinator(_) => @act(none, (edit cluster) => cluster.deliver(ticket))
    :order_for_narrators(chain) => @narrators.hear_order(chain)
    :answer(answer) => {
      heard = copy answer
      @cluster.deliver(ticket)
      @hear_answer(heard)
    }
  }
}

// Takes one step of the cluster. `actor` is the node that takes it, if it's a node.
fn Studio.act(edit self, actor: NodeId?, step: fn(edit Cluster)) {
  epoch = @cluster.coordinator.chain.epoch
  retired = @cluster.coordinator.retired.size
  step(edit @cluster)
  if @cluster.coordinator.chain.epoch != epoch { @note_order() }
  if @cluster.coordinator.retired.size != retired {
    @switch_off(@cluster.coordinator.retired.keys()[retired..])
  }

  @send_letters(actor)
}

// Gives the network the letters that the last step posted.
fn Studio.send_letters(edit self, actor: NodeId?) {
  is_cut_off = actor is some(node) and @statuses[node] is :cut_off
  for ticket in @next_unsent..@cluster.next_ticket {
    @audit.see(@cluster.nodes, actor, @cluster.in_flight[ticket])
    is_blocked = is_cut_off and @cluster.in_flight[ticket] is :to_coordinator(_)
    if is_blocked or not @network.send(ticket, @now) { @cluster.discard(ticket) }
  }

  @next_unsent = @cluster.next_ticket
}

fn Studio.hear_answer(edit self, answer: Answer) {
  if not @narrators.hear_answer(answer, @now) { return }
  match answer {
    :saved(id, _) => {
      @tally.saved += 1
      @last_acknowledged = id
    }
    :found(_, _) => @tally.found += 1
    :no_such_take(_) => @tally.not_found += 1
  }

  @timeline.push(timelines.answer(@now, answer))
  @submit_requests()
}

fn Studio.note_order(edit self) {
  @timeline.push(timelines.new_order(@now, @roster, @cluster.coordinator.chain))
}
