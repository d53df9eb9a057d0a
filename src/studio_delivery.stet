// How letters get from a studio's cluster to its network, and on to whoever they're for.
part of studios

fn Studio.submit_requests(edit self) {
  requests = @narrators.requests(@now)
  prove every request in requests {
    if request is :upload(_, recording) { recording.is_made_up() }
  }

  for request in requests {
    @cluster.submit(request)
    @follow_up(none)
  }
}

fn Studio.deliver(edit self, ticket: Ticket) {
  match @cluster.in_flight[ticket] {
    :to_node(node, message) => {
      status = @statuses[node]
      if status is :running or (status is :cut_off and message is not :announcement(_)) {
        @cluster.deliver(ticket)
        @follow_up(node)
      }
    }
    :to_coordinator(_) => {
      @cluster.deliver(ticket)
      @follow_up(none)
    }
    :order_for_narrators(chain) => @narrators.hear_order(chain)
    :answer(answer) => {
      heard = copy answer
      @cluster.deliver(ticket)
      @hear_answer(heard)
    }
  }
}

// Acts on any new order, retirement or letter, so call it after each step of the cluster that can
// post a letter. `actor` is the node that took the step, if a node did.
fn Studio.follow_up(edit self, actor: DiskId?) {
  if @cluster.coordinator.chain.epoch != @noted_epoch { @note_order() }
  if @cluster.coordinator.retired.size != @switched_off { @switch_off_retired() }
  @send_letters(actor)
}

// Gives the network the letters that the last step posted.
fn Studio.send_letters(edit self, actor: DiskId?) {
  is_cut_off = actor is some(node) and @statuses[node] is :cut_off
  for ticket in @next_unsent..@cluster.next_ticket {
    @audit.see(@cluster.nodes, actor, @cluster.in_flight[ticket])
    is_blocked = is_cut_off and @cluster.in_flight[ticket] is :to_coordinator(_)
    if is_blocked or not @network.send(ticket, @now) { @cluster.discard(ticket) }
  }

  @next_unsent = @cluster.next_ticket
}

fn Studio.hear_answer(edit self, answer: Answer) {
  if not @narrators.hear_answer(answer, @now) { return }
  match answer {
    :saved(id, _) => {
      @tally.saved += 1
      @last_acknowledged = id
    }
    :found(_, _) => @tally.found += 1
    :no_such_take(_) => @tally.not_found += 1
  }

  @timeline.push(timelines.answer(@now, answer))
  @submit_requests()
}

fn Studio.note_order(edit self) {
  @noted_epoch = @cluster.coordinator.chain.epoch
  @timeline.push(timelines.new_order(@now, @roster, @cluster.coordinator.chain))
}
