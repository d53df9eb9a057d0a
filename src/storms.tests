import ./plays { summary_line }

type Few = Int where 1 <= it <= 5
type Doublings = Int where 0 <= it <= 20

const defaults = Settings { setup: Setup {} }

fn expect_all_kept(settings: Settings) {
  studio = run(settings)
  expect studio.audit.violations.keys() == []
  expect studio.is_settled()
  expect studio.tally.saved == studio.narrators.uploads_made
    and studio.tally.found >= settings.takes

  survivors = studio.cluster.nodes.filter(node => studio.statuses[node.id] is :running)
  coordinator = studio.cluster.coordinator
  lapsed = coordinator.asked.count((node, _) => studio.statuses[node] is :destroyed)
  expect coordinator.retiring == [] and coordinator.retired.size + lapsed == settings.retire
  expect survivors.size == settings.setup.nodes + lapsed
  for node in survivors {
    expect node.shelf.ids.size == settings.takes
    expect node.shelf.ids.all(id => node.shelf.get(id) == takes.Take.made_up(id))
  }
}

test "the rules hold through a storm" (seed: Int, nodes: Few) {
  expect_all_kept(Settings { seed, setup: Setup { nodes }, takes: 30, duration: 15s, faults: 10 })
}

test "the rules hold through a storm, however many copies a take needs" (
  seed: Int,
  a: Few,
  b: Few,
) {
  setup = Setup { nodes: max(a, b), copies: min(a, b) }
  expect_all_kept(Settings { seed, setup, takes: 20, duration: 10s, faults: 8 })
}

test "the rules hold while nodes retire" (seed: Int, a: Few, b: Few, retire: Few, late: Percent) {
  settings = Settings { seed, setup: Setup { nodes: max(a, b), copies: min(a, b) }, retire, late }
  expect_all_kept(Settings { ..settings, takes: 10, duration: 6s, faults: 12 })
}

test "the rules hold on any network" (
  seed: Int,
  nodes: Few,
  loss: Percent,
  repeat: Percent,
  late: Percent,
) {
  setup = Setup { nodes }
  expect_all_kept(Settings { seed, setup, loss, repeat, late, takes: 10, duration: 8s, faults: 4 })
}

// Every storm leaves an up-to-date node and then heals, so none may be reported as broken.
test "a chain recovers however long the storm's letters take" (
  seed: Int,
  nodes: Few,
  takes: Few,
  late: Percent,
  doublings: Doublings,
) {
  setup = Setup { nodes }
  expect_all_kept(Settings { seed, setup, takes, late, delay: 1ms * 2.pow(doublings) })
}

test "a chain recovers after the last late heartbeat of a destroyed node" {
  expect_all_kept(Settings { ..defaults, seed: 62, takes: 4, delay: 300ms, late: 100 })
}

test "the rules hold while nodes catch up on many pages" {
  expect_all_kept(Settings { ..defaults, seed: each(1..=3), takes: 600, duration: 20s, faults: 12 })
}

test "a storm has every kind of fault but a wipe, and its seed repeats it" {
  studio = run(defaults)
  expect Event.all.all(event => studio.tally.events.has(event) == (event is not :wipe))
  expect studio.network.lost > 0 and studio.network.repeated > 0 and studio.narrators.retries() > 0
  expect studio.tally.not_found > 0 and studio.narrators.uploads_made > 100
  expect run(defaults).timeline == studio.timeline
  expect run(Settings { ..defaults, seed: 2 }).timeline != studio.timeline
}

test "most uploads are acknowledged while the storm is still blowing" {
  expect storm(Settings { ..defaults, seed: each(1..=3) }).tally.saved > 80
}

test "repeated letters don't multiply down a long chain" {
  setup = Setup { nodes: 30 }
  studio = run(Settings { setup, repeat: 100, loss: 0, faults: 0, takes: 5, duration: 3s })
  expect studio.is_settled() and studio.network.sent < 10_000
}

test "the summary counts the acknowledgments that the timeline has during the storm" (
  seed: Int,
  loss: Percent,
  repeat: Percent,
) {
  settings = Settings { ..defaults, seed, loss, repeat, takes: 30, duration: 3s, faults: 2 }
  studio = run(settings)
  heard = studio.timeline.filter(entry => entry.text.ends_with("is acknowledged"))
  during = heard.count(entry => entry.at <= settings.duration)
  expect summary_line(studio, "uploads")
    == "uploads   {heard.size} made, {heard.size} acknowledged, {during} during the storm"
}

test "the summary counts each of the storm's messages that would arrive after the run" (
  seed: Int,
  loss: Percent,
  repeat: Percent,
  doublings: Doublings,
) {
  delay = 1ms * 2.pow(doublings)
  settings = Settings {
    ..defaults,
    seed,
    loss,
    repeat,
    delay,
    late: 20,
    takes: 5,
    duration: 3s,
    faults: 2,
  }

  posted = storm(settings).cluster.next_ticket
  studio = run(settings)
  var network = copy studio.network, to_come = Set<Size>()
  while network.next_by(network.last_due) is some(arrival) {
    if arrival.ticket < posted { to_come.add(arrival.ticket) }
  }

  rest = if to_come.is_empty() { "" } else { ", {to_come.size.with_commas()} still on their way" }
  expect summary_line(studio, "messages")?.cut_text(" repeated").1 == rest
}
