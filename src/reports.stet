// What's printed about a finished run.
import ./names { node_name, order_text, take_name }
import ./studios { Studio, Tally }

pub fn timeline(studio: Studio) -> List<Text> {
  studio.timeline.map(entry => "{seconds(entry.at).pad_start(8)}  {entry.text}")
}

// What the narrators were told and who retired, in order.
pub fn answers(studio: Studio) -> List<Text> {
  studio.timeline.filter(entry => entry.is_answer).map(entry => entry.text)
}

pub fn broken_rules(studio: Studio) -> List<Text> {
  studio.audit.violations.map(violation => violation.text(studio.roster))
}

// `problems` is all that went wrong in the run.
pub fn summary(studio: Studio, problems: [Text]) -> List<Text> {
  narrators = studio.narrators
  tally = studio.tally
  chain = studio.cluster.coordinator.chain
  order = order_text(studio.roster, chain)
  var lines: List<Text> = [
    "time      {seconds(studio.now)} simulated",
    "messages  {messages(studio)}",
    "faults    {faults(tally)}",
    "uploads   {uploads(studio)}",
  ]

  if studio.audit.fewest_copies is some(copies) and narrators.longest_upload is some(time) {
    lines.push("saves     on {copies.with_noun("copy", "copies")} or more, within {seconds(time)}")
  }

  lines += [
    "reads     " + counts([
      (narrators.reads_made, "made"),
      (tally.found, "found"),
      (tally.not_found, "not found"),
    ]),
    "retries   {narrators.retries().with_commas()}",
    "chain     {order}, after {(chain.epoch - 1).with_noun("change", "changes")}",
    "disks     {disks(studio)}",
  ]

  lines + verdict(studio, problems)
}

// The last lines of the summary, which say whether all went well.
pub fn verdict(studio: Studio, problems: [Text]) -> List<Text> {
  var lines = problems.map(problem => "BROKEN    {problem}")
  if problems.is_empty() { lines.push("audit     no rule was broken") }
  lines += unreadable_takes(studio)
  lines += studio.cluster.coordinator.retiring.map(
    node => "retiring  {node_name(studio.roster, node)}"
  )
  unanswered = studio.narrators.unanswered()
  if unanswered > 0 {
    lines.push("waiting   {unanswered.with_noun("request", "requests")} had no answer")
  }

  lines
}

// With no up-to-date node left, no take can be read again, even if it's on a disk.
fn unreadable_takes(studio: Studio) -> List<Text> {
  if not studio.survivors().is_empty() { return [] }
  remaining = studio.remaining()
  studio.cluster.coordinator.first_saves.map((id, _) => {
    is_held = remaining.any(node => studio.cluster.nodes[node].shelf.has(id))
    if is_held { "stranded  {take_name(id)}" } else { "lost      {take_name(id)}" }
  })
}

fn counts(items: [(Int, Text)]) -> Text {
  items.map(((count, label)) => "{count.with_commas()} {label}").join(", ")
}

fn messages(studio: Studio) -> Text {
  network = studio.network
  text = counts([(network.sent, "sent"), (network.lost, "lost"), (network.repeated, "repeated")])
  healing = studio.healing else return text
  late = network.on_their_way(before: healing.next_ticket)
  if late == 0 { text } else { "{text}, {late.with_commas()} still on their way" }
}

fn uploads(studio: Studio) -> Text {
  text = counts([(studio.narrators.uploads_made, "made"), (studio.tally.saved, "acknowledged")])
  healing = studio.healing else return text
  "{text}, {healing.saved.with_commas()} during the storm"
}

fn faults(tally: Tally) -> Text {
  crashes = tally.events.count(event => event is :crash)
  cuts = tally.events.count(event => event is :cut)
  "{crashes} crashed, {cuts} cut off, {tally.lost_disks} destroyed"
}

fn disks(studio: Studio) -> Text {
  parts = studio.remaining().map(node => {
    held = studio.cluster.nodes[node].shelf.ids.size
    "{node_name(studio.roster, node)} has {held.with_noun("take", "takes")}"
  })

  if parts.is_empty() { "none are left" } else { parts.join(", ") }
}

fn seconds(time: Duration) -> Text { "{time.float_seconds().to_fixed(3)}s" }
