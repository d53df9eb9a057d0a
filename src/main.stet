// The command. It exits with 1 if a run goes wrong, and with 2 if it's asked for something invalid.
import cli
import io
import system
import ./reports
import ./setups { Count, Setup }
import ./stories
import ./storms { Settings }
import ./studios { Studio }

// Simulates a chain of storage nodes that keep narrators' takes through crashes and rejoins.
type Command =
  | run(Settings)                 // run a random storm of faults, and sum it up
  | trace(Settings)               // the same, and list all that happened
  | sweep(runs: Count, Settings)  // run many storms, counting up from the seed
  | play(story: cli.File, Stage)  // run the steps in a file

data Stage {
  seed: Int = 1,  // decides how long each message takes
  setup: Setup,
  answers: Bool,  // print only the answers, the retirements and how it ended
}

Command is cli.Cli

fn Command.setup(self) -> Setup {
  match self {
    :run(settings) | :trace(settings) | :sweep(_, settings) => settings.setup
    :play(_, stage) => stage.setup
  }
}

// How much of a run is printed. The timeline is followed by the summary.
type View = summary | timeline | answers

fn print_lines(lines: [Text]) {
  for line in lines { Console.print(line) }
}

// A storm always leaves an up-to-date node, so it also has to end with everything answered.
fn storm_problems(studio: Studio) -> List<Text> {
  var problems = reports.broken_rules(studio)
  if not studio.is_settled() { problems.push("the chain didn't recover after the storm") }
  problems
}

fn has_passed(studio: Studio) -> Bool { storm_problems(studio).is_empty() }

// Prints how a run went, and returns the exit code.
fn report(studio: Studio, problems: [Text], view: View) -> u8 {
  print_lines(match view {
    :summary => reports.summary(studio, problems)
    :timeline => reports.timeline(studio) + [""] + reports.summary(studio, problems)
    :answers => reports.answers(studio) + reports.verdict(studio, problems)
  })

  if problems.is_empty() { 0 } else { 1 }
}

fn run_storm(settings: Settings, view: View) -> u8 {
  studio = storms.run(settings)
  report(studio, storm_problems(studio), view)
}

fn sweep(runs: Count, settings: Settings) -> u8 {
  last_seed = settings.seed.checked_add(runs - 1)
    else return cli.report(cli.invalid("keeper", "--seed is too large for that many runs"))

  var failures = 0
  for seed in settings.seed..=last_seed {
    if not has_passed(storms.run(Settings { ..settings, seed })) {
      Console.print("seed {seed} failed")
      failures += 1
    }
  }

  Console.print("{runs.with_noun("run", "runs")}, {failures} failed")
  if failures == 0 { 0 } else { 1 }
}

fn play(path: Path, stage: Stage) -> u8 {
  story = io.read_text(path) catch e { return io.report(2, "keeper: {e}") }
  studio = stories.play(story, stage.setup, stage.seed) catch e {
    return io.report(2, "keeper: line {e.number}: {system.unquoted_line(e.problem)}")
  }

  report(studio, reports.broken_rules(studio), if stage.answers { :answers } else { :timeline })
}

fn main() -> u8 {
  command = cli.read<Command>("keeper") catch e { return cli.report(e) }

  // As a `where` on Setup, this would be reported ahead of a mistake in one of the later options.
  setup = command.setup()
  if setup.copies > setup.nodes {
    return cli.report(cli.invalid("keeper", "--copies is above --nodes"))
  }

  match command {
    :run(settings) => run_storm(settings, :summary)
    :trace(settings) => run_storm(settings, :timeline)
    :sweep(runs, settings) => sweep(runs, settings)
    :play(story, stage) => play(story.path(), stage)
  }
}
