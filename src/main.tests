// These tests run the real main on a simulated machine.
import server/scenarios { CommandResult, run_command }
import ./takes

const rejoin_story: Str = embed "../stories/rejoin.txt"
const readme: Str = embed "../README.md"
const recordings = embed "../test/recorded/"
const doom_story = "upload ann/ch1/take1\nwait 1s\ndestroy n1\nread ann/ch1/take1 by bo"

// The text of a file in test/recorded/.
fn recorded(name: Str) -> Text {
  (_, bytes) = recordings.first_where(((each, _)) => each == name) else panic("no such recording")
  bytes.utf8_lossy()
}

fn with_tool(scene: fn()) {
  scenarios.run(
    main,
    autostart: false,
    files: [
      ("rejoin", rejoin_story),
      ("bad", "crash n4"),
      ("doom", doom_story),
      ("retire_twice", "retire n1\n\nwipe n1\nretire n1\n"),
      ("every_step", recorded("every_step.txt")),
      ("stranded", recorded("stranded.txt")),
      ("retire_and_wipe", recorded("retire_and_wipe.txt")),
    ],
    scene,
  )
}

test "run sums up a storm, and trace lists its events first" with scenarios {
  with_tool(() => {
    options = "--nodes 2 --takes 4 --faults 0 --duration 2s"
    summary = run_command("run {options}")
    expect summary.exit_code == 0
    expect summary.stdout.ends_with(
      "disks     n1 has 4 takes, n2 has 4 takes\naudit     no rule was broken\n"
    )

    traced = run_command("trace {options}").stdout
    expect traced.starts_with("  0.000s  chain 1 is n1 > n2\n") and traced.ends_with(summary.stdout)
    expect traced.contains("ann/ch1/take2 is acknowledged")
  })
}

test "a storm's summary says how few uploads were acknowledged during it" with scenarios {
  with_tool(() => {
    for command in ["run", "trace"] {
      result = run_command("{command} --loss 100")
      expect result.exit_code == 0
      expect result.stdout.contains("\nuploads   106 made, 106 acknowledged, 0 during the storm\n")
    }
  })
}

test "a storm's summary owns up to messages that have yet to arrive" with scenarios {
  with_tool(() => {
    for command in ["run", "trace"] {
      result = run_command("{command} --delay 1h --loss 0")
      expect result.exit_code == 0 and result.stdout.contains(" still on their way\nfaults")
      expect not run_command("{command} --late 0").stdout.contains("on their way")
    }
  })
}

test "sweep counts its runs" with scenarios {
  with_tool(() => {
    expect run_command("sweep 3 --takes 4 --duration 2s")
      == CommandResult { stdout: "3 runs, 0 failed\n" }
  })
}

test "options that are out of range are refused" with scenarios {
  with_tool(() => {
    for arguments in [
      "run --nodes 0",
      "run --narrators 0",
      "run --loss 101",
      "run --delay 0s",
      "run --retire -1",
      "play rejoin --retire 1",
      "sweep 0",
      "sweep 2 --seed 9223372036854775807",
    ] {
      result = run_command(arguments)
      expect result.exit_code == 2 and result.stdout == ""
    }
  })
}

test "--copies has to be from 1 to --nodes" with scenarios {
  with_tool(() => {
    for command in ["run --takes 4", "trace --takes 4", "sweep 1 --takes 4", "play rejoin"] {
      expect run_command("{command} --nodes 3 --copies 3").exit_code == 0
      for copies in [-1, 0, 4] {
        result = run_command("{command} --nodes 3 --copies {copies}")
        expect result.exit_code == 2 and result.stdout == "" and result.stderr.contains("--copies")
      }
    }
  })
}

test "a run that leaves a request unanswered hasn't passed" {
  var studio = storms.run(Settings { setup: Setup { nodes: 1 }, takes: 0, faults: 0, duration: 1s })
  expect has_passed(studio)
  studio.inflict(:crash, 0)
  studio.read(0, takes.TakeId { narrator: 0, chapter: 1, number: 1 })
  studio.finish()
  expect not has_passed(studio)
}

test "play prints what happened in a story, or what's wrong with it" with scenarios {
  with_tool(() => {
    expect run_command("play rejoin") == CommandResult { stdout: recorded("rejoin.out") }
    expect run_command("play bad --nodes 4").exit_code == 0
    expect run_command("play bad")
      == CommandResult { exit_code: 2, stderr: "keeper: line 1: expected a node from n1 to n3\n" }
    expect run_command("play x")
      == CommandResult { exit_code: 2, stderr: "keeper: \"x\": no such file or folder\n" }
  })
}

test "a story reports the requests that are still waiting, and still exits with 0" with scenarios {
  with_tool(() => {
    result = run_command("play doom --nodes 1")
    expect result.exit_code == 0
    expect result.stdout.ends_with(
      "disks     none are left\naudit     no rule was broken\nlost      ann/ch1/take1\n"
        + "waiting   1 request had no answer\n"
    )
  })
}

test "with --answers, play prints only what the narrators are told, and the verdict"
    with scenarios {
  with_tool(() => {
    expect run_command("play rejoin --answers") == CommandResult {
      stdout: """
        ann/ch1/take1 is acknowledged
        ann/ch1/take2 is acknowledged
        bo gets ann/ch1/take2, 132 bytes
        bo is told that there's no ann/ch1/take3
        ann/ch1/take2 is acknowledged
        audit     no rule was broken

        """,
    }

    expect run_command("play doom --nodes 1 --answers") == CommandResult {
      stdout: """
        ann/ch1/take1 is acknowledged
        audit     no rule was broken
        lost      ann/ch1/take1
        waiting   1 request had no answer

        """,
    }

    expect run_command("play bad --answers") == run_command("play bad")
  })
}

test "stories and storms print just what was recorded, to the millisecond" with scenarios {
  (name, command) = each(
    ("every_step", "play every_step --copies 2 --seed 5"),
    ("stranded", "play stranded --nodes 2"),
    ("retire_and_wipe", "play retire_and_wipe --answers --copies 2"),
    ("short_storm", "trace --seed 3 --takes 2 --faults 2 --retire 1 --copies 2 --duration 3s"),
    ("slow_letters", "run --delay 1h --loss 0"),
    (
      "large_storm",
      "run --seed 7 --nodes 4 --copies 2 --retire 3 --takes 3000 --narrators 10 --late 0 --loss 30",
    ),
  )

  with_tool(() => {
    expect run_command(command) == CommandResult { stdout: recorded("{name}.out") }
  })
}

test "the help is as it was recorded" with scenarios {
  with_tool(() => {
    for command in ["run", "play"] {
      expect run_command("{command} --help")
        == CommandResult { stdout: recorded("{command}_help.out") }
    }
  })
}

test "of two mistakes in a command, the same one is always reported" with scenarios {
  (command, problem) = each(
    ("run --copies 4 --loss 101", "--loss: must be from 0 to 100"),
    ("sweep 0 --copies 4", "RUNS must be at least 1, and not too large"),
    ("sweep 2 --seed 9223372036854775807 --copies 4", "--copies is above --nodes"),
    ("play missing --copies 4", "--copies is above --nodes"),
  )

  with_tool(() => {
    expect run_command(command)
      == CommandResult { exit_code: 2, stderr: "keeper: {problem} (see --help)\n" }
  })
}

test "a refusal says why, and prints nothing else" with scenarios {
  (command, problem) = each(
    ("play retire_twice", "line 4: can't retire n1, which is already waiting to retire"),
    ("sweep 2 --seed 9223372036854775807", "--seed is too large for that many runs (see --help)"),
  )

  with_tool(() => {
    expect run_command(command) == CommandResult { exit_code: 2, stderr: "keeper: {problem}\n" }
  })
}

fn readme_shows(text: Str) -> Bool {
  readme.contains("\n\n" + text.lines().map(line => "    {line}\n").join("") + "\n")
}

test "README.md's examples run as shown" with scenarios {
  with_tool(() => {
    expect readme_shows(run_command("run").stdout)
    expect readme_shows(rejoin_story) and readme_shows(run_command("play rejoin --answers").stdout)
  })
}
