// These tests run the real main on a simulated machine.
import server/scenarios { CommandResult, run_command }

fn with_tool(scene: fn()) { scenarios.run(main, autostart: false, scene) }

fn expect_lines(arguments: Str, lines: [Str]) {
  outcome = run_command(arguments)
  expect outcome.exit_code == 0 and outcome.stderr == ""
  for line in lines { expect outcome.stdout.lines().has(line) }
}

fn expect_refusal(arguments: Str, exit_code: u8, words: Str) {
  outcome = run_command(arguments)
  expect outcome.exit_code == exit_code and outcome.stdout == ""
  expect outcome.stderr.contains(words)
}

test "it prints a recipe" with scenarios {
  with_tool(() => {
    expect_lines("2 2 --budget 1000", ["Untangle (2 additions, 0 shifts, 0 divisions)"])
    expect_lines("2 2 --budget 0", ["Untangle (2 additions, 0 shifts, 0 divisions)"])
    expect_lines("3 2 --points -1,0,1,inf --shift 1", [
      "Toom-Cook recipe for 3 x 2 pieces, at inf,0,1,-1",
      "Untangle (4 additions, 1 shift, 0 divisions)",
    ])
  })
}

test "a wrong command line exits with 2" with scenarios {
  with_tool(() => {
    expect_refusal("3", 2, "RIGHT")
    expect_refusal("1 3", 2, "LEFT")
    expect_refusal("3 3 --points 0,1,-1,inf", 2, "at least LEFT + RIGHT - 1 points")
    expect_refusal("2 2 --points 0,1,2/2", 2, "must be different points")
    expect_refusal("2 2 --multiply 0", 2, "--multiply")
    expect_refusal("2 2 --add -1", 2, "--add")
    expect_refusal("2 2 --buffers -1", 2, "--buffers")
  })
}

test "if there's no recipe, it says why and exits with 1" with scenarios {
  with_tool(() => {
    expect_refusal("32 32", 1, "more than one extra word")
    expect_refusal("2 2 --points 0,1,9223372036854775807", 1, "more than one extra word")
    expect_refusal("2 2 --points 2/3,3/5,5/7 --buffers 0", 1, "without a temporary")
    expect_refusal(
      "2 2 --points 100003/7,-11/100019,50021/70001 --budget 100",
      1,
      "fit in one extra word",
    )
  })
}
