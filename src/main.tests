// These tests run the real main on a simulated machine.
import random
import server/scenarios { CommandResult, run_command }
import ./point { usual_points }
import ./samples { points_of }

fn with_tool(scene: fn()) { scenarios.run(main, autostart: false, scene) }

fn expect_lines(arguments: Str, lines: [Str]) {
  outcome = run_command(arguments)
  expect outcome.exit_code == 0 and outcome.stderr == ""
  for line in lines { expect outcome.stdout.lines().has(line) }
}

fn expect_refusal(arguments: Str, exit_code: u8, words: Str) {
  outcome = run_command(arguments)
  expect outcome.exit_code == exit_code and outcome.stdout == ""
  expect outcome.stderr.contains(words)
}

fn winner_cost(arguments: Str) -> Int {
  outcome = run_command(arguments)
  expect outcome.exit_code == 0
  outcome.stdout.cut_text("The winner costs ").1?.cut('n').0.to_int() else panic("no cost")
}

test "it prints a recipe" with scenarios {
  with_tool(() => {
    expect_lines("2 2 --budget 1000", ["Untangle (2 additions, 0 shifts, 0 divisions)"])
    expect_lines("2 2 --budget 0", ["Untangle (2 additions, 0 shifts, 0 divisions)"])
    expect_lines("3 2 --points -1,0,1,inf --shift 1", [
      "Toom-Cook recipe for 3 x 2 pieces, at inf,0,1,-1",
      "Untangle (4 additions, 1 shift, 0 divisions)",
    ])
  })
}

test "it runs the recipe, and estimates where it wins" with scenarios {
  with_tool(() => expect_lines("2 2 --points 0,1,inf --words 5 --add 1 --multiply 2 --budget 0", [
    "  Tried 0 moves on 1 set of points.",
    "  The winner costs 6n to evaluate and untangle, with 0 temporaries.",
    "  Ran on 16 pairs of operands of 10 x 10 words, and matched schoolbook multiplication.",
    "  Schoolbook costs 8n^2, and the recipe 6n^2 + 16n + 9.",
    "  The recipe wins from n = 9, which is operands of 18 x 18 words.",
    "    8    16 x 16         512     521    0.98x",
  ]))
}

test "it shows what a temporary buys" with scenarios {
  with_tool(() => {
    // Evaluation takes 17 steps for each operand, and untangling costs 80 or 86.
    arguments = "4 4 --points 0,inf,1,-1,2,-2,1/2 --budget 60000"
    expect_lines(arguments, [
      "  The winner costs 228n to evaluate and untangle, with 1 temporary.",
      "  With 0 temporaries, the cheapest found costs 240n, at inf,0,1,-1,2,-2,1/2.",
    ])
    expect not run_command("{arguments} --buffers 0").stdout.contains("t0")
  })
}

test "another buffer doesn't make the winner dearer" with scenarios {
  with_tool(() => {
    arguments = "7 2 --budget 3000 --add 7 --divide 2 --buffers"
    expect winner_cost("{arguments} 1") <= winner_cost("{arguments} 0")
    expect winner_cost("{arguments} 2") <= winner_cost("{arguments} 1")
  })
}

test "of two recipes that one search finds at the same cost, the one with fewer temporaries wins"
    with scenarios {
  with_tool(
    () => expect_lines("5 5 --points 0,1,-1,2,1/2,-1/2,-4,1/4,8 --buffers 4 --budget 150000", [
      "  The winner costs 752n to evaluate and untangle, with 1 temporary.",
    ])
  )
}

test "a shifted addition saves steps and a temporary" with scenarios {
  with_tool(() => expect_lines("2 2 --budget 0 --points 0,2,inf --add-shifted 2", [
    "Evaluate a (0 additions, 0 shifts, 0 divisions, 1 shifted addition)",
    "  u0 = a0 + (a1 << 1)",
    "Untangle (1 addition, 1 shift, 0 divisions, 1 shifted addition)",
    "  w2 = w2 - (w0 << 2)",
    "  w2  2n words + 4 bits",
    "  Tried 0 moves on 1 set of points.",
    "  The winner costs 16n to evaluate and untangle, with 0 temporaries.",
    "  Without fused steps, the cheapest found costs 24n.",
    "  Schoolbook costs 16n^2, and the recipe 12n^2 + 36n + 20.",
  ]))
}

test "a multiplied addition is used only where it pays" with scenarios {
  with_tool(() => expect_lines("2 2 --budget 0 --points 0,3,inf --add-multiple 5", [
    "Evaluate a (2 additions, 1 shift, 0 divisions, 0 multiplied additions)",
    "Untangle (1 addition, 0 shifts, 1 division, 1 multiplied addition)",
    "  w2 = w2 - (w0 * 9)",
    "  The winner costs 42n to evaluate and untangle, with 0 temporaries.",
    "  Without fused steps, the cheapest found costs 44n.",
    "  Schoolbook costs 16n^2, and the recipe 12n^2 + 62n + 37.",
  ]))
}

test "fused steps that are too dear change only the headings, and add a line" with scenarios {
  with_tool(() => {
    arguments =
      each("2 2 --budget 0 --points 0,2,inf", "2 2 --budget 0 --points 0,3,inf", "4 3 --budget 0")
    plain = run_command(arguments).stdout
    expect not plain.contains("fused") and not plain.contains("ed addition")
    expect run_command("{arguments} --add-multiple 1000 --add-shifted 1000").stdout
        .replace(", 0 shifted additions, 0 multiplied additions)", ")")
        .replace("  Without fused steps, the cheapest found costs {winner_cost(arguments)}n.\n", "")
      == plain
  })
}

test "a tie goes to fewer temporaries, and then to the recipe with no fused step" with scenarios {
  with_tool(() => {
    expect_lines("2 2 --budget 0 --points 0,2,inf --add-shifted 4", [
      "Evaluate a (1 addition, 1 shift, 0 divisions, 0 shifted additions)",
      "  w2 = w2 - (w0 << 2)",
      "  The winner costs 24n to evaluate and untangle, with 0 temporaries.",
    ])
    expect_lines("2 2 --budget 0 --points 0,2,inf --add-shifted 6 --buffers 0", [
      "Untangle (2 additions, 3 shifts, 0 divisions, 0 shifted additions)",
      "  The winner costs 28n to evaluate and untangle, with 0 temporaries.",
    ])
  })
}

test "the lines about fewer temporaries take fused recipes into account" with scenarios {
  with_tool(
    () => expect run_command("2 2 --budget 0 --points 0,2,inf --add-shifted 5").stdout.contains("""
      costs 24n to evaluate and untangle, with 1 temporary.
        With 0 temporaries, the cheapest found costs 26n, at inf,0,2.
        Without fused steps, the cheapest found costs 24n.
      """)
  )
}

test "fused steps can do without a temporary where plain ones can't" with scenarios {
  with_tool(() => {
    arguments = "2 2 --points 2/3,3/5,5/7 --buffers 0 --budget {each(0, 1000)}"
    expect_refusal(arguments, 1, "without a temporary")
    expect_lines("{arguments} --add-shifted 2", ["  Without fused steps, no recipe was found."])

    // A buffer can't be multiplied in place by adding multiples of another.
    expect_refusal("{arguments} --add-multiple 2", 1, "without a temporary")
  })
}

test "--word-bits names the word's size, and gives widths in whole words" with scenarios {
  with_tool(() => {
    expect_lines("2 2 --budget 0 --points 0,-1,inf --word-bits 8", [
      "Split into pieces of n words, where X = 2^(8n)",
      "  u0  n + 1 words, signed",
      "  w0  2n words",
      "  w2  2n + 1 words, signed",
      "  Ran on 16 pairs of operands of 32 x 32 words of 64 bits, and matched schoolbook multiplication.",
    ])
    expect_lines("2 2 --budget 0 --points 0,1,inf --word-bits 64", [
      "Split into pieces of n words, where X = 2^(64n)",
      "  u0  n + 1 words",
      "  w2  2n + 1 words",
    ])
  })
}

test "a point whose product outgrows the word is left out, and too few are refused" with scenarios {
  with_tool(() => {
    expect_lines("2 2 --points 0,16,5,inf --budget 0 --word-bits 8", [
      "Toom-Cook recipe for 2 x 2 pieces, at inf,0,5",
    ])
    expect_refusal("2 2 --points 0,16,inf --word-bits 8", 1, "a larger --word-bits")
    expect_refusal("8 8 --word-bits 16 --buffers {each(0, 1)}", 1, "a larger --word-bits")
    expect_refusal("8 7 --word-bits 8", 1, "one extra word")
    expect run_command("2 2 --points 0,16,inf --budget 0 --word-bits 9").exit_code == 0

    // These words are wide enough, but the search's limit stays.
    expect_refusal("2 2 --points 0,inf,268435456 --word-bits 60", 1, "55 bits")
  })
}

test "a recipe that fits is printed, though cheaper ones that were found don't" with scenarios {
  with_tool(() => expect winner_cost("2 2 --word-bits 8 --points 0,1,-5/9") <= 108)
}

test "a fused recipe that fits is printed, though cheaper ones that were found don't"
    with scenarios {
  with_tool(() => expect winner_cost("2 6 --word-bits 8 --add-multiple 4 --budget 10000") <= 296)
}

test "a recipe that was written again isn't lost because a cheaper one has no fused step"
    with scenarios {
  arguments = "10 3 --shift 10 --divide 12 --add-multiple 42 --buffers 2 --budget 10000"
  with_tool(() => expect winner_cost(arguments) <= 3042)
}

fn without_widths(text: Str) -> Text {
  text.split_text("\n\n").filter(section => not section.starts_with("Widths")).join("\n\n")
}

test "--word-bits 64 changes only the widths and the trial's line" with scenarios {
  with_tool(() => {
    arguments = each(
      "4 3 --budget 30000 --buffers 2",
      "10 9 --budget 0",
      "4 4 --budget 0 --add-shifted 2 --add-multiple 4",
      "2 2 --points 0,inf,134217728 --budget 100",
      "2 2 --points 0,inf,268435456",
      "32 32",
    )
    (plain, given) = (run_command(arguments), run_command("{arguments} --word-bits 64"))
    expect given.exit_code == plain.exit_code and given.stderr == plain.stderr
    expect without_widths(given.stdout).replace(" of 64 bits", "") == without_widths(plain.stdout)
  })
}

test "the default candidates are the usual points, with ±8 and ±1/8 for 17 and 18 products" {
  (left, right) = (each(2..=17), each(2..=17))
  products = left + right - 1
  var expected = usual_points(products + 4, products - 1, 64)
  if products is 17 | 18 { expected.extend(points_of("8,-8,1/8,-1/8")) }
  expect Options { left, right, points: none, time: false }.request().candidates == expected
}

test "up to 18 products, the default points give a recipe for any costs, budget and limit" (
  seed: u32,
  costs: Costs,
) {
  var rng = random.new(seed)
  products = if rng.below(2) == 0 { rng.between(17, 18) } else { rng.between(3, 16) }
  left = rng.between(2, products - 1)
  options = Options {
    left,
    right: products + 1 - left,
    points: none,
    add: costs.add,
    shift: costs.shift,
    divide: costs.divide,
    buffers: rng.below(3),
    budget: rng.below(1 << rng.below(19)),
    time: false,
  }

  expect hold_contest(options.request()).standings.winner() is not none
}

test "a wrong command line exits with 2" with scenarios {
  with_tool(() => {
    expect_refusal("3", 2, "RIGHT")
    expect_refusal("1 3", 2, "LEFT")
    expect_refusal("3 3 --points 0,1,-1,inf", 2, "at least LEFT + RIGHT - 1 points")
    expect_refusal("2 2 --points 0,1,2/2", 2, "must be different points")
    expect_refusal("2 2 --points 0,1,1/2,2/4", 2, "must be different points")
    expect_refusal("2 2 --multiply 0", 2, "--multiply")
    expect_refusal("2 2 --add -1", 2, "--add")
    expect_refusal("2 2 --buffers -1", 2, "--buffers")
    expect_refusal("2 2 --words 0", 2, "--words")
    expect_refusal("3 3 --add-shifted 1000001", 2, "1000000")
    expect_refusal("3 3 --add-multiple 1000001", 2, "1000000")
    expect_refusal("3 3 --add-multiple 1.5", 2, "--add-multiple")
    expect_refusal("3 3 --word-bits 7", 2, "64")
    expect_refusal("3 3 --word-bits 65", 2, "64")
    expect_refusal("3 3 --word-bits 32.5", 2, "--word-bits")
  })
}

test "the help doesn't offer a multiplication that costs nothing" with scenarios {
  with_tool(() => expect run_command("--help").stdout.contains("multiplication (1 to 1000000)"))
}

test "each option starts at the lowest value that the help gives" with scenarios {
  with_tool(() => {
    help = run_command("--help").stdout
    lines = help.lines().filter(line => line.contains(" N "))
    expect lines.size == 10
    for line in lines {
      option = line.trim().cut(' ').0
      range = line.cut('(').1 else panic("no range")
      lowest = range.trim_prefix("at least ").split_in(ascii_set(" )")).first()?.to_int()
        else panic("no lowest value")
      expect run_command("2 2 --budget 0 {option} {lowest}").exit_code == 0
      expect_refusal("2 2 {option} {lowest - 1}", 2, option)
    }
  })
}

test "if there's no recipe, it says why and exits with 1" with scenarios {
  with_tool(() => {
    expect_refusal("32 32", 1, "too large for the search")
    expect_refusal("2 2 --points 0,1,9223372036854775807", 1, "too large for the search")
    expect_refusal("2 2 --points 2/3,3/5,5/7 --buffers 0", 1, "without a temporary")
    expect_refusal(
      "2 2 --points 100003/7,-11/100019,50021/70001 --budget 100",
      1,
      "fit in one extra word",
    )
  })
}

// The largest value here is below 2^57 times a product of two pieces, which one extra word holds.
test "a point that's only too large for the search isn't said to need a wider buffer"
    with scenarios {
  with_tool(() => {
    expect run_command("2 2 --points 0,inf,134217728 --budget 100").exit_code == 0
    expect_refusal("2 2 --points 0,inf,268435456", 1, "too large for the search")
    expect_refusal("2 2 --points 0,inf,268435456 --buffers 4", 1, "55 bits")
    expect_refusal("2 2 --points 0,inf,268435456 --add-multiple 4", 1, "55 bits")
  })
}
