// Writes a verified recipe out for a person to read.
import ./costs { Fusions }
import ./design { Design }
import ./program { Operation, Program, Step, Width }

// How a program's buffers are named. Its inputs have one letter, and the rest have another.
type Names { input_count: Size, input: Char, other: Char }

fn Names.of(self, buffer: Size) -> Text {
  if buffer < @input_count { "{@input}{buffer}" } else { "{@other}{buffer - @input_count}" }
}

fn Names.expression(self, operation: Operation) -> Text {
  match operation {
    :add(first, second) => "{@of(first)} + {@of(second)}"
    :subtract(first, second) => "{@of(first)} - {@of(second)}"
    :shift_left(source, bits) => "{@of(source)} << {bits}"
    :shift_right(source, bits) => "{@of(source)} >> {bits}"
    :divide(source, divisor) => "{@of(source)} / {divisor}"
    :add_shifted(first, second, bits, :sum) => "{@of(first)} + ({@of(second)} << {bits})"
    :add_shifted(first, second, bits, :difference) => "{@of(first)} - ({@of(second)} << {bits})"
    :add_shifted(first, second, bits, :reversed) => "({@of(second)} << {bits}) - {@of(first)}"
    :add_multiple(first, second, factor) if factor > 0 =>
      "{@of(first)} + ({@of(second)} * {factor})"
    :add_multiple(first, second, factor) => "{@of(first)} - ({@of(second)} * {-factor})"
  }
}

// Such as "8 additions, 3 shifts, 1 division", and then each kind of fused step that's on offer.
fn tally(steps: [Step], offered: Fusions) -> Text {
  additions = steps.count(step => step.operation is :add(_, _) | :subtract(_, _))
  shifts = steps.count(step => step.operation is :shift_left(_, _) | :shift_right(_, _))
  divisions = steps.count(step => step.operation is :divide(_, _))
  var counts: List<Text> = [
    additions.with_noun("addition", "additions"),
    shifts.with_noun("shift", "shifts"),
    divisions.with_noun("division", "divisions"),
  ]

  if offered.add_shifted is not none {
    shifted = steps.count(step => step.operation is :add_shifted(_, _, _, _))
    counts.push(shifted.with_noun("shifted addition", "shifted additions"))
  }

  if offered.add_multiple is not none {
    multiplied = steps.count(step => step.operation is :add_multiple(_, _, _))
    counts.push(multiplied.with_noun("multiplied addition", "multiplied additions"))
  }

  counts.join(", ")
}

fn steps_text(title: Str, program: Program, names: Names, offered: Fusions) -> Text {
  var text = "{title} ({tally(program.steps, offered)})\n"
  for step in program.steps {
    text.add("  {names.of(step.target)} = {names.expression(step.operation)}\n")
  }

  text
}

// Such as "a0 + a1*X + a2*X^2".
fn polynomial(coefficients: [Text]) -> Text {
  List
    .filled_by(coefficients.size, power => match power {
      0 => "{coefficients[0]}"
      1 => "{coefficients[1]}*X"
      else => "{coefficients[power]}*X^{power}"
    })
    .join(" + ")
}

fn operand_text(names: Names) -> Text {
  polynomial(List.filled_by(names.input_count, piece => names.of(piece)))
}

fn width_text(words: Str, width: Width, in_whole_words: Bool) -> Text {
  if in_whole_words and width != Width {} {
    return if width.is_signed { "{words} + 1 words, signed" } else { "{words} + 1 words" }
  }

  var text = "{words} words"
  if width.extra_bits > 0 { text.add(" + {width.extra_bits.with_noun("bit", "bits")}") }
  if width.is_signed { text.add(" + sign") }
  text
}

fn widths_text(
  program: Program,
  names: Names,
  first: Size,
  words: Str,
  in_whole_words: Bool,
) -> Text {
  var text = ""
  for buffer in first..program.widths.size {
    width = width_text(words, program.widths[buffer], in_whole_words)
    text.add("  {names.of(buffer).pad_end(3)} {width}\n")
  }

  text
}

pub fn recipe_text(design: Design, in_whole_words: Bool = false) -> Text {
  (recipe, offered) = (design.verified.recipe, design.costs.offered)
  left = Names { input_count: recipe.shape.left, input: 'a', other: 'u' }
  right = Names { input_count: recipe.shape.right, input: 'b', other: 'v' }
  products = Names { input_count: recipe.shape.coefficient_count(), input: 'w', other: 't' }

  var multiply = "Multiply\n"
  for at, point in design.points {
    factors = "{left.of(recipe.left.outputs[at])} * {right.of(recipe.right.outputs[at])}"
    multiply.add("  {"{products.of(at)} = {factors}".pad_end(16)} # at {point}\n")
  }

  [
    "Split into pieces of n words, where X = 2^({design.word_bits}n)\n  a = {operand_text(left)}\n  b = {operand_text(right)}\n",
    steps_text("Evaluate a", recipe.left, left, offered),
    steps_text("Evaluate b", recipe.right, right, offered),
    multiply,
    steps_text("Untangle", recipe.untangle, products, offered),
    "Assemble\n  a*b = {polynomial(recipe.untangle.outputs.map(buffer => products.of(buffer)))}\n",
    "Widths\n"
      + widths_text(recipe.left, left, left.input_count, "n", in_whole_words)
      + widths_text(recipe.right, right, right.input_count, "n", in_whole_words)
      + widths_text(recipe.untangle, products, 0, "2n", in_whole_words),
  ].join("\n")
}
