// Inputs and handwritten recipes, for other modules' tests.
import ./costs { Costs, Fusions }
import ./machine { Machine }
import ./point { Point, Points }
import ./program { Operation, Program, Step, Width }
import ./recipe { Recipe, Shape }

pub const typical_costs = Costs { add: 2, shift: 2, divide: 8, multiply: 4 }

pub const fused_costs = Costs {
  ..typical_costs,
  offered: Fusions { add_shifted: 2, add_multiple: 4 },
}

// A machine with 64-bit words and no fused steps.
pub fn wide_machine(costs: Costs, product_count: Size, temporaries: Size) -> Machine {
  Machine { costs, product_count, temporaries, headroom: :ample }
}

pub fn points_of(text: Str) -> List<Point> { (Points.read(text) else panic("bad points")).all }

pub fn step(target: Size, operation: Operation) -> Step { Step { target, operation } }

fn signed(extra_bits: Int) -> Width { Width { extra_bits, is_signed: true } }

// Karatsuba's method, at 0, -1 and infinity.
pub fn karatsuba() -> Recipe {
  evaluate = Program {
    steps: [step(2, :subtract(0, 1))],
    widths: [Width {}, Width {}, signed(0)],
    outputs: [0, 2, 1],
  }

  untangle = Program {
    steps: [step(1, :subtract(0, 1)), step(1, :add(1, 2))],
    widths: [Width {}, signed(1), Width {}],
    outputs: [0, 1, 2],
  }

  Recipe { shape: Shape { left: 2, right: 2 }, left: evaluate, right: evaluate, untangle }
}

// Toom-3 at 0, 1, -1, 2 and infinity, untangled by Bodrato and Zanoni's sequence.
pub fn toom_3() -> Recipe {
  evaluate = Program {
    steps: [
      step(3, :add(0, 2)),
      step(4, :subtract(3, 1)),
      step(3, :add(3, 1)),
      step(5, :add(3, 2)),
      step(5, :shift_left(5, 1)),
      step(5, :subtract(5, 0)),
    ],
    widths: [Width {}, Width {}, Width {}, Width { extra_bits: 2 }, signed(1), signed(3)],
    outputs: [0, 3, 4, 5, 2],
  }

  untangle = Program {
    steps: [
      step(3, :subtract(3, 2)),
      step(3, :divide(3, 3)),
      step(2, :subtract(1, 2)),
      step(2, :shift_right(2, 1)),
      step(1, :subtract(1, 0)),
      step(3, :subtract(3, 1)),
      step(3, :shift_right(3, 1)),
      step(1, :subtract(1, 2)),
      step(1, :subtract(1, 4)),
      step(5, :shift_left(4, 1)),
      step(3, :subtract(3, 5)),
      step(2, :subtract(2, 3)),
    ],
    widths: [Width {}, signed(4), signed(3), signed(6), Width {}, signed(1)],
    outputs: [0, 2, 1, 3, 4],
  }

  Recipe { shape: Shape { left: 3, right: 3 }, left: evaluate, right: evaluate, untangle }
}

// Karatsuba's method at 0, -3 and infinity, with each form of fused step.
pub fn fused_karatsuba() -> Recipe {
  left = Program {
    steps: [step(2, :add_shifted(0, 1, 2, :difference)), step(2, :add(2, 1))],
    widths: [Width {}, Width {}, signed(2)],
    outputs: [0, 2, 1],
  }

  right = Program {
    steps: [step(2, :add_shifted(0, 1, 1, :sum)), step(2, :add_multiple(2, 1, -5))],
    widths: [Width {}, Width {}, signed(2)],
    outputs: [0, 2, 1],
  }

  untangle = Program {
    steps: [
      step(1, :add_shifted(1, 2, 1, :reversed)),
      step(1, :add_multiple(1, 2, 7)),
      step(1, :add(1, 0)),
      step(1, :divide(1, 3)),
    ],
    widths: [Width {}, signed(4), Width {}],
    outputs: [0, 1, 2],
  }

  Recipe { shape: Shape { left: 2, right: 2 }, left, right, untangle }
}
