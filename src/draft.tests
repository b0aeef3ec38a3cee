import ./samples { points_of, typical_costs }

expect Draft.of(Shape { left: 2, right: 2 }, points_of("0,1,4000000000"), typical_costs, 64) is none
