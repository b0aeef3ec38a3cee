fn read_back(text: Str) -> Text? { Points.read(text).map(points => "{points}") }

expect read_back("0, -1,2/4,-6/3,inf") == "0,-1,1/2,-2,inf"

test "a bad or repeated point is refused" {
  text = each("", "1,", "x", "1/0", "1/-2", "--1", "-inf", "1.5", "0,-0", "1/2,2/4", "9".repeat(30))
  expect read_back(text) is none
}

expect Point { numerator: -1, denominator: 2 }.weights(4) == [8, -4, 2, -1]
expect Point { numerator: 0, denominator: 1 }.weights(3) == [1, 0, 0]
expect infinity.weights(3) == [0, 0, 1]
expect Point { numerator: 1 << 40, denominator: 1 }.weights(3) is none

expect "{Points { all: usual_points(10, 6, 64) }}" == "0,inf,1,-1,2,-2,1/2,-1/2,4,-4"
expect "{Points { all: usual_points(14, 20, 64)[10..].map(point => point) }}" == "1/4,-1/4,3,-3"

// 4^8 is too large for a 16-bit word.
expect "{Points { all: usual_points(10, 8, 16) }}" == "0,inf,1,-1,2,-2,1/2,-1/2,3,-3"
expect usual_points(10, 8, 17) == usual_points(10, 8, 64)

expect Point { numerator: -8, denominator: 1 }.leaves_room(15, 64)
expect not Point { numerator: 1, denominator: 8 }.leaves_room(16, 64)
expect not Point { numerator: 1 << 40, denominator: 1 }.leaves_room(2, 64)
expect Point { numerator: 4, denominator: 1 }.leaves_room(12, 32)
expect not Point { numerator: 4, denominator: 1 }.leaves_room(13, 32)
