// How large the numbers in a recipe may get, even with 64-bit words. There's one limit, which is
// that a value has one extra word. Each of the others is what's left of the one before it. Narrow
// words allow less, which src/headroom estimates and src/word_size decides.

// The most bits that a buffer may have beyond a piece or a product. With a sign bit, they still fit
// in one word.
pub const max_extra_bits = 62

// The search only sees a value as a row of multiples of the answer's coefficients, and keeps their
// magnitudes below 2 to this power in total. A coefficient is a sum of at most 15 products at any
// size that gets this far, which takes 4 more bits. A value partway through a move can be three
// times as large, which takes 2.
pub const max_row_bits = max_extra_bits - 4 - 2

// A point's weights are the row that its product starts as, and their sum has at most this many
// bits. A row's scale is counted apart from it, and even a scale of 1 has a bit.
pub const max_weight_bits = max_row_bits - 1

// Rows grow as they're untangled, so points whose weights are near the limit often give no recipe.
// A point leaves room if none of its weights is over 2 to this power. The margin is a rule of
// thumb.
pub const roomy_weight_bits = max_weight_bits - 10
