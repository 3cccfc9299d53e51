// A slow, plain account of which vouchers should pay a prize, for the tests that look at a whole
// stock. It's written from README.md, and shares no code with the search or its narrowing.

// A voucher, with its expiry date as a number of days from the test's first.
pub data Piece { value: Int, day: Int }

// Ranks combinations of the same value. A lower rank is better, and those that tie are as good.
// It has the expiry date of each unit of value, soonest first, and then the number of vouchers.
pub fn rank(pieces: [Piece]) -> List<Int> {
  pieces.flat_map(piece => List.filled(piece.value, piece.day)).sorted() + [pieces.size]
}

// Returns the rank of the best `most` or fewer that are worth the prize, or none if none are.
pub fn best_rank(stock: [Piece], prize: Int, most: Int = 5) -> List<Int>? {
  var subsets: List<List<Piece>> = [[]]
  for piece in stock {
    larger = subsets
      .map(subset => subset + [piece])
      .filter(subset => { subset.size <= most and worth(subset) <= prize })

    subsets = Set.of(subsets + larger).keys()
  }

  subsets.filter(subset => worth(subset) == prize).map(subset => rank(subset)).min()
}

fn worth(pieces: [Piece]) -> Int { pieces.sum(piece => piece.value) }
