// A morning's molding to try the page on. Three tanks are left over, each for a different reason.
import ./pieces { ChalkNumber, Color, Diameter, Piece }
import ./stock { Stock }

data Batch {
  color: Color,
  tanks: List<(ChalkNumber, Diameter)>,
  lids: List<(ChalkNumber, Diameter)>,
}

const batches = [
  Batch {
    color: :green,
    tanks: [(1, 455.0), (4, 456.8), (7, 454.2), (10, 457.5), (13, 453.1)],
    lids: [(21, 456.0), (24, 453.6), (28, 452.4), (31, 455.1), (33, 449.3), (35, 450.8)],
  },
  Batch {
    color: :black,
    tanks: [(2, 405.4), (5, 403.9), (8, 406.6), (11, 409.8), (14, 404.7)],
    lids: [(22, 403.0), (26, 404.1), (27, 402.0), (30, 405.0), (34, 406.4)],
  },
  Batch {
    color: :beige,
    tanks: [(3, 601.2), (9, 599.5), (15, 602.9)],
    lids: [(23, 600.1), (32, 598.6)],
  },
  Batch {
    color: :blue,
    tanks: [(6, 305.3), (12, 304.0), (16, 307.9)],
    lids: [(25, 303.2), (29, 305.2), (36, 299.6)],
  },
]

// This is worked out by the build, so opening the sample can't be refused.
pub const sample_stock = enter_batches()

fn enter_batches() -> Stock {
  var stock = Stock()
  for batch in batches {
    for (number, size) in batch.tanks {
      stock.add(:tank, Piece { number, color: batch.color, size })
    }

    for (number, size) in batch.lids { stock.add(:lid, Piece { number, color: batch.color, size }) }
  }

  stock
}
