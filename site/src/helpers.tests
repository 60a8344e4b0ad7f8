import ./pieces { ChalkNumber, Diameter, Piece }

pub fn black(number: ChalkNumber, size: Diameter) -> Piece { Piece { number, color: :black, size } }
pub fn green(number: ChalkNumber, size: Diameter) -> Piece { Piece { number, color: :green, size } }
