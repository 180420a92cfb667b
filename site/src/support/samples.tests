// Plain values for the tests of the rules.
import ../rules/cash { Cash, Piece }

pub const noon = Moment.epoch() + 12h

pub fn pile_of(pieces: [Piece]) -> Cash { Cash.of(pieces.map(piece => (piece, u32(1)))) }
