// Loose bills and coins, as they lie on the counter.
import ../rules/cash { Cash, Piece }
import ./words { counted }

// Its size follows the font's.
pub view Token(piece: Piece) {
  <span class="token money-{piece.name}" class.round={piece.is_coin()}>{piece.face}</span>
}

pub view Stack(piece: Piece, count: Int) {
  <span class="counted" role="img" aria-label={counted(piece, count)}>
    <Token piece={piece}/><b>"×{count}"</b>
  </span>
}

pub view Pile(cash: Cash) {
  <div class="pile">
    for piece in cash.pieces() { <Stack piece={piece} count={cash.count(piece)}/> }
  </div>
}
