// The drawer, seen from above, with a compartment for each kind of bill and coin.
import ../rules/cash { Cash, Piece }

// Beyond these, a compartment looks no fuller.
const most_bills_drawn = 10
const most_coins_drawn = 18

// `under` is drawn below each compartment. Those that `lit` has pieces from are highlighted.
pub view Drawer(cash: Cash, under: view(Piece), lit: Cash = Cash.empty(), is_large: Bool = false) {
  <section
    class="drawer"
    class.large={is_large}
    class.paying-out={not lit.is_empty()}
    aria-label="Cash drawer"
    data-steady
  >
    for has_coins in [false, true] {
      <ul class.coins={has_coins}>
        for piece in Piece.all.reversed() if piece.is_coin() == has_coins {
          <li class="money-{piece.name}" class.lit={lit.count(piece) > 0}>
            <div class="well">
              if has_coins {
                <CoinCup piece={piece} count={cash.count(piece)}/>
              } else {
                <BillSlot piece={piece} count={cash.count(piece)}/>
              }
            </div>
            if lit.count(piece) > 0 { <b class="take">"Take {lit.count(piece)}"</b> }
            under(piece)
          </li>
        }
      </ul>
    }
  </section>
}

view BillSlot(piece: Piece, count: Int) {
  <svg viewBox="0 0 64 116" role="img" aria-label={piece.plural}>
    if count == 0 {
      <rect class="outline" x="5" y="18" width="54" height="94" rx="3"/>
    }
    <text class="stamp" x="32" y="66">{piece.face}</text>
    for layer in 0..min(count, most_bills_drawn) {
      <g class="bill" transform="translate(32 {66 - layer * 3 / 2}) rotate({layer * 7 % 5 - 2})">
        <rect x="-25" y="-46" width="50" height="92" rx="2"/>
        <rect class="engraving" x="-21" y="-42" width="42" height="84" rx="3"/>
        <ellipse class="engraving" cy="10" rx="18" ry="22"/>
        <text y="10">{piece.face}</text>
      </g>
    }
    <rect class="clip" x="27" y="-90" width="10" height="124" rx="5"/>
  </svg>
}

view CoinCup(piece: Piece, count: Int) {
  <svg viewBox="-50 -50 100 100" role="img" aria-label={piece.plural}>
    if count == 0 { <circle class="outline" r={radius(piece) + 12}/> }
    <text class="stamp">{piece.face}</text>
    for place in reverse 0..min(count, most_coins_drawn) {
      (x, y) = heap_position(place, 47 - radius(piece))
      <g class="coin" transform="translate({x} {y})">
        <circle r={radius(piece)}/>
        <circle class="engraving" r={radius(piece) - 3}/>
        if place == 0 { <text>{piece.face}</text> }
      </g>
    }
  </svg>
}

// These are the real coins' diameters in millimeters, so that they're in proportion.
table radius(piece: Piece) -> Int {
  :penny       => 19
  :nickel      => 21
  :dime        => 18
  :quarter     => 24
  :half_dollar => 31
  else         => 26
}

// Coins spread from the middle as a sunflower's seeds do, which looks like a heap at any count.
fn heap_position(place: Int, reach: Int) -> (F64, F64) {
  angle = F64(place) * 2.4
  distance = F64(reach) * (F64(place) / F64(most_coins_drawn)).pow(0.3)
  ((distance * angle.cos()).round(), (distance * angle.sin()).round())
}

// The drawer with a count under each compartment.
pub view Holdings(cash: Cash, lit: Cash = Cash.empty()) {
  <Drawer cash={cash} lit={lit}>
    view under(piece) {
      <span class="held" class.none={cash.count(piece) == 0}>"{cash.count(piece)}"</span>
    }
  </Drawer>
}
