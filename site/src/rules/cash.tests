import ../support/samples { pile_of }

expect Piece.all.size == kinds

expect Piece.all.filter(piece => piece.is_coin()).map(piece => piece.cents)
  == [1, 5, 10, 25, 50, 100]

expect Piece.all.filter(piece => piece.is_odd()) == [:half_dollar, :dollar_coin, :two]

expect Piece.all.map(piece => piece.face).join(" ")
  == "1¢ 5¢ 10¢ 25¢ 50¢ $1 $1 $2 $5 $10 $20 $50 $100"

test "one of every piece is worth $189.91" {
  cash = pile_of(Piece.all)
  expect cash.cents() == 18991 and cash.size() == 13
}

test "a pile holds another only if it has the very pieces" {
  dimes = Cash.of([(:dime, 5)])
  expect dimes.holds(Cash.of([(:dime, 5)]))
  expect not dimes.holds(Cash.of([(:dime, 6)]))
  expect not dimes.holds(Cash.of([(:nickel, 1)]))
}

test "pieces are added and removed one at a time, and listed largest first" {
  var cash = Cash.of([(:penny, 1), (:five, 2)])
  cash.add(:quarter)
  cash.remove(:penny)
  cash.remove(:penny)
  expect cash.pieces() == [:five, :quarter] and cash.cents() == 1025
}
