// How money and sales are written.
import locale
import ../rules/cash { Cash, Piece }
import ../rules/sale { Group, Line, Sale, grouped }
import ../rules/shift { Shift }
import ../rules/turns { volunteers }

// An amount as it's typed.
pub type Dollars = Decimal(2)

pub fn dollars(cents: Int) -> Text {
  sign = if cents < 0 { "−" } else { "" }
  "{sign}${(cents.abs() / 100).with_commas()}.{(cents.abs() % 100).zero_pad(2)}"
}

// Bills get a times sign, since "25 $1 bills" is easy to misread.
pub fn counted(piece: Piece, count: Int) -> Text {
  if piece.is_coin() {
    count.with_noun(piece.singular, piece.plural)
  } else {
    "{count.with_commas()} × {piece.face}"
  }
}

pub fn listed(cash: Cash) -> Text {
  locale.list(cash.pieces().map(piece => counted(piece, cash.count(piece))))
}

pub fn too_few(lacking: [Piece]) -> Text {
  "The drawer has too few {locale.list(lacking.map(piece => "{piece.plural}"))}."
}

pub fn sale_name(id: Size, sale: Sale) -> Text {
  if sale.label.is_empty() { "Sale {id + 1}" } else { "Sale {id + 1} · {sale.label}" }
}

pub fn volunteer_names(shift: Shift) -> Text { volunteers(shift).join(", then ") }

pub fn summary(lines: [Line]) -> Text { grouped(lines).map(describe).join(", ") }

fn describe(group: Group) -> Text {
  item = if group.quantity == 1 { group.name } else { "{group.quantity} × {group.name}" }
  if group.is_voided { "{item} (void)" } else { item }
}

pub fn verdict(cents_over: Int) -> Text {
  if cents_over == 0 { return "Balanced" }
  if cents_over > 0 { "Over by {dollars(cents_over)}" } else { "Short by {dollars(-cents_over)}" }
}

expect [0, 5, -120, 123456].map(cents => dollars(cents))
  == ["$0.00", "$0.05", "−$1.20", "$1,234.56"]
