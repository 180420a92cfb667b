// One customer's sale, from the first tap to its payment, and perhaps its refund.
import json { Json }
import ./cash { Cash }

pub type Price = Int where 1 <= it <= 99_999, "A price is from $0.01 to $999.99."

// The bound is far beyond any counter's takings. It's only there so that totals can't overflow.
pub type Cents = Int where -1_000_000_000_000 <= it <= 1_000_000_000_000

pub table VoidReason | label: Str {
  removed            | "Line voided"
  canceled           | "Sale voided"
  refunded           | "Refunded"
  abandoned          | "Unpaid at closing"
}

pub data Void { at: Moment, reason: VoidReason }

// One item. It has its own name and price, so a later change to the product doesn't reach it.
pub data Line { name: Text, price: Price, void: Void? = none }

pub fn Line.charge(self) -> Int {
  if @void is none { @price } else { 0 }
}

// The money that crossed the counter. `donated` is change that the customer told us to keep. In a
// refund, `card` and `donated` are negative.
pub data Payment { at: Moment, taken: Cash, given: Cash, card: Cents = 0, donated: Cents = 0 }

// How much of a bill it settles.
pub fn Payment.amount(self) -> Int { @taken.cents() - @given.cents() + @card - @donated }

// The card is never charged more than the bill, so it can't be used to draw cash.
pub fn Payment.settles(self, total: Int) -> Bool {
  @amount() == total and total > 0 and 0 <= @card <= total and @donated >= 0
}

// Card money goes back to the card, and cash goes back as cash.
pub fn Payment.reverses(self, paid: Payment) -> Bool {
  @amount() == -paid.amount() and @card == -paid.card and @donated == -paid.donated
}

// A payment that was taken back, just as it was made. `at` is when it was undone.
pub data Undone { payment: Payment, at: Moment }

pub type Status = unfinished | paid(Payment) | refunded(paid: Payment, refund: Payment) | canceled

pub type Sale {
  pub readonly started_at: Moment,
  pub readonly lines: List<Line> = [],
  pub readonly status: Status = :unfinished,
  pub readonly label: Text = "",
  pub readonly undone: List<Undone> = [],
  // How many recounts the day had when this was last paid. Times can't tell us which came first,
  // since the clock may be set back.
  pub readonly recounts_when_paid: Size = 0,
}
  // What was paid is the price of the lines that still stand.
  claim match @status {
    :unfinished => true
    :paid(payment) => payment.settles(@lines.sum(line => line.charge()))
    :refunded(payment, refund) => refund.reverses(payment) and are_all_voided(@lines)
    :canceled => are_all_voided(@lines)
  }

pub Sale is Json

fn are_all_voided(lines: [Line]) -> Bool { lines.all(line => line.void is not none) }

// Each line is still there, with the same name and price, and one that was voided hasn't changed.
pub spec fn keeps_lines(before: [Line], after: [Line]) -> Bool {
  before.size <= after.size and every i, line in before {
    after[i].name == line.name
      and after[i].price == line.price
      and (line.void is none or after[i].void == line.void)
  }
}

// Each line that still stood now has this void, and nothing else about the lines has changed.
pub spec fn voids_the_rest(before: [Line], after: [Line], void: Void) -> Bool {
  before.size == after.size
    and every i, line in before { after[i] == Line { ..line, void: line.void else void } }
}

pub fn Sale.new(started_at: Moment) -> Sale { Sale { started_at } }

pub fn Sale.total(self) -> Int { @lines.sum(line => line.charge()) }

pub fn Sale.is_unfinished(self) -> Bool { @status is :unfinished }

pub fn Sale.add(edit self, name: Str, price: Price) {
  proved require @is_unfinished()
  claim @lines == old @lines + [Line { name, price }]

  @lines.push(Line { name, price })
}

pub fn Sale.set_label(edit self, label: Str) { @label = label }

pub fn Sale.void_line(edit self, position: Size, at: Moment) {
  proved require @is_unfinished() and position < @lines.size and @lines[position].void is none
  claim @lines[position].void == Void { at, reason: :removed }
  claim @total() == old @total() - @lines[position].price

  @lines[position].void = Void { at, reason: :removed }
}

pub fn Sale.pay(edit self, payment: Payment, recounts_so_far: Size) {
  proved require @is_unfinished() and payment.settles(@total())

  @status = :paid(payment)
  @recounts_when_paid = recounts_so_far
}

pub fn Sale.undo_payment(edit self, undone: Undone) {
  proved require @status == :paid(undone.payment)

  @undone.push(undone)
  @status = :unfinished
}

pub fn Sale.cancel(edit self, void: Void) {
  proved require @is_unfinished()

  void_the_rest(edit @lines, void)
  @status = :canceled
}

// Returns false, and changes nothing, unless the sale was paid and this reverses that payment.
pub fn Sale.refund(edit self, refund: Payment) -> Bool {
  :paid(payment) = copy @status else return false
  if not refund.reverses(payment) { return false }
  void_the_rest(edit @lines, Void { at: refund.at, reason: :refunded })
  @status = :refunded(payment, refund)
  true
}

fn void_the_rest(edit lines: List<Line>, void: Void) {
  claim are_all_voided(lines) and keeps_lines(old lines, lines)
  claim voids_the_rest(old lines, lines, void)

  for edit line in lines {
    if line.void is none { line.void = void }
  }
}

// Lines that are alike, as they're shown on a ticket. `last` is the position of the latest of them.
pub data Group { name: Text, price: Price, is_voided: Bool, quantity: Int, last: Size }

pub fn Group.cents(self) -> Int { @quantity * @price }

pub spec fn is_in_group(line: Line, group: Group) -> Bool {
  line.name == group.name
    and line.price == group.price
    and (line.void is not none) == group.is_voided
}

pub fn grouped(lines: [Line]) -> List<Group> {
  claim result.sum(group => group.quantity * group.price) == lines.sum(line => line.price)
  claim every group in result {
    group.quantity == lines.count(line => is_in_group(line, group))
  }

  claim every line in lines {
    any group in result { is_in_group(line, group) }
  }

  // So a group's Void button voids one of its own lines.
  claim every group in result {
    lines.get(group.last) is some(line) and is_in_group(line, group)
  }

  var groups = Map<(Text, Int, Bool), Group>()
  for position, line in lines {
    invariant groups.values().sum(group => group.quantity * group.price)
      == lines[..position].sum(done => done.price)
    invariant every done in lines[..position] {
      groups.has((done.name, done.price, done.void is not none))
    }

    invariant every key, group in groups {
      key == (group.name, group.price, group.is_voided)
        and group.quantity == lines[..position].count(done => is_in_group(done, group))
        and group.last < position
        and is_in_group(lines[group.last], group)
    }

    (name, price, is_voided) = (line.name, line.price, line.void is not none)
    empty = Group { name, price, is_voided, quantity: 0, last: position }
    edit group = groups.get_or_insert((name, price, is_voided), empty)
    group.quantity += 1
    group.last = position
  }

  groups.values()
}
