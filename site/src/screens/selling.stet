// The product keys, and the sale that's being rung up.
import icons { Icon }
import widgets/dialog
import ../parts/drawer { Holdings }
import ../parts/lines { Lines }
import ../parts/paper { Figure, Paper }
import ../parts/pieces { Pile }
import ../parts/words { dollars, sale_name }
import ../rules/sale { Payment, Sale }
import ../rules/shift { Shift }
import ../state/checkout
import ../state/menu { Product }
import ../state/till
import ../taps/steady { EmptyFooter }
import ./parking { ParkDialog, ParkedSales }
import ./paying { Paying }
import ./undoing { UndoButton }

pub view Selling(shift: Shift) {
  if shift.current is some(id) and checkout.is_paying(shift.sales[id]) {
    <Paying id={id} sale={shift.sales[id]} drawer={shift.drawer}/>
  } else {
    <RingingUp shift={shift}/>
  }
}

view RingingUp(shift: Shift) {
  <div class="work">
    <ParkedSales shift={shift}/>
    if menu.products.is_empty() {
      <p class="empty">"Add something to sell on the Products screen."</p>
    }
    <section class="keys" aria-label="Product keys" data-steady>
      for product in menu.products { <Key product={product}/> }
    </section>
    <div class="wide-only"><Holdings cash={shift.drawer}/></div>
  </div>
  if shift.current is some(id) {
    <Ticket key={id} id={id} sale={shift.sales[id]}/>
  } else {
    <EmptyFooter/>
    <Paper title="Next customer">
      <p class="aside">"Tap a product to start a sale."</p>
      if shift.latest_payment() is some(payment) and shift.last_paid is some(id) {
        <LastSale payment={payment}/>
        <div class="undo"><UndoButton id={id} sale={shift.sales[id]}/></div>
      }
    </Paper>
  }
}

// The change stays in view while it's being counted out.
view LastSale(payment: Payment) {
  <h3>"Last sale"</h3>
  <Figure label="Paid" cents={payment.amount()}/>
  <Figure label="Change" cents={payment.given.cents()} is_total={true}/>
  <Pile cash={payment.given}/>
}

view Key(product: Product) {
  <button
    class="plain key key-{product.color.name}"
    on.click={till.ring_up(product.name, product.price)}
  >
    <span class="picture" aria-hidden="true">{product.icon}</span>
    <strong>{product.name}</strong>
    <span>{dollars(product.price)}</span>
  </button>
}

view Ticket(id: Size, sale: Sale) {
  var is_parking = false

  action void_sale(take seen: Sale) {
    skip if running

    detail = "Its lines will stay on the record as voided."
    if await dialog.confirm(
      "Void this sale?",
      detail: detail,
      accept: "Void it",
      decline: "Keep it",
      is_destructive: true,
    ) {
      till.void_sale(id, seen)
    }
  }

  <Paper title={sale_name(id, sale)}>
    <Lines lines={sale.lines}>
      view button(group) {
        <button
          class="ghost icon"
          aria-label="Void one {group.name}"
          on.click={till.void_line(id, sale, group.last)}
        >
          <Icon name={icons.circle_minus}/>
        </button>
      }
    </Lines>
    <div class="sum" role="status">
      <Figure label="Total" cents={sale.total()} is_total={true}/>
    </div>
    view buttons() {
      <button on.click={void_sale(sale)}><Icon name={icons.ban}/>"Void sale"</button>
      <button on.click={@is_parking = true}><Icon name={icons.square_parking}/>"Park"</button>
      <button class="primary" disabled={sale.total() == 0} on.click={checkout.begin(sale)}>
        "Pay {dollars(sale.total())}"
      </button>
    }
  </Paper>
  if @is_parking {
    <ParkDialog id={id} sale={sale} on.close={@is_parking = false}/>
  }
}
