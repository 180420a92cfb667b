// Setting up what's on sale.
import icons { Icon }
import page
import unicode
import extra/sortable { Sortable }
import widgets/dialog
import ../parts/words { Dollars, dollars }
import ../state/menu { Color, Product }

const pictures: List<Text> = [
  "🌭", "🍕", "🍔", "🌮", "🥪", "🍟", "🥨", "🍿", "🍩", "🍪", "🧁", "🍰", "🍫", "🍭", "🍦", "☕",
  "🍵", "🥤", "🧃", "💧", "🍎", "🍌", "🎟️", "⭐",
]

type TypedPrice = Dollars where 1 <= it.units <= 99_999, "Enter a price from 0.01 to 999.99."

type Editing = nothing | new_product | existing(Product)

pub view Products() {
  var editing = Editing.nothing

  <div class="work products">
    <header>
      <hgroup>
        <h1>"What's on sale"</h1>
        <p>"Drag to put the keys in order. A change doesn't affect what's already been rung up."</p>
      </hgroup>
      <button class="primary" on.click={@editing = :new_product}>
        <Icon name={icons.plus}/>"Add a product"
      </button>
    </header>
    if menu.products.is_empty() { <p class="empty">"There's nothing on sale yet."</p> }
    <Sortable
      items={menu.products}
      id={product => product.id}
      name={product => product.name}
      label="Keys"
      flow={:across}
      on.move={menu.reorder(value)}
    >
      view row(product) {
        <span class="picture key-{product.color.name}" aria-hidden="true">{product.icon}</span>
        <span class="product"><strong>"{product.name} "</strong>{dollars(product.price)}</span>
        <button
          class="ghost icon"
          aria-label="Edit {product.name}"
          on.click={@editing = :existing(product)}
        >
          <Icon name={icons.pencil}/>
        </button>
      }
    </Sortable>
  </div>
  match @editing {
    :nothing => {}
    :new_product => <ProductDialog key="new" product={none} on.close={@editing = :nothing}/>
    :existing(product) => <ProductDialog
      key={product.id}
      product={product}
      on.close={@editing = :nothing}
    />
  }
}

view ProductDialog(product: Product?, on.close) {
  var name: Text = product?.name else ""
  var price: TypedPrice? = if product is some(known) {
    TypedPrice.of(Dollars.units(known.price))
  } else {
    none
  }

  var icon: Text = product?.icon else "⭐"
  var color = product?.color else Color.yellow

  live title = if product is none { "New product" } else { "Edit this product" }

  fn save() {
    amount = @price else return
    id = product?.id else page.uuid()
    menu.save(Product {
      id,
      icon: @icon,
      name: unicode.trim(@name),
      price: amount.units,
      color: @color,
    })

    on.close()
  }

  action remove(take known: Product) {
    skip if running

    if await dialog.confirm(
      "Remove {known.name}?",
      detail: "Its key goes, and what's been rung up stays.",
      accept: "Remove it",
      decline: "Keep it",
      is_destructive: true,
    ) {
      menu.remove(known.id)
      await on.close()
    }
  }

  <dialog.Dialog aria-label={@title} on.close={on.close()}>
    <form on.submit={save()}>
      <h2>{@title}</h2>
      <label>"Name" <input maxlength="24" value={edit @name}/></label>
      <label>
        "Price" <input required inputmode="decimal" placeholder="0.00" value={edit @price}/>
      </label>
      <div class="choices" role="group" aria-label="Picture">
        for picture in pictures {
          <button type="button" aria-pressed={@icon == picture} on.click={@icon = picture}>
            {picture}
          </button>
        }
      </div>
      <div class="choices colors" role="group" aria-label="Key color">
        for choice in Color.all {
          <button
            type="button"
            class="key-{choice.name}"
            aria-label={choice.name}
            aria-pressed={@color == choice}
            on.click={@color = choice}
          ></button>
        }
      </div>
      <footer>
        if product is some(known) {
          <button type="button" class="danger" on.click={remove(known)}>"Remove"</button>
        }
        <button type="button" on.click={on.close()}>"Cancel"</button>
        <button class="primary" disabled={unicode.trim(@name).is_empty()}>"Save"</button>
      </footer>
    </form>
  </dialog.Dialog>
}
