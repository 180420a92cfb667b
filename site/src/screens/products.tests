import test_tabs { BrowserTab, css, wait }
import ../support/readings { lines }
import ../support/steps { click_each, open_sample_till, open_till, ring_up }

with test_tabs

fn open_products() -> BrowserTab {
  tab = open_till([])
  tab.click("Products")
  tab
}

test "a new product gets a key, which outlasts a reload" {
  tab = open_products()
  tab.click("Add a product")
  tab.type("Price", "2.5")
  expect tab.is_disabled("Save")
  tab.type("Name", "Taco")
  tab.click("🌮")
  tab.click("Save")
  tab.reload()
  ring_up(tab, ["Taco"])
  expect lines(tab) == ["1 × Taco $2.50"] and tab.texts(css(".picture")).last() == "🌮"
}

test "a price that's missing or out of range isn't saved" {
  tab = open_products()
  tab.click("Edit Hot dog")
  tab.type("Price", each("", "0", "-1", "1000", "free"))
  tab.click("Save")
  tab.click("Cancel")
  expect tab.texts(css(".product")).first() == "Hot dog $3.25"
}

test "changing or removing a product leaves what's been rung up alone" {
  tab = open_till([])
  ring_up(tab, ["Soda", "Apple"])
  tab.click("Products")
  tab.click("Edit Soda")
  tab.type("Price", "2")
  tab.click("Save")
  tab.click("Edit Apple")
  tab.click("Remove")
  tab.click("Remove it")
  tab.click("Sell")
  ring_up(tab, ["Soda"])
  expect lines(tab) == ["1 × Soda $1.40", "1 × Apple $0.70", "1 × Soda $2.00"]
  expect tab.count(css(".key")) == 11
}

test "the keys can be put in another order" {
  tab = open_products()
  tab.press_in(css("li:first-child button:not(.icon)"), "space")
  tab.press("right")
  tab.press("space")
  tab.click("Sell")
  expect tab.texts(css(".key strong"))[..2] == ["Pizza slice", "Hot dog"]
}

test "a price that couldn't be saved is saved once there's room" {
  tab = open_products()
  tab.set_storage_full(true)
  tab.click("Edit Soda")
  tab.type("Price", "2")
  tab.click("Save")
  tab.set_storage_full(false)
  wait(10s)
  tab.reload()
  ring_up(tab, ["Soda"])
  expect lines(tab) == ["1 × Soda $2.00"]
}

test "the sample prices don't take the place of damaged ones unannounced" {
  tab = open_till([])
  tab.store(:unsent, "products", `[{"id":"Soda","price":2`)
  tab.reload()
  expect tab.has_text(css(".alert"), "sample products")
}

test "a product is only removed once that's confirmed" {
  tab = open_products()
  tab.click("Edit Apple")
  tab.type("Name", "Pear")
  click_each(tab, ["Remove", "Keep it"])
  expect tab.value("Name") == "Pear"
  click_each(tab, ["Cancel", "Sell"])
  expect tab.texts(css(".key strong")).has("Apple")
  click_each(tab, ["Products", "Edit Apple", "Remove", "Remove it", "Sell"])
  expect not tab.texts(css(".key strong")).has("Apple")
}

test "once every product is removed, the samples don't come back" {
  tab = open_sample_till()
  names = tab.texts(css(".key strong"))
  tab.click("Products")
  for name in names { click_each(tab, ["Edit {name}", "Remove", "Remove it"]) }
  expect names.size == 12 and tab.is_visible("There's nothing on sale yet.")
  tab.reload()
  tab.click("Sell")
  expect tab.count(css(".key")) == 0 and tab.count(css(".alert")) == 0
  expect tab.is_visible("Add something to sell on the Products screen.")
}
