// The products on sale, in the order of their keys.
import json { Json }
import storage
import extra/sortable
import ../rules/sale { Price }
import ./retrying { retry_failed_saves }

pub type Color = yellow | pink | blue | green

pub data Product { key id: Text, icon: Text, name: Text, price: Price, color: Color }
Product is Json

fn starter(icon: Str, name: Str, price: Price, color: Color) -> Product {
  Product { id: name, icon, name, price, color }
}

const starters: List<Product> = [
  starter("🌭", "Hot dog", 325, :yellow),
  starter("🍕", "Pizza slice", 275, :yellow),
  starter("🥨", "Pretzel", 210, :yellow),
  starter("🍿", "Popcorn", 150, :yellow),
  starter("🍩", "Donut", 135, :pink),
  starter("🍪", "Cookie", 85, :pink),
  starter("🍫", "Chocolate", 120, :pink),
  starter("🍭", "Lollipop", 29, :pink),
  starter("☕", "Coffee", 175, :blue),
  starter("🥤", "Soda", 140, :blue),
  starter("💧", "Water", 100, :blue),
  starter("🍎", "Apple", 70, :green),
]

live saved = storage.slot("products", starters, area: :unsent)
live saving = retry_failed_saves(@saved)

pub live products = @saved.value
pub live is_unreadable = @saved.is_unreadable
pub live has_failed = @saving.has_failed

// Replaces the product that has its id, or else adds it.
pub fn save(product: Product) {
  @saved.change(all => {
    if all.find_where(other => other.id == product.id) is some(position) {
      all[position] = product
    } else {
      all.push(product)
    }
  })
}

pub fn remove(id: Str) {
  @saved.change(all => all.retain(product => product.id != id))
}

pub fn reorder(move: sortable.Move<Text>) {
  @saved.change(all => move.apply(edit all, product => product.id))
}
