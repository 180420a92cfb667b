// Which screen is showing.
import ./till

pub table Screen | title: Str | when_open: Bool | when_closed: Bool {
  opening        | "Open"     | false           | true
  selling        | "Sell"     | true            | false
  drawer         | "Drawer"   | true            | false
  journal        | "Journal"  | true            | false
  products       | "Products" | true            | true
  reports        | "Reports"  | true            | true
  closing_up     | "Close"    | true            | false
}

var chosen = Screen.selling

pub live available = Screen.all.filter(screen => if till.stage is :open(_) {
  screen.when_open
} else {
  screen.when_closed
})

// Opening or closing the till, even in another tab, can take the chosen screen away.
pub live shown = if @available.has(@chosen) { @chosen } else { @available[0] }

pub fn show(screen: Screen) { @chosen = screen }
