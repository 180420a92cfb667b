// Nothing is recorded while one of its fields holds a bad entry, on any screen that takes numbers.
import random
import test_tabs { BrowserTab, css, open_blank_tab, open_tab, role }
import ./rules/cash { Piece }
import ./support/readings { figures, objection }
import ./support/steps { offer, press_main, start_recount }

with test_tabs

type Form = opening | closing | recount | move | payment

// `side` is the button that shows the field, and `name` is what a message calls it.
data Field { side: Text? = none, label: Text, name: Text }

fn fields_of(form: Form) -> List<Field> {
  counts = Piece.all.map(piece => Field { label: "Number of {piece.plural}", name: piece.plural })
  match form {
    :opening | :closing | :recount => counts
    :move => ["Put in", "Take out"].flat_map(side => counts.map(field => Field { ..field, side }))
    :payment => [Field { label: "Or part on card", name: "card amount" }]
  }
}

// Only a bad entry stands between this tab and its main button.
fn ready_for(form: Form) -> BrowserTab {
  tab = open_tab("/")
  if form is :opening { return tab }
  for piece in Piece.all { tab.type("Number of {piece.plural}", "9999") }
  press_main(tab)
  if form is :payment { offer(tab, ["Hot dog"], ["$5 bill"]) }
  if form is :closing { tab.click("Close") }
  if form is :move { tab.click("Drawer") }
  if form is :recount { start_recount(tab, []) }
  tab
}

fn enter(tab: BrowserTab, field: Field, text: Str) {
  if field.side is some(side) { tab.click(side) }
  tab.type(field.label, text)
}

fn shown_in(tab: BrowserTab, field: Field) -> Text {
  if field.side is some(side) { tab.click(side) }
  tab.value(field.label)
}

fn bad_entries(form: Form) -> List<Text> {
  if form is :payment { return ["2.5o", "-1", ".", "1.005", "$2", "1 2", "100000"] }
  ["4o", "-1", "-", "1.5", "1e2", "1 2", "10000", "99999999999999999999"]
}

fn good_entries(form: Form) -> List<Text> {
  if form is :payment { return ["", " ", "0", ".5", "2.", " 2.50 "] }
  ["", " ", "0", "007", " 40 ", "9999", "9,999"]
}

test "the main button waits just while an entry is bad, and the message names just those" {
  set_time_limit(120s)
  form = Form.all[each(0..Form.all.size)]
  var rng = random.new(each(1, 2))
  (tab, fields, bad) = (ready_for(form), fields_of(form), bad_entries(form))
  var typed = fields.map(_ => Text("1"))
  for field in fields { enter(tab, field, "1") }

  // Each entry is tried in one of three fields, so that they're often all put right.
  in_use = List.filled_by(3, _ => rng.below(fields.size))
  var entries = bad + good_entries(form) + good_entries(form)
  rng.shuffle(edit entries)
  for entry in entries {
    at = in_use[rng.below(3)]
    enter(tab, fields[at], entry)
    tab.press("tab")
    typed[at] = entry

    var wrong = Set<Text>()
    for i, field in fields {
      if bad.has(typed[i]) { wrong.add(field.name) }
    }

    message = objection(tab)
    expect tab.is_disabled(css("aside .primary")) == (wrong.size > 0)
    expect message.is_empty() == (wrong.size == 0)
    for field in fields { expect message.contains(field.name) == wrong.has(field.name) }
    if bad.has(entry) { expect tab.value(fields[at].label) == entry }
  }
}

test "a bad entry is only forgotten along with its text" {
  set_time_limit(120s)
  form = Form.all[each(0..Form.all.size)]
  (tab, fields) = (ready_for(form), fields_of(form))
  screen = role(:tab, tab.texts(css("[role=tab][aria-selected=true]"))[0])
  for entry in ["2", "2o"] { enter(tab, fields[0], entry) }
  if each(true, false) { tab.reload() } else { tab.click("Products") }
  tab.click(screen)
  if tab.is_visible("Pay $3.25") { offer(tab, [], ["$5 bill"]) }
  if form is :recount { tab.click("Recount") }
  if form is :move { enter(tab, fields[1], "1") }

  // A recount starts from what the till holds.
  untouched = if form is :recount { "9999" } else { "" }
  shown = shown_in(tab, fields[0])
  expect shown == "2o" or shown == untouched
  expect tab.is_disabled(css("aside .primary")) == (shown == "2o")
  expect objection(tab).is_empty() == (shown == untouched)
}

test "the message is in view, and covers nothing that was in view before it" {
  set_time_limit(120s)
  form = Form.all[each(0..Form.all.size)]
  (width, height) = each((360, 740), (1024, 768))
  tab = ready_for(form)
  tab.resize(width, height)
  bar = tab.bounding_box(css("aside footer"))
  for field in fields_of(form) {
    enter(tab, field, "x")
    message = tab.bounding_box(css("aside footer [role=alert]"))
    expect message.y >= 0.0 and message.y + message.height <= F64(height)
    expect not tab.bounding_box(field.label).overlaps(message)

    // On a phone the page scrolls behind the buttons' bar, so the message has to fit in that.
    controls = if width == 360 { "aside footer button" } else { "button, input" }
    expect not tab.bounding_boxes(css(controls)).any(box => box.overlaps(message))
    if width == 360 {
      expect tab.bounding_box(css("aside footer")).height == bar.height
    }
  }

  expect not tab.overflows_horizontally(css("html"))
}

test "a card amount may have the decimal mark that's on the device's keypad" {
  tab = open_blank_tab()
  tab.set_language("de")
  tab.visit("/")
  press_main(tab)
  offer(tab, ["Hot dog"], [])
  tab.type("Or part on card", "3,25")
  expect figures(tab).has("Charge the card $3.25") and tab.is_enabled("Complete sale")
}
