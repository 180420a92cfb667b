// Refunding a sale from its receipt. undoing.tests has the receipt's other button.
import test_tabs { BrowserTab, css }
import ../support/readings { figures, lines, pile, readout }
import ../support/steps { close_till, count, open_sample_till, open_till, sell }

with test_tabs

fn start_refund(tab: BrowserTab) {
  tab.click("Journal")
  tab.click("Show sale 1")
  tab.click("Refund")
}

test "a refund goes back as it came, and its lines are voided on the report" {
  tab = open_till([("quarters", 4)])
  sell(tab, ["Hot dog"], ["$2 bill", "Rest on card"])
  start_refund(tab)
  expect tab.texts(css("dialog p")) == ["Give back $2.00 in cash.", "Put $1.25 back on their card."]
  tab.click("Refund it")
  expect lines(tab) == ["VOID 1 × Hot dog $3.25"] and not tab.is_visible("Refund")
  expect figures(tab)
    == ["Total $0.00", "Taken $2.00", "Card $1.25", "Given back $2.00", "Card −$1.25"]
  close_till(tab, [("quarters", 4)])
  expect figures(tab)[..4]
    == ["Total sales $0.00", "By cash $0.00", "By card $0.00", "Hot dog $3.25"]
  expect tab.texts(css(".verdict")) == ["Balanced"]
}

test "a refund asks for a coin if the drawer can't make it otherwise" {
  tab = open_till([("quarters", 1)])
  sell(tab, ["Coffee"], ["$2 bill"])
  start_refund(tab)
  expect tab.texts(css("dialog p")) == ["First ask for 1 quarter.", "Give back $2.00 in cash."]
  tab.click("Refund it")
  expect readout(tab) == "In the drawer $0.25"
}

test "an empty drawer can't give a refund" {
  tab = open_till([])
  sell(tab, ["Water"], ["$1 bill"])
  tab.click("Drawer")
  tab.click("Take out")
  count(tab, [("$1 bills", 1)])
  tab.click("Record it")
  start_refund(tab)
  expect tab.has_text(css("dialog p"), "can't make $1.00") and tab.is_disabled("Refund it")
}

test "a receipt and a refund show the very pieces" {
  tab = open_till([("$1 bills", 5), ("quarters", 5)])
  sell(tab, ["Coffee"], ["$5 bill"])
  tab.click("Journal")
  tab.click("Show sale 1")
  expect pile(tab) == [(:five, 1), (:one, 3), (:quarter, 1)]
  tab.click("Refund")
  expect pile(tab, within: "dialog") == [(:one, 1), (:quarter, 3)]
}

test "a refund gives a donation back too" {
  tab = open_sample_till()
  sell(tab, ["Coffee"], ["$2 bill", "“Keep the change”"])
  start_refund(tab)
  expect tab.texts(css("dialog p")) == ["Give back $2.00 in cash."]
  expect pile(tab, within: "dialog") == [(:two, 1)]
  tab.click("Refund it")
  expect figures(tab)
    == ["Total $0.00", "Taken $2.00", "Donated $0.25", "Given back $2.00", "Donated −$0.25"]
  expect readout(tab) == "In the drawer $90.00"
  close_till(tab, [])
  expect figures(tab)[..5]
    == ["Total sales $0.00", "By cash $0.00", "By card $0.00", "Coffee $1.75", "Total voided $1.75"]
}
