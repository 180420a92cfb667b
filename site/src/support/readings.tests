// What the page tests read from the screen, and from storage.
import test_tabs { BrowserTab, css }

// What the message by the main button says, or "" if there's none.
pub fn objection(tab: BrowserTab) -> Text { tab.texts(css("aside footer [role=alert]")).join("") }

pub fn figures(tab: BrowserTab) -> List<Text> { tab.texts(css(".figure")) }

pub fn readout(tab: BrowserTab) -> Text { tab.texts(css(".readout")).join("") }

pub fn lines(tab: BrowserTab) -> List<Text> { tab.texts(css(".line")) }

// The counts under the drawer, from the $100 bills down to the pennies.
pub fn holdings(tab: BrowserTab) -> Text { tab.texts(css(".held")).join(" ") }

pub fn pile(tab: BrowserTab) -> List<Text> {
  tab.texts(css(".pile .counted")).map(text => text.replace(" ", ""))
}

pub fn saved_till(tab: BrowserTab) -> Text {
  tab.stored(:unsent, "till") else panic("nothing was saved")
}
