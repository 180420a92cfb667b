// The warnings above the keys wait for a pause in the tapping.
import test_tabs { css, wait }
import ../support/fingers { open_sized, tap_repeatedly }
import ../support/readings { lines }
import ../support/steps { sell }

with test_tabs

type Trouble = storage_fills | storage_clears | day_is_damaged

// A tap that saves can bring a warning above the keys, or take one away.
test "a warning comes or goes only once the tapping has stopped" {
  set_time_limit(120s)
  tab = open_sized(each((390, 800), (1180, 820)))
  trouble = Trouble.all[each(0..Trouble.all.size)]
  is_counting = trouble is :day_is_damaged or each(true, false)
  if trouble is :day_is_damaged {
    tab.store(:unsent, "till", "damaged")
    tab.reload()
  } else {
    tab.set_storage_full(true)
    if trouble is :storage_clears {
      sell(tab, ["Apple"], ["Card"])
      tab.set_storage_full(false)
    }

    if is_counting { tab.click("Close") }
  }

  key = if is_counting { "One $20 bill more" } else { css(".key strong", text: "Cookie") }
  expect tab.is_visible(css(".alert")) == (trouble is not :storage_fills)
  tap_repeatedly(tab, key, 4, 700ms)
  if is_counting {
    expect tab.value("Number of $20 bills") == "4"
  } else {
    expect lines(tab) == ["4 × Cookie $3.40"]
  }

  wait(1.5s)
  expect tab.is_visible(css(".alert")) == (trouble is :storage_fills)
}
