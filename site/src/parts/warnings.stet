// Trouble with what's saved. Each warning is on every screen, and can't be dismissed.
import router
import ../state/menu
import ../state/till
import ../taps/pause { after_tapping }

// A tap on a key can change either of these, since it saves.
data Trouble { has_unsaved_changes: Bool, is_day_unreadable: Bool }

pub view Warnings() {
  live has_unsaved_changes = till.has_failed or menu.has_failed
  live trouble = after_tapping(Trouble {
    has_unsaved_changes: @has_unsaved_changes,
    is_day_unreadable: till.is_unreadable,
  })

  task ask_before_leaving {
    run while @has_unsaved_changes

    await router.ask_before_leaving("Leave, and lose the changes that haven't been saved?")
  }

  if @trouble.shown.has_unsaved_changes {
    <p class="alert danger" role="alert">
      "This tab's changes aren't being saved, so a reload would lose them. If this doesn't go away, close the day here and print its report."
    </p>
  }
  if @trouble.shown.is_day_unreadable {
    <p class="alert danger" role="alert">
      "The saved day is damaged or doesn't add up, so it's been set aside. Count the drawer to start afresh."
    </p>
  }
  if menu.is_unreadable {
    <p class="alert danger" role="alert">
      "The saved products are damaged, so these are the sample products. Check their prices on the Products screen."
    </p>
  }
}
