import icons { Icon }
import widgets/dialog
import widgets/toasts
import ./parts/words { dollars }
import ./screens/opening { Opening }
import ./screens/selling { Selling }
import ./state/till

view Page() {
  <div class="till dark">
    <header class="bar">
      <strong class="name"><Icon name={icons.coins}/>"Snack Till"</strong>
      <Readout/>
    </header>
    if till.is_unreadable {
      <p class="alert danger" role="alert">
        "The saved day is damaged or doesn't add up, so it's been set aside. Count the drawer to start afresh."
      </p>
    }
    <main class="station">
      if till.stage is :open(shift) { <Selling shift={shift}/> } else { <Opening/> }
    </main>
    <dialog.ConfirmDialog/>
    <toasts.ToastList/>
  </div>
}

view Readout() {
  <p class="readout">
    if till.stage is :open(shift) {
      <small>"In the drawer "</small>
      {dollars(shift.drawer.cents())}
    } else {
      "Closed"
    }
  </p>
}
