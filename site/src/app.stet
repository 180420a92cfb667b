import icons { Icon }
import widgets/dialog
import widgets/tabs
import widgets/toasts
import ./parts/warnings { Warnings }
import ./parts/words { dollars }
import ./screens/closing_up { ClosingUp }
import ./screens/drawer_jobs { DrawerJobs }
import ./screens/journal { Journal }
import ./screens/opening { Opening }
import ./screens/products { Products }
import ./screens/reports { Reports }
import ./screens/selling { Selling }
import ./screens/undoing { UndoDialog }
import ./state/menu
import ./state/screen
import ./state/till
import ./taps/shield { DoubleTapShield }
import ./taps/steady { SteadyPage }

// These can't be undone.
claim before till.close(_, _) { dialog.confirm returned true }
claim before till.clear_count(_) { dialog.confirm returned true }
claim before till.recount(_, _, _, _) { dialog.confirm returned true }
claim before menu.remove(_) { dialog.confirm returned true }

view Page() {
  <SteadyPage class="till dark">
    <header class="bar">
      <strong class="name"><Icon name={icons.coins}/>"Snack Till"</strong>
      <tabs.Tabs
        id="screens"
        aria-label="Screens"
        items={screen.available}
        selected={screen.shown}
        on.select={screen.show(value)}
      >
        view label(item) { {item.title} }
      </tabs.Tabs>
      <Readout/>
    </header>
    <Warnings/>
    <main><tabs.Panel id="screens" class="station"><Station/></tabs.Panel></main>
    if till.stage is :open(shift) { <UndoDialog shift={shift}/> }
    <DoubleTapShield/>
    <dialog.ConfirmDialog/>
    <toasts.ToastList/>
  </SteadyPage>
}

view Station() {
  match screen.shown {
    :opening => <Opening/>
    :selling => if till.stage is :open(shift) { <Selling shift={shift}/> }
    :drawer => if till.stage is :open(shift) { <DrawerJobs shift={shift}/> }
    :journal => if till.stage is :open(shift) { <Journal shift={shift}/> }
    :closing_up => if till.stage is :open(shift) { <ClosingUp shift={shift}/> }
    :products => <Products/>
    :reports => <Reports/>
  }
}

view Readout() {
  <p class="readout">
    if till.stage is :open(shift) {
      <small>"In the drawer "</small>
      {dollars(shift.drawer.cents())}
    } else {
      "Closed"
    }
  </p>
}
