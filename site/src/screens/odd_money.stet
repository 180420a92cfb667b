// The switch that keeps odd money out of change and refunds.
import ../state/till

pub view OddMoneySwitch() {
  <label class="odd-money">
    <input
      type="checkbox"
      role="switch"
      aria-labelledby="odd-money-name"
      aria-describedby="odd-money-kinds"
      checked={till.odd_money is :kept}
      on.change={till.set_odd_money(if checked { :kept } else { :given })}
    />
    <span id="odd-money-name">"Keep odd money for the bank"</span>
    <small id="odd-money-kinds">
      "While it's on, $2 bills, dollar coins and half dollars are given only as a last resort."
    </small>
  </label>
}
