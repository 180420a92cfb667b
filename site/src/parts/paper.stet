// The till roll, on which tickets and reports are written.
import ./words { dollars }

// The buttons stay in view below the paper, however long it gets. `objection` goes with them, and
// says why the main one can't be pressed.
pub view Paper(title: Str, children: view(), buttons: view(), objection: Text? = none) {
  <aside aria-label={title}>
    <div class="paper light" id="paper" tabindex="0">
      <h2>{title}</h2>
      children()
    </div>
    <footer>
      if objection is some(text) { <p class="objection" role="alert">{text}</p> }
      buttons()
    </footer>
  </aside>
}

pub view Figure(label: Str, cents: Int, is_total: Bool = false) {
  <p class="figure" class.total={is_total}><span>"{label} "</span><span>{dollars(cents)}</span></p>
}
