// A sale's lines on the till roll. Those that were voided are still there, struck through.
import ../rules/sale { Group, Line, grouped }
import ./words { dollars }

// `button` is drawn at the end of each line that still stands.
pub view Lines(lines: [Line], button: view(Group)) {
  <ul class="lines">
    for group in grouped(lines) key (group.name, group.price, group.is_voided) {
      <li class.voided={group.is_voided}>
        <span class="line">
          if group.is_voided { <b>"VOID "</b> }
          <span class="item">"{group.quantity} × {group.name} "</span>
          <span class="price">{dollars(group.cents())}</span>
        </span>
        if not group.is_voided { button(group) }
      </li>
    }
  </ul>
}
