// Drawer's work area, which is laid out alike for a move and a recount.
import ../parts/drawer { Drawer }
import ../rules/cash { Cash, Piece }
import ./odd_money { OddMoneySwitch }

// The drawer is drawn with `cash` in it, and says under each compartment what the till holds,
// `held`. `jobs` is drawn beside the heading, and `notice` above the drawer.
pub view DrawerWork(
  title: Str,
  hint: Str,
  held: Cash,
  cash: Cash,
  jobs: view(),
  notice: view(),
  field: view(Piece),
  lit: Cash = Cash.empty(),
) {
  <div class="work">
    <header>
      <hgroup>
        <h1>{title}</h1>
        <p>{hint}</p>
      </hgroup>
      jobs()
    </header>
    <OddMoneySwitch/>
    notice()
    <Drawer cash={cash} lit={lit} is_large={true}>
      view under(piece) {
        <small>"Holds " <b class="held">"{held.count(piece)}"</b></small>
        field(piece)
      }
    </Drawer>
  </div>
}
