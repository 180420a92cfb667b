// Why each line of a closed day is either sold or voided, one sale and one line at a time.
part of totals

proof fn sales_split(open: [Sale], closed: [Sale]) {
  require open.size == closed.size
  require every id, sale in closed {
    not sale.is_unfinished()
      and keeps_lines(open[id].lines, sale.lines)
      and open[id].lines.size == sale.lines.size
  }

  claim closed.sum(sale => lines_sold(sale).sum(line => line.price))
      + closed.sum(sale => cents_voided(sale.lines))
    == open.sum(sale => sale.lines.sum(line => line.price))

  if open.size > 0 {
    last = open.size - 1
    lines_split(open[last].lines, closed[last].lines)
    sales_split(open[..last], closed[..last])
  }
}

proof fn lines_split(before: [Line], after: [Line]) {
  require before.size == after.size and keeps_lines(before, after)
  claim after.filter(line => line.void is none).sum(line => line.price) + cents_voided(after)
    == before.sum(line => line.price)

  if before.size > 0 {
    lines_split(before[..before.size - 1], after[..before.size - 1])
  }
}
