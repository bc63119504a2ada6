// The rows that show in the table of leaves, when it's too short for them all.
import icons { Icon }
import page { Rect }
import ../state/garden
import ../state/selection
import ./layout { Layout }

// The table's header and its totals stay put, and the rows scroll between these two heights.
fn window_edges() -> (F64, F64)? {
  (header, totals) = (try Layout.rect("#leaf-table th"), try Layout.rect("#leaf-table .totals td"))
  (header.y + header.height, totals.y)
}

// `Window.scroll_into_view` would move the page too.
fn show_selected_row() {
  (top, bottom) = window_edges() else return
  row = Layout.rect("#leaf-table tr:has([aria-current=true])") else return
  box = Layout.rect("#leaf-table") else return
  table = Layout.rect("#leaf-table table") else return
  if row.y < top or row.y + row.height > bottom {
    by = if row.y < top { (row.y - top).floor() } else { (row.y + row.height - bottom).ceil() }
    Window.scroll(
      "leaf-table",
      (box.x - table.x).round().to_int_clamped(),
      (box.y - table.y + by).round().to_int_clamped(),
    )
  }
}

var above = 0
var below = 0

pub fn count_hidden_rows() {
  (top, bottom) = window_edges() else return
  var rows = List<Rect>()
  for place in 1..=garden.plot.leaves.size {
    if Layout.rect("#leaf-table tbody tr:nth-child({place})") is some(row) { rows.push(row) }
  }

  // The note mustn't be what crowds them out.
  fits =
    rows.sum(row => row.height) < bottom - top + (Layout.rect(".more-rows")?.height else 0.0) + 1.0
  @above = if fits { 0 } else { rows.count(row => row.y <= top - 1.0) }
  @below = if fits { 0 } else { rows.count(row => row.y + row.height >= bottom + 1.0) }
}

// Keeps the selected leaf's row in view, and says how many others aren't.
pub view RowWindow() {
  var height = 0.0

  task measure {
    await layout.watch("#leaf-table", box => @height = box.height)
  }

  task follow {
    restart on garden.plot, selection.count, @height

    await next_draw()
    show_selected_row()
    count_hidden_rows()
  }

  if @above + @below > 0 {
    <p class="more-rows">
      if @above > 0 {
        <span>
          <Icon name={icons.chevrons_up}/>"{@above.with_noun("more row", "more rows")} above"
        </span>
      }
      if @below > 0 {
        <span>
          <Icon name={icons.chevrons_down}/>"{@below.with_noun("more row", "more rows")} below"
        </span>
      }
    </p>
  }
}
