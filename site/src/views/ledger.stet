// Each leaf's light, and where the rest of it went.
import fields
import icons { Icon }
import extra/data_table
import ../picture/tint
import ../state/garden
import ../state/selection
import ../state/shown
import ./row_window { RowWindow, count_hidden_rows }

// The figures are none until a day has given them.
data Line { leaf: Int, caught: Int?, to_leaves: Int?, to_scenery: Int? }
Line is fields.Fields

live lines = List.filled_by(garden.plot.leaves.size, i => Line {
  leaf: i + 1,
  caught: shown.score.map(score => score.by_leaf[i]),
  to_leaves: shown.losses.get(i).map(loss => loss.to_leaves.sum()),
  to_scenery: shown.losses.get(i)?.to_scenery,
})

live has_scenery = not garden.plot.obstacles().is_empty()

pub view Ledger() {
  live columns = [
    data_table.column("leaf", "Leaf"),
    data_table.column("caught", "Caught", numeric: true),
    data_table.column("to_leaves", "Stolen", numeric: true),
    data_table.column("to_scenery", "Blocked", numeric: true),
  ].filter(column => column.field != "to_scenery" or @has_scenery)
  live table = data_table.table(@lines, line => "{line.leaf}", @columns, default_sort: "-leaf")

  <section class="ledger" class.outdated={shown.is_outdated} aria-label="Light by leaf">
    <data_table.Table
      table={@table}
      label="Rays for each leaf"
      cards={false}
      id="leaf-table"
      on.scroll={count_hidden_rows()}
    >
      view body() {
        for index, row in @table.page key row.id {
          <data_table.TableRow table={@table} index={index} row={row} cell={Cell}/>
        }
        <Totals/>
      }
    </data_table.Table>
    <RowWindow/>
    <p>
      "Stolen rays met another of its leaves first."
      if @has_scenery { " Blocked rays met a fence or a neighbor." }
    </p>
  </section>
}

fn figure(rays: Int?) -> Text { rays.map(count => count.with_commas()) else "–" }

view Cell(line: Line, field: Text) {
  match field {
    "leaf" => <LeafButton index={line.leaf - 1}/>
    "caught" => <b>{figure(line.caught)}</b>
    "to_leaves" => "{figure(line.to_leaves)}"
    else => "{figure(line.to_scenery)}"
  }
}

// A row can outlast its leaf for a moment, while the plot is changing.
view LeafButton(index: Int) {
  leaf = garden.plot.leaves.get(index) else return
  color = shown.tints?.get(index) else tint.untinted
  is_pinned = shown.pinned.has(index)

  <div class="leaf-name">
    <button
      class="plain row-link"
      aria-label="Select leaf {index + 1}"
      aria-description={if is_pinned { "Pinned" } else { none }}
      aria-current={index == selection.leaf}
      on.click={selection.select(index)}
    >
      <span class="swatch" style.background-color="{color}"></span>
      "{index + 1} "
      <small>{leaf.outline.name}</small>
    </button>
    if is_pinned {
      <span class="pin" role="img" aria-label="Pinned"><Icon name={icons.pin}/></span>
    }
  </div>
}

view Totals() {
  live is_known = not shown.losses.is_empty()

  <tr class="totals">
    <td>
      if shown.plant == :yours { "Your plant" } else { "{shown.plant.label}" }
    </td>
    <td>{figure(shown.score?.total)}</td>
    <td>
      {figure(if @is_known { shown.losses.sum(loss => loss.to_leaves.sum()) } else { none })}
    </td>
    if @has_scenery {
      <td>
        {figure(if @is_known { shown.losses.sum(loss => loss.to_scenery) } else { none })}
      </td>
    }
  </tr>
}
