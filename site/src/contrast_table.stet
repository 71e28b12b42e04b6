// Each marked pair, with the contrast that it has in a scheme.
import fields
import extra/data_table
import ./contrast { ratio_text }
import ./one_decimal { tenths_text }
import ./scheme { Scheme }

data Reading { pair: Text, front: Size, back: Size, ratio: Int, target: contrast.Target }
Reading is fields.Fields

fn readings(scheme: Scheme) -> List<Reading> {
  scheme.brief.pairs.sorted_by(pair => (pair.front, pair.back)).map(pair => Reading {
    pair: scheme.brief.pair_name(pair),
    front: pair.front,
    back: pair.back,
    ratio: contrast.hundredths(scheme.colors[pair.front], scheme.colors[pair.back]),
    target: pair.target,
  })
}

pub view ContrastTable(scheme: Scheme) {
  live columns = [
    data_table.column("pair", "Pair"),
    data_table.column("ratio", "Ratio", numeric: true),
    data_table.column("target", "Target", numeric: true),
  ]
  live table =
    data_table.table(readings(scheme), row => "{row.front}-{row.back}", @columns, is_paged: false)

  <data_table.Table
    table={@table}
    label="Contrast of each pair"
    empty="No pairs are marked yet."
    cards={false}
  >
    view cell(row, field) {
      match field {
        "pair" => {
          <span
            class="specimen"
            aria-hidden="true"
            style.color="{scheme.colors[row.front].css()}"
            style.background-color="{scheme.colors[row.back].css()}"
          ></span>
          {row.pair}
        }
        "ratio" => <strong>{ratio_text(row.ratio)}</strong>
        else => "≥ {tenths_text(row.target)}"
      }
    }
  </data_table.Table>
  <p class="hint">
    "These are WCAG 2 ratios. They're cut off at two decimals, and never rounded up."
  </p>
}
