// The list of what each trade costs, for the sign-off and the spreadsheet.
import fields
import extra/data_table { Query, column }
import ../../share/money { Money, dollars, percent }
import ../../share/wording { possessive }
import ../../src/review { Review }
import ./trades { shared_note, trades_of }

pub table CostKind | label: Str {
  trade            | "Trade"
  shared_quote     | "Several trades"
  cost             | "Cost"
}

pub data CostLine {
  id: Text,
  kind: CostKind,
  name: Text,
  gaps: Text? = none,
  note: Text? = none,
  amount: Money,
}

pub CostLine is fields.Fields

// The trades in the grid's order, then the quotes for several trades, and then the cost.
pub fn cost_lines_of(bid: Review) -> List<CostLine> {
  trades = trades_of(bid.items).map(trade => {
    cost = bid.breakdown.trades[trade.name]
    gaps = trade.items.count(item => item.coverage is :gap)
    CostLine {
      id: "trade {trade.name}",
      kind: :trade,
      name: trade.name,
      gaps: if gaps > 0 { gaps.with_noun("gap", "gaps") } else { none },
      note: shared_note(cost),
      amount: cost.subtotal,
    }
  })

  shared = bid.breakdown.shared_quotes.map(quote => CostLine {
    id: "quote {quote.id}",
    kind: :shared_quote,
    name: quote.trades,
    note: "{possessive(quote.company)} quote across trades",
    amount: quote.price,
  })

  trades + shared + [CostLine { id: "cost", kind: :cost, name: "Cost", amount: bid.summary.cost }]
}

pub view CostByTrade(bid: Review) {
  live lines = cost_lines_of(bid)
  live columns = [
    column("name", "Trade", sortable: false, cell_class: "wrap"),
    column("amount", "Subtotal", sortable: false),
    column("share", "Share", sortable: false, numeric: true, has_data: false),
  ]
  live whole_list = Query { page_size: data_table.max_server_page_size }
  live table = data_table.table(@lines, line => line.id, @columns, @whole_list)

  <data_table.Table table={@table} label="Cost by trade" cards={false} class="cost-by-trade">
    view cell(line, field) {
      match field {
        "name" => <div
          class="titled"
          class.shared={line.kind is :shared_quote}
          class.cost={line.kind is :cost}
        >
          <span class="row">
            <strong>{line.name}</strong>
            if line.gaps is some(gaps) { <span class="badge gap">{gaps}</span> }
          </span>
          if line.note is some(note) { <small>{note}</small> }
        </div>
        "amount" => "{dollars(line.amount)}"
        else => if line.kind is not :cost { "{percent(line.amount, bid.summary.cost)}" }
      }
    }
  </data_table.Table>
}
