// The lines that a bid's total is made of.
import fields
import extra/data_table { Query, column }
import ../../share/money { Money, dollars }
import ../../src/review { Review }
import ./markup_words { amount_text, kind_text }
import ./trades { included, label_of }

pub data Line { id: Text, name: Text, is_allowance: Bool, covers: Text, notes: Text, amount: Money }
pub Line is fields.Fields

// The chosen quotes, and then the allowances.
pub fn lines_of(bid: Review) -> List<Line> {
  quotes = bid.quotes.filter(quote => quote.is_chosen).map(quote => Line {
    id: "quote {quote.id}",
    name: quote.offer.company,
    is_allowance: false,
    covers: included(quote.offer, bid.items).map(item => label_of(bid, item)).join(", "),
    notes: quote.offer.notes,
    amount: quote.offer.price,
  })

  allowances = bid.items.filter_map(item => item.allowance.map(guess => Line {
    id: "allowance {item.id}",
    name: "Allowance",
    is_allowance: true,
    covers: label_of(bid, item),
    notes: guess.basis,
    amount: guess.amount,
  }))

  quotes + allowances
}

pub view Ledger(bid: Review) {
  var query = Query { page_size: data_table.max_server_page_size }
  live lines = lines_of(bid)
  live columns = [
    column("name", "Priced by", cell_class: "wrap"),
    column("covers", "Covers", sortable: false, cell_class: "wrap"),
    column("amount", "Amount", cell_class: "card-top"),
  ]
  live table = data_table.table(@lines, line => line.id, @columns, @query, on.query: @query = value)

  <div class="ledger">
    <data_table.Table
      table={@table}
      label="What the total is made of"
      empty="Nothing is priced yet."
    >
      view cell(line, field) {
        match field {
          "name" => if line.is_allowance {
            <strong class="guessed">"Allowance"</strong>
          } else {
            <strong>{line.name}</strong>
          }
          "covers" => <div class="titled">
            <span>{line.covers}</span>
            if not line.notes.is_blank() { <small class="remark">{line.notes}</small> }
          </div>
          else => "{dollars(line.amount)}"
        }
      }
    </data_table.Table>
    <dl>
      <div><dt>"Chosen quotes"</dt><dd>{dollars(bid.summary.quoted)}</dd></div>
      <div><dt>"Allowances"</dt><dd>{dollars(bid.summary.guesswork)}</dd></div>
      <div class="cost"><dt>"Cost"</dt><dd>{dollars(bid.summary.cost)}</dd></div>
      for line in bid.markups key line.markup.id {
        <div>
          <dt class="titled">
            <span>{line.markup.rule.name}</span><small>{kind_text(line.markup.rule.pricing)}</small>
          </dt>
          <dd>{amount_text(line)}</dd>
        </div>
      }
      <div class="total"><dt>"Bid total"</dt><dd>{dollars(bid.summary.total)}</dd></div>
    </dl>
  </div>
}
