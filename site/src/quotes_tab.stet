// Every quote that has come in, as a list to search and sort.
import fields
import icons { Icon }
import extra/data_table { column }
import ../../share/money { Money, dollars }
import ../../share/wording { possessive }
import ../../src/review { Review }
import ../../src/sheet { Quote }
import ./choose_button { ChooseButton }
import ./quote_forms { NewQuote, QuoteEditor }
import ./trades { included, label_of, trades_of }

data QuoteRow {
  id: Int,
  company: Text,
  trades: Text,
  includes: Text,
  notes: Text,
  price: Money,
  is_chosen: Bool,
}

QuoteRow is fields.Fields

fn QuoteRow.new(bid: Review, quote: Quote) -> QuoteRow {
  items = included(quote.offer, bid.items)
  QuoteRow {
    id: quote.id,
    company: quote.offer.company,
    trades: trades_of(items).map(trade => copy trade.name).join(", "),
    includes: items.map(item => label_of(bid, item)).join(", "),
    notes: quote.offer.notes,
    price: quote.offer.price,
    is_chosen: quote.is_chosen,
  }
}

pub view QuotesTab(bid: Review) {
  var is_adding = false
  var editing_id: Int? = none
  live columns = [
    column("company", "Subcontractor", cell_class: "wrap", also_shows: ["trades"]),
    column("includes", "Includes", sortable: false, cell_class: "wrap", also_shows: ["notes"]),
    column("price", "Whole price"),
    column("is_chosen", "In the bid"),
    data_table.actions_column("Edit"),
  ]
  live rows = bid.quotes.map(quote => QuoteRow(bid, quote))
  live table = data_table.table(@rows, row => "{row.id}", @columns, default_sort: "company")

  <div class="row">
    if not bid.quotes.is_empty() {
      <data_table.Search table={@table} label="Find a quote" class="search"/>
    }
    if bid.allowed.has(:estimate) and not bid.items.is_empty() {
      <button class="primary end" on.click={@is_adding = true}>
        <Icon name={icons.plus}/>"Enter a quote"
      </button>
    }
  </div>
  if bid.quotes.is_empty() {
    <div class="empty">
      <h2>"No quotes yet"</h2>
      <p>"Once the required work is listed, each quote goes in with the items that it includes."</p>
    </div>
  } else {
    <data_table.Table table={@table} label="Quotes">
      view cell(row, field) {
        <QuoteCell bid={bid} row={row} field={field} on.edit={@editing_id = row.id}/>
      }
    </data_table.Table>
    if @table.page_count > 1 { <data_table.Footer table={@table}/> }
  }
  if @is_adding { <NewQuote bid={bid} on.close={@is_adding = false}/> }
  if bid.quotes.first_where(quote => @editing_id == quote.id) is some(quote) {
    <QuoteEditor bid={bid} quote={quote} on.close={@editing_id = none}/>
  }
}

view QuoteCell(bid: Review, row: QuoteRow, field: Str, on.edit) {
  quote = bid.quotes.first_where(it => it.id == row.id) else return

  match field {
    "company" => <div class="titled"><strong>{row.company}</strong><small>{row.trades}</small></div>
    "includes" => <div class="titled">
      <span>{row.includes}</span>
      if not row.notes.is_blank() { <small class="remark">{row.notes}</small> }
    </div>
    "price" => "{dollars(row.price)}"
    "is_chosen" => <ChooseButton bid={bid} quote={quote}/>
    else => if bid.allowed.has(:estimate) {
      <button
        class="ghost icon small"
        aria-label="Edit {possessive(row.company)} quote"
        on.click={on.edit()}
      >
        <Icon name={icons.pencil}/>
      </button>
    }
  }
}
