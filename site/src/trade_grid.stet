// One trade's part of the grid. It has a row for each item, and a column for each quote that
// includes any of them.
import extra/data_table { Column, Query, column }
import ../../share/money { dollars }
import ../../share/wording { possessive }
import ../../src/review { Review, ShownItem }
import ../../src/sheet { Quote }
import ./choose_button { ChooseButton }
import ./coverage { CoverageBadge, Mark, mark_for, needs_attention, tone }
import ./grid_forms { Form }
import ./printing { ButtonOrWords, is_long_name }
import ./swaps { SwapLink }
import ./trades { Trade, included, label_of, shared_note, trades_of }

pub fn anchor_of(trade: Trade) -> HtmlName { "trade-{trade.items.first()?.id else 0}" }

pub view TradeGrid(bid: Review, trade: Trade, on.open: Form) {
  live quotes = bid.quotes.filter(quote => not included(quote.offer, trade.items).is_empty())
  live also_in = Map.of(@quotes, quote => (quote.id, other_trades(bid, trade, quote)))
  live columns = columns_for(@quotes)
  live whole_trade = Query { page_size: data_table.max_server_page_size }
  live table = data_table.table(trade.items, item => "{item.id}", @columns, @whole_trade)

  <section
    class="card trade"
    style.--quotes="{@quotes.size}"
    id={anchor_of(trade)}
    tabindex="-1"
    aria-label={trade.name}
  >
    <div class="above"><TradeTitle bid={bid} trade={trade}/></div>
    <data_table.Table
      table={@table}
      label="Quotes for {trade.name}"
      cards={false}
      class="pin-first coverage-grid"
    >
      view header(_index, heading) {
        if quote_for(heading.field, @quotes) is some(quote) {
          <QuoteHeading
            bid={bid}
            quote={quote}
            also_in={@also_in[quote.id]}
            on.open={on.open(value)}
          />
        } else if heading.field == "work.name" {
          <TradeHeading bid={bid} trade={trade} on.open={on.open(value)}/>
        } else {
          <td></td>
        }
      }
      view cell(item, field) {
        if quote_for(field, @quotes) is some(quote) {
          <span class="mark-cell" class.chosen={quote.is_chosen}>
            <Mark kind={mark_for(item, quote)}/>
          </span>
        } else if field == "work.name" {
          <ItemCell bid={bid} item={item} on.open={on.open(value)}/>
        }
      }
    </data_table.Table>
    for quote in @quotes key quote.id {
      <QuoteFootnote quote={quote} also_in={@also_in[quote.id]}/>
    }
  </section>
}

// The last column takes up the spare width, so that every trade's columns line up.
fn columns_for(quotes: [Quote]) -> List<Column> {
  var columns: List<Column> = [column("work.name", "Item", cell_class: "wrap")]
  for quote in quotes {
    columns.push(column("{quote.id}", quote.offer.company, has_data: false))
  }

  columns.push(column("spare", "More", has_data: false))
  columns
}

fn quote_for(field: Str, quotes: [Quote]) -> Quote? {
  quotes.first_where(quote => field.to_int() == quote.id)
}

view TradeHeading(bid: Review, trade: Trade, on.open: Form) {
  <th scope="col" class="trade-heading" aria-label={trade.name}>
    <div class="beside"><TradeTitle bid={bid} trade={trade}/></div>
    if bid.allowed.has(:estimate) {
      <button
        class="link screen-only"
        aria-label="Enter a quote for {trade.name}"
        on.click={on.open(:new_quote(trade.name))}
      >
        "Enter a quote"
      </button>
    }
  </th>
}

// It's drawn both beside the quotes and above them, and the style sheet shows one of the two.
view TradeTitle(bid: Review, trade: Trade) {
  cost = bid.breakdown.trades[trade.name]

  <div class="trade-title">
    <span class="trade-name">{trade.name}</span>
    <strong class="subtotal">{dollars(cost.subtotal)}</strong>
    if cost.guesswork > 0 {
      <small class="guessed">"{dollars(cost.guesswork)} of it is guesswork"</small>
    }
    if shared_note(cost) is some(note) { <small>{note}</small> }
  </div>
}

view QuoteHeading(bid: Review, quote: Quote, also_in: Text?, on.open: Form) {
  live offer = quote.offer

  <th
    scope="col"
    class="quote"
    class.chosen={quote.is_chosen}
    class.long-name={is_long_name(@offer.company)}
  >
    <div>
      <ButtonOrWords may_press={bid.allowed.has(:estimate)} class="company">
        view button() {
          <button
            class="link company"
            aria-label="Edit {possessive(@offer.company)} quote"
            on.click={on.open(:quote(quote.id))}
          >
            {@offer.company}
          </button>
        }
        {@offer.company}
      </ButtonOrWords>
      <strong>{dollars(@offer.price)}</strong>
      if also_in is some(words) { <small class="also-in">{words}</small> }
      if not @offer.notes.is_blank() {
        <small class="notes screen-only" data-tip={@offer.notes}>{one_line(@offer.notes)}</small>
        <small class="notes paper-only">"Notes below"</small>
      }
      <div class="choice">
        if bid.swaps.first_where(it => it.quote_id == quote.id) is some(swap) {
          <SwapLink bid={bid} swap={swap}/>
        }
        <ChooseButton bid={bid} quote={quote}/>
      </div>
    </div>
  </th>
}

// On paper, this has what there may be no room for in the quote's heading.
view QuoteFootnote(quote: Quote, also_in: Text?) {
  if also_in is none and quote.offer.notes.is_blank() { return }
  <div class="titled footnote paper-only">
    <strong>"{quote.offer.company}, {dollars(quote.offer.price)}"</strong>
    if also_in is some(words) { <small>{words}</small> }
    <small class="remark">{quote.offer.notes}</small>
  </div>
}

fn other_trades(bid: Review, trade: Trade, quote: Quote) -> Text? {
  names = trades_of(included(quote.offer, bid.items))
    .map(it => copy it.name)
    .filter(name => name != trade.name)
  if names.is_empty() { return none }
  "Also in {names.join(", ")}"
}

// "Dewatering: no" mustn't run into the line below it.
fn one_line(notes: Str) -> Text {
  notes.lines().filter(line => not line.is_blank()).join(" | ")
}

expect one_line("Dewatering: no\r\n\nWinter heat included\n")
  == "Dewatering: no | Winter heat included"

view ItemCell(bid: Review, item: ShownItem, on.open: Form) {
  <div class="item">
    <span class="item-name {tone(item.coverage)}" class.open={needs_attention(item)}>
      {item.work.name}
    </span>
    <CoverageBadge coverage={item.coverage}/>
    <div class="remedies"><Remedies bid={bid} item={item} on.open={on.open(value)}/></div>
  </div>
}

// An item's allowance, and the button that settles its gap or its overlap.
view Remedies(bid: Review, item: ShownItem, on.open: Form) {
  (name, may_edit) = (label_of(bid, item), bid.allowed.has(:estimate))

  if item.allowance is some(guess) {
    if may_edit {
      <button
        class="link guess guessed"
        aria-label="Edit the allowance for {name}"
        on.click={on.open(:allowance(item.id))}
      >
        {dollars(guess.amount)}
      </button>
    } else {
      <span class="guess guessed">{dollars(guess.amount)}</span>
    }
  }
  match item.coverage {
    :gap if may_edit => <button
      class="small"
      aria-label="Add an allowance for {name}"
      on.click={on.open(:new_allowance(item.id))}
    >
      "Add allowance"
    </button>
    :overlap if may_edit => <button
      class="small"
      aria-label="Review the overlap on {name}"
      on.click={on.open(:overlap(item.id))}
    >
      "Review"
    </button>
    :acknowledged => <button
      class="ghost small"
      aria-label="Why the overlap on {name} stays"
      on.click={on.open(:acknowledgment(item.id))}
    >
      "Why?"
    </button>
    else => {}
  }
}
