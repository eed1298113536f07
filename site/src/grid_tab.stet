// The grid, which lays the quotes over the required work one trade at a time.
import icons { Icon }
import ../../src/review { Review }
import ./coverage { CoverageStrip, Legend, needs_attention }
import ./grid_forms { Form, OpenForm }
import ./swaps { Savings }
import ./trade_grid { TradeGrid, anchor_of }
import ./trades { Trade, trades_of }

pub view GridTab(bid: Review, on.list_work) {
  var only_open = false
  var opened: Form? = none
  live trades = trades_of(bid.items)
  live shown = @trades.filter(trade => not @only_open or trade.items.any(needs_attention))

  fn go_to(name: Str) {
    if not @shown.any(trade => trade.name == name) { @only_open = false }
    if @trades.first_where(trade => trade.name == name) is some(trade) {
      Window.focus(anchor_of(trade))
    }
  }

  if bid.items.is_empty() {
    <div class="empty">
      <h2>"The grid starts with the work"</h2>
      <p>"Each item of required work gets a row, and each quote gets a column."</p>
      if bid.allowed.has(:estimate) {
        <button class="primary" on.click={on.list_work()}>"List the work"</button>
      }
    </div>
    return
  }

  <CoverageStrip bid={bid} trades={@trades} on.pick={go_to(value)}/>
  <Savings bid={bid}/>
  <div class="row screen-only">
    <label>
      <input type="checkbox" role="switch" checked={edit @only_open}/>
      "Only trades with gaps or overlaps"
    </label>
    if bid.allowed.has(:estimate) {
      <button class="primary end" on.click={@opened = :new_quote("")}>
        <Icon name={icons.plus}/>"Enter a quote"
      </button>
    }
  </div>
  for trade in @shown {
    <TradeGrid bid={bid} trade={trade} on.open={@opened = value}/>
  }
  if @shown.is_empty() {
    <p class="empty">"Every item is covered, and no overlap is open."</p>
  }
  if not @shown.is_empty() { <Legend/> }
  if @opened is some(form) {
    <OpenForm bid={bid} which={form} on.close={@opened = none}/>
  }
}
