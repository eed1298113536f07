// The boxes in a quote's form, which say what its price includes.
import ../../src/review { ShownItem }
import ./trades { Trade, trades_of }

// A press on one item's box, or on a whole trade's.
pub data Tick { ids: List<Int>, is_ticked: Bool }

// The items of `first_trade` are at the top. `marks` has a word to show beside an item, by its id.
pub view ItemBoxes(
  items: List<ShownItem>,
  first_trade: Str,
  ticked: Set<Int>,
  marks: Map<Int, Text> = Map(),
  on.tick: Tick,
) {
  live trades = trades_of(items).sorted_by(trade => trade.name != first_trade)
  live count = items.count(item => ticked.has(item.id))

  <h3>"What the price includes " <small class="muted">"{@count} ticked"</small></h3>
  <div class="scope">
    for trade in @trades {
      <TradeBoxes trade={trade} ticked={ticked} marks={marks} on.tick={on.tick(value)}/>
    }
  </div>
}

view TradeBoxes(trade: Trade, ticked: Set<Int>, marks: Map<Int, Text>, on.tick: Tick) {
  live ids = trade.items.map(item => item.id)

  <div role="group" aria-label={trade.name}>
    <label class="trade">
      <input
        type="checkbox"
        aria-label="All of {trade.name}"
        checked={@ids.all(id => ticked.has(id))}
        on.change={on.tick(Tick { ids: @ids, is_ticked: checked })}
      />
      {trade.name}
    </label>
    for item in trade.items {
      <div class="choice">
        <label>
          <input
            type="checkbox"
            checked={ticked.has(item.id)}
            on.change={on.tick(Tick { ids: [item.id], is_ticked: checked })}
          />
          {item.work.name}
        </label>
        if marks.get(item.id) is some(mark) {
          <small class="badge warning">{mark}</small>
        }
        if item.coverage is :gap { <span class="badge gap">"Gap"</span> }
      </div>
    }
  </div>
}
