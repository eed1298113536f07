// Draws whichever form has been opened from the grid.
import ../../src/review { Review, ShownItem }
import ./item_forms { AcknowledgedOverlap, AllowanceEditor, NewAllowance, OverlapForm }
import ./quote_forms { NewQuote, QuoteEditor }

pub type Form =
  | new_quote(trade: Text)
  | quote(id: Int)
  | new_allowance(item_id: Int)
  | allowance(item_id: Int)
  | overlap(item_id: Int)
  | acknowledgment(item_id: Int)

pub view OpenForm(bid: Review, which: Form, on.close) {
  match which {
    :new_quote(trade) => <NewQuote bid={bid} first_trade={trade} on.close={on.close()}/>
    :quote(id) => if bid.quotes.first_where(it => it.id == id) is some(quote) {
      <QuoteEditor bid={bid} quote={quote} on.close={on.close()}/>
    }
    :new_allowance(id)
      | :allowance(id)
      | :overlap(id)
      | :acknowledgment(id) => if bid.items.first_where(it => it.id == id) is some(item) {
        <ItemForm bid={bid} item={item} which={which} on.close={on.close()}/>
      }
  }
}

view ItemForm(bid: Review, item: ShownItem, which: Form, on.close) {
  match (which, item.allowance) {
    (:overlap(_), _) => <OverlapForm bid={bid} item={item} on.close={on.close()}/>
    (:acknowledgment(_), _) => <AcknowledgedOverlap bid={bid} item={item} on.close={on.close()}/>
    (:allowance(_), some(allowance)) => <AllowanceEditor
      bid={bid}
      item={item}
      allowance={allowance}
      on.close={on.close()}
    />
    else => <NewAllowance bid={bid} item={item} on.close={on.close()}/>
  }
}
