// The forms that enter and edit a quote, and the button that chooses one.
import calls
import editing { Draft }
import icons { Icon }
import widgets/dialog
import ../../share/wording { possessive }
import ../../src/quotes
import ../../src/review { Review, ShownItem }
import ../../src/sheet { Offer, Quote }
import ./layout { Field, FormButtons, MoneyField }
import ./trades { Trade, trades_of }

// The items of `first_trade`, if there is one, are at the top of the list.
pub view NewQuote(bid: Review, first_trade: Str = "", on.close) {
  var draft = Draft<Offer>.blank()

  <dialog.AlertDialog class="quote-form" aria-label="Enter a quote" on.close={on.close()}>
    <form
      edits={edit @draft}
      key={bid.id}
      on.submit={
        await Server.quotes.add(bid.id, form)
        form.reset()
        await on.close()
      }
    >
      <h2>"Enter a quote"</h2>
      <OfferFields offer={edit @draft} items={bid.items} first_trade={first_trade}/>
      <FormButtons save="Save quote" on.cancel={on.close()}/>
    </form>
  </dialog.AlertDialog>
}

pub view QuoteEditor(bid: Review, quote: Quote, on.close) {
  var draft = Draft.of(quote.offer)
  live decision = calls.deciding_on(quote)
  live first_trade =
    bid.items.first_where(it => quote.offer.item_ids.has(it.id))?.work.trade else ""

  <dialog.AlertDialog class="quote-form" aria-label="Edit a quote" on.close={on.close()}>
    <form
      edits={edit @draft}
      key={quote.id}
      on.submit={
        await Server.quotes.update(bid.id, quote.id, form)
        await on.close()
      }
    >
      <h2>"Edit a quote"</h2>
      <OfferFields offer={edit @draft} items={bid.items} first_trade={@first_trade}/>
      <FormButtons save="Save quote" on.cancel={on.close()}>
        <button
          type="button"
          class="ghost danger"
          on.click={
            question = "Remove {possessive(quote.offer.company)} quote?"
            if await dialog.confirm(question, accept: "Remove", is_destructive: true) {
              await Server.quotes.remove(bid.id, @decision.seen)
            }
          }
        >
          "Remove quote"
        </button>
      </FormButtons>
    </form>
  </dialog.AlertDialog>
}

view OfferFields(edit offer: Draft<Offer>, items: List<ShownItem>, first_trade: Str) {
  live trades = trades_of(items).sorted_by(trade => trade.name != first_trade)

  <div class="columns">
    <Field label="Subcontractor" value={edit @offer.company} required autofocus/>
    <MoneyField label="Whole price" value={edit @offer.price} required/>
  </div>
  <div><label>"Exclusions and notes" <textarea value={edit @offer.notes}></textarea></label></div>
  <h3>"What the price includes " <small class="muted">"{@offer.item_ids.size} ticked"</small></h3>
  <div class="scope">
    for trade in @trades {
      <TradeBoxes ticked={edit @offer.item_ids} trade={trade}/>
    }
  </div>
}

view TradeBoxes(edit ticked: Draft<List<Int>>, trade: Trade) {
  live ids = trade.items.map(item => item.id)
  live present = @ticked.value() else []
  live has_all = @ids.all(id => @present.has(id))

  fn set_all(is_ticked: Bool) {
    others = @present.filter(id => not @ids.has(id))
    @ticked.set(if is_ticked { others + @ids } else { others })
  }

  <div role="group" aria-label={trade.name}>
    <label class="trade">
      <input
        type="checkbox"
        aria-label="All of {trade.name}"
        checked={@has_all}
        on.change={set_all(checked)}
      />
      {trade.name}
    </label>
    for item in trade.items {
      <div class="choice">
        <label>
          <input type="checkbox" value={item.id} checked={edit @ticked}/> {item.work.name}
        </label>
        if item.coverage is :gap { <span class="badge gap">"Gap"</span> }
      </div>
    }
  </div>
}

// For someone who can't change the bid, this only says whether the quote is chosen.
pub view ChooseButton(bid: Review, quote: Quote) {
  live decision = calls.deciding_on(quote)

  if bid.allowed.has(:estimate) {
    <button
      class="small choose"
      aria-label="Choose {quote.offer.company}"
      aria-pressed={quote.is_chosen}
      on.click={
        is_chosen = not quote.is_chosen
        if await may_cancel_signature(bid) {
          await Server.quotes.set_chosen(bid.id, @decision.seen, is_chosen)
        }
      }
    >
      if quote.is_chosen { <Icon name={icons.check}/> "Chosen" } else { "Choose" }
    </button>
  } else if quote.is_chosen {
    <span class="badge primary"><Icon name={icons.check}/>"Chosen"</span>
  } else {
    <span class="badge">"Not chosen"</span>
  }
}

// One stray click shouldn't undo a signature, so this asks first if the bid has one.
pub fn may_cancel_signature(bid: Review) -> Bool {
  :signed(stamp) = bid.signing else return true
  detail = "This changes what {stamp.person} signed, so the bid will have to be signed again."
  await dialog.confirm(
    "Cancel the signature?",
    detail,
    accept: "Make the change",
    decline: "Leave it signed",
    is_destructive: true,
  )
}
