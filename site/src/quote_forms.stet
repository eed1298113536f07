// The forms that enter and edit a quote, and the button that chooses one.
import calls
import editing { Draft }
import icons { Icon }
import widgets/dialog
import ../../share/money { Price }
import ../../share/ticks { with_ticks }
import ../../share/wording { possessive }
import ../../src/quotes { OfferEdit }
import ../../src/review { Review, ShownItem }
import ../../src/sheet { Name, Offer, Quote, Remark }
import ./layout { Field, FormButtons, MoneyField }
import ./their_changes { TheirChange, TheirChanges, may_undo, watching_items }
import ./trades { Trade, trades_of }

// The items of `first_trade`, if there is one, are at the top of the list.
pub view NewQuote(bid: Review, first_trade: Str = "", on.close) {
  var draft = Draft<Offer>.blank()
  live ids = @draft.item_ids.value() else []

  <dialog.AlertDialog class="quote-form" aria-label="Enter a quote" on.close={on.close()}>
    <form
      edits={edit @draft}
      key={bid.id}
      on.submit={
        await Server.quotes.add(bid.id, form)
        form.reset()
        await on.close()
      }
    >
      <h2>"Enter a quote"</h2>
      <OfferFields
        company={edit @draft.company}
        price={edit @draft.price}
        notes={edit @draft.notes}
      />
      <ItemBoxes
        items={bid.items}
        first_trade={first_trade}
        ticked={Set.of(@ids)}
        on.tick={@draft.item_ids.set(
          with_ticks(@ids, Map.of(value.ids, id => (id, value.is_ticked)))
        )}
      />
      <FormButtons save="Save quote" on.cancel={on.close()}/>
    </form>
  </dialog.AlertDialog>
}

pub view QuoteEditor(bid: Review, quote: Quote, on.close) {
  var draft = Draft.of(OfferEdit {
    company: quote.offer.company,
    price: quote.offer.price,
    item_ids: quote.offer.item_ids,
    notes: quote.offer.notes,
  })

  var is_saving = false
  live theirs = watching_items(bid, quote, @is_saving)
  live own_ticks = @draft.ticks.value() else Map()
  live ticked = Set.of(with_ticks(quote.offer.item_ids, @own_ticks))
  live decision = calls.deciding_on(quote)
  live first_trade =
    bid.items.first_where(it => quote.offer.item_ids.has(it.id))?.work.trade else ""

  // A tick that agrees with what's saved is dropped, or it would undo a later change to its item.
  fn keep_unsaved(ticks: Map<Int, Bool>) {
    @draft.ticks.set(ticks.filter((id, is_ticked) => is_ticked != quote.offer.item_ids.has(id)))
  }

  task follow_saved_items {
    run while not @is_saving
    restart on quote.offer.item_ids

    keep_unsaved(@own_ticks)
  }

  fn set_ticks(ids: [Int], is_ticked: Bool) {
    var ticks = copy @own_ticks
    for id in ids { ticks[id] = is_ticked }
    keep_unsaved(ticks)
  }

  fn tick(press: Tick) {
    undone = @theirs.changes.filter(
      it => press.ids.has(it.id) and it.is_undone_by(press.is_ticked) and not @own_ticks.has(it.id)
    )
    undone_ids = undone.map(it => it.id)
    set_ticks(press.ids.filter(id => not undone_ids.has(id)), press.is_ticked)
    if not undone.is_empty() and await may_undo(undone, press.is_ticked) {
      set_ticks(undone_ids, press.is_ticked)
    }
  }

  <dialog.AlertDialog class="quote-form" aria-label="Edit a quote" on.close={on.close()}>
    <form
      edits={edit @draft}
      key={quote.id}
      on.submit={
        @is_saving = true
        on_exit(() => @is_saving = false)
        await Server.quotes.update(bid.id, quote.id, form)
        await on.close()
      }
    >
      <h2>"Edit a quote"</h2>
      <OfferFields
        company={edit @draft.company}
        price={edit @draft.price}
        notes={edit @draft.notes}
      />
      <ItemBoxes
        items={bid.items}
        first_trade={@first_trade}
        ticked={@ticked}
        changes={@theirs.changes}
        on.tick={await tick(value)}
      />
      <TheirChanges
        changes={@theirs.changes}
        ticked={@ticked}
        on.toggle={set_ticks([value], not @ticked.has(value))}
      />
      <FormButtons save="Save quote" on.cancel={on.close()}>
        <button
          type="button"
          class="ghost danger"
          on.click={
            question = "Remove {possessive(quote.offer.company)} quote?"
            if await dialog.confirm(question, accept: "Remove", is_destructive: true) {
              await Server.quotes.remove(bid.id, @decision.seen)
            }
          }
        >
          "Remove quote"
        </button>
      </FormButtons>
    </form>
  </dialog.AlertDialog>
}

view OfferFields(edit company: Draft<Name>, edit price: Draft<Price>, edit notes: Draft<Remark>) {
  <div class="columns">
    <Field label="Subcontractor" value={edit @company} required autofocus/>
    <MoneyField label="Whole price" value={edit @price} required/>
  </div>
  <div><label>"Exclusions and notes" <textarea value={edit @notes}></textarea></label></div>
}

// A press on one item's box, or on a whole trade's.
data Tick { ids: List<Int>, is_ticked: Bool }

view ItemBoxes(
  items: List<ShownItem>,
  first_trade: Str,
  ticked: Set<Int>,
  changes: List<TheirChange> = [],
  on.tick: Tick,
) {
  live trades = trades_of(items).sorted_by(trade => trade.name != first_trade)
  live count = items.count(item => ticked.has(item.id))

  <h3>"What the price includes " <small class="muted">"{@count} ticked"</small></h3>
  <div class="scope">
    for trade in @trades {
      <TradeBoxes trade={trade} ticked={ticked} changes={changes} on.tick={on.tick(value)}/>
    }
  </div>
}

view TradeBoxes(trade: Trade, ticked: Set<Int>, changes: List<TheirChange>, on.tick: Tick) {
  live ids = trade.items.map(item => item.id)

  <div role="group" aria-label={trade.name}>
    <label class="trade">
      <input
        type="checkbox"
        aria-label="All of {trade.name}"
        checked={@ids.all(id => ticked.has(id))}
        on.change={on.tick(Tick { ids: @ids, is_ticked: checked })}
      />
      {trade.name}
    </label>
    for item in trade.items {
      <div class="choice">
        <label>
          <input
            type="checkbox"
            checked={ticked.has(item.id)}
            on.change={on.tick(Tick { ids: [item.id], is_ticked: checked })}
          />
          {item.work.name}
        </label>
        if changes.first_where(it => it.id == item.id) is some(change) {
          <small class="badge warning">{change.kind.mark}</small>
        }
        if item.coverage is :gap { <span class="badge gap">"Gap"</span> }
      </div>
    }
  </div>
}

// On paper, and for someone who can't change the bid, this only says whether the quote is chosen.
pub view ChooseButton(bid: Review, quote: Quote) {
  live decision = calls.deciding_on(quote)
  live may_choose = bid.allowed.has(:estimate)

  if @may_choose {
    <button
      class="small choose screen-only"
      aria-label="Choose {quote.offer.company}"
      aria-pressed={quote.is_chosen}
      on.click={
        is_chosen = not quote.is_chosen
        if await may_cancel_signature(bid) {
          await Server.quotes.set_chosen(bid.id, @decision.seen, is_chosen)
        }
      }
    >
      if quote.is_chosen { <Icon name={icons.check}/> "Chosen" } else { "Choose" }
    </button>
  }
  <span class="badge" class.primary={quote.is_chosen} class.paper-only={@may_choose}>
    if quote.is_chosen { <Icon name={icons.check}/> "Chosen" } else { "Not chosen" }
  </span>
}

// One stray click shouldn't undo a signature, so this asks first if the bid has one.
pub fn may_cancel_signature(bid: Review) -> Bool {
  :signed(stamp) = bid.signing else return true
  detail = "This changes what {stamp.person} signed, so the bid will have to be signed again."
  await dialog.confirm(
    "Cancel the signature?",
    detail,
    accept: "Make the change",
    decline: "Leave it signed",
    is_destructive: true,
  )
}
