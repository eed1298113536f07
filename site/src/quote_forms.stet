// The forms that enter and edit a quote. merged_ticks.stet has what happens when two people tick
// the same quote's items.
import calls
import editing { Draft }
import widgets/dialog
import ../../share/money { Price }
import ../../share/ticks { with_ticks }
import ../../share/wording { possessive }
import ../../src/quotes { OfferEdit }
import ../../src/review { Review }
import ../../src/sheet { Name, Offer, Quote, Remark }
import ./item_boxes { ItemBoxes }
import ./layout { Field, FormButtons, MoneyField }
import ./merged_ticks { MergedTicks }

// The items of `first_trade`, if there is one, are at the top of the list.
pub view NewQuote(bid: Review, first_trade: Str = "", on.close) {
  var draft = Draft<Offer>.blank()
  live ids = @draft.item_ids.value() else []

  <dialog.AlertDialog class="quote-form" aria-label="Enter a quote" on.close={on.close()}>
    <form
      edits={edit @draft}
      key={bid.id}
      on.submit={
        await Server.quotes.add(bid.id, form)
        form.reset()
        await on.close()
      }
    >
      <h2>"Enter a quote"</h2>
      <OfferFields
        company={edit @draft.company}
        price={edit @draft.price}
        notes={edit @draft.notes}
      />
      <ItemBoxes
        items={bid.items}
        first_trade={first_trade}
        ticked={Set.of(@ids)}
        on.tick={@draft.item_ids.set(
          with_ticks(@ids, Map.of(value.ids, id => (id, value.is_ticked)))
        )}
      />
      <FormButtons save="Save quote" on.cancel={on.close()}/>
    </form>
  </dialog.AlertDialog>
}

pub view QuoteEditor(bid: Review, quote: Quote, on.close) {
  var draft = Draft.of(OfferEdit {
    company: quote.offer.company,
    price: quote.offer.price,
    item_ids: quote.offer.item_ids,
    notes: quote.offer.notes,
  })

  var is_saving = false
  live decision = calls.deciding_on(quote)

  <dialog.AlertDialog class="quote-form" aria-label="Edit a quote" on.close={on.close()}>
    <form
      edits={edit @draft}
      key={quote.id}
      on.submit={
        @is_saving = true
        on_exit(() => @is_saving = false)
        await Server.quotes.update(bid.id, quote.id, form)
        await on.close()
      }
    >
      <h2>"Edit a quote"</h2>
      <OfferFields
        company={edit @draft.company}
        price={edit @draft.price}
        notes={edit @draft.notes}
      />
      <MergedTicks bid={bid} quote={quote} unsaved={edit @draft.ticks} is_saving={@is_saving}/>
      <FormButtons save="Save quote" on.cancel={on.close()}>
        <button
          type="button"
          class="ghost danger"
          on.click={
            question = "Remove {possessive(quote.offer.company)} quote?"
            if await dialog.confirm(question, accept: "Remove", is_destructive: true) {
              await Server.quotes.remove(bid.id, @decision.seen)
            }
          }
        >
          "Remove quote"
        </button>
      </FormButtons>
    </form>
  </dialog.AlertDialog>
}

view OfferFields(edit company: Draft<Name>, edit price: Draft<Price>, edit notes: Draft<Remark>) {
  <div class="columns">
    <Field label="Subcontractor" value={edit @company} required autofocus/>
    <MoneyField label="Whole price" value={edit @price} required/>
  </div>
  <div><label>"Exclusions and notes" <textarea value={edit @notes}></textarea></label></div>
}
