// The forms that settle an item, by giving it an allowance or acknowledging its overlap.
import calls
import editing { Draft }
import widgets/dialog
import ../../share/charges { Charges }
import ../../share/money { dollars }
import ../../share/wording { possessive }
import ../../src/allowances
import ../../src/overlaps
import ../../src/review { Review, ShownItem }
import ../../src/sheet { Allowance }
import ./layout { FormButtons, MoneyField }
import ./trades { label_of }

pub view NewAllowance(bid: Review, item: ShownItem, on.close) {
  var draft = Draft<Allowance>.blank()
  live offers =
    bid.quotes.filter(quote => not quote.is_chosen and quote.offer.item_ids.has(item.id))

  <dialog.AlertDialog aria-label="Add an allowance" on.close={on.close()}>
    <form
      edits={edit @draft}
      key={item.id}
      on.submit={
        await Server.allowances.add(bid.id, item.id, form)
        form.reset()
        await on.close()
      }
    >
      <h2>"Allowance for {label_of(bid, item)}"</h2>
      <p class="muted">
        "This is your own guess at a price, and counts as guesswork."
        if @offers.first() is some(quote) {
          " {possessive(quote.offer.company)} quote includes this item, but isn't chosen."
        }
      </p>
      <AllowanceFields allowance={edit @draft}/>
      <FormButtons save="Save allowance" on.cancel={on.close()}/>
    </form>
  </dialog.AlertDialog>
}

pub view AllowanceEditor(bid: Review, item: ShownItem, allowance: Allowance, on.close) {
  var draft = Draft.of(allowance)

  <dialog.AlertDialog aria-label="Edit an allowance" on.close={on.close()}>
    <form
      edits={edit @draft}
      key={item.id}
      on.submit={
        await Server.allowances.update(bid.id, item.id, form)
        await on.close()
      }
    >
      <h2>"Allowance for {label_of(bid, item)}"</h2>
      <AllowanceFields allowance={edit @draft}/>
      <FormButtons save="Save allowance" on.cancel={on.close()}>
        <RemoveAllowance bid_id={bid.id} item={item} on.done={on.close()}/>
      </FormButtons>
    </form>
  </dialog.AlertDialog>
}

view AllowanceFields(edit allowance: Draft<Allowance>) {
  <MoneyField label="Amount" value={edit @allowance.amount} required autofocus/>
  <div><label>"What it's based on" <textarea value={edit @allowance.basis}></textarea></label></div>
}

// What the person decides on when they remove an item or its allowance.
pub fn for_removal(item: ShownItem) -> ShownItem {
  ShownItem { ..item, charges: item.charges.without_scopes() }
}

view RemoveAllowance(bid_id: Text, item: ShownItem, on.done) {
  live decision = calls.deciding_on(for_removal(item))

  <button
    type="button"
    class="ghost danger"
    on.click={
      await Server.allowances.remove(bid_id, @decision.seen)
      await on.done()
    }
  >
    "Remove allowance"
  </button>
}

pub view OverlapForm(bid: Review, item: ShownItem, on.close) {
  live decision = calls.deciding_on(item)

  <dialog.AlertDialog aria-label="Acknowledge an overlap" on.close={on.close()}>
    <form
      on.submit={
        await Server.overlaps.acknowledge(bid.id, @decision.seen, form)
        await on.close()
      }
    >
      <hgroup>
        <h2>"Overlap on {label_of(bid, item)}"</h2>
        <p>"If you acknowledge it, each of these stays in the total at its whole price."</p>
      </hgroup>
      <ChargeList charges={item.charges}/>
      <div>
        <label>
          "Why it can stay"
          <textarea
            name="reason"
            placeholder="We'll ask for a credit after the award."
            autofocus
          ></textarea>
        </label>
      </div>
      <FormButtons save="Acknowledge" on.cancel={on.close()}>
        if item.allowance is not none {
          <RemoveAllowance bid_id={bid.id} item={item} on.done={on.close()}/>
        }
      </FormButtons>
    </form>
  </dialog.AlertDialog>
}

pub view AcknowledgedOverlap(bid: Review, item: ShownItem, on.close) {
  live decision = calls.deciding_on(item)

  <dialog.Dialog aria-label="An acknowledged overlap" on.close={on.close()}>
    <div class="stack">
      <h2>"Overlap on {label_of(bid, item)}"</h2>
      <ChargeList charges={item.charges}/>
      <p>{acknowledgment_text(item)}</p>
      <footer class="row">
        if bid.allowed.has(:estimate) {
          <button
            on.click={
              await Server.overlaps.reopen(bid.id, @decision.seen)
              await on.close()
            }
          >
            "Reopen"
          </button>
        }
        <button class="end" autofocus on.click={on.close()}>"Close"</button>
      </footer>
    </div>
  </dialog.Dialog>
}

pub fn acknowledgment_text(item: ShownItem) -> Text {
  word = item.acknowledgment else return "Nobody has acknowledged this."
  if word.reason.is_empty() { return "Acknowledged by {word.person}." }
  "Acknowledged by {word.person}: {word.reason}"
}

view ChargeList(charges: Charges) {
  <ul class="list charges">
    for quote in charges.quotes {
      <li><div>{quote.company}</div><strong>{dollars(quote.price)}</strong></li>
    }
    if charges.allowance is some(amount) {
      <li><div>"Our allowance"</div><strong>{dollars(amount)}</strong></li>
    }
  </ul>
}
