// The forms that add a markup, and edit or remove one.
import calls
import editing { Draft }
import widgets/dialog
import ../../src/markups
import ../../src/sheet { Markup, MarkupRule }
import ./layout { Field, FormButtons, MoneyField }

pub view NewMarkup(bid_id: Text, on.close) {
  var draft = Draft<MarkupRule>.blank()

  <dialog.AlertDialog aria-label="Add a markup" on.close={on.close()}>
    <form
      edits={edit @draft}
      key={bid_id}
      on.submit={
        await Server.markups.add(bid_id, form)
        form.reset()
        await on.close()
      }
    >
      <h2>"Add a markup"</h2>
      <RuleFields rule={edit @draft}/>
      <FormButtons save="Save markup" on.cancel={on.close()}/>
    </form>
  </dialog.AlertDialog>
}

pub view MarkupEditor(bid_id: Text, markup: Markup, on.close) {
  var draft = Draft.of(markup.rule)
  live decision = calls.deciding_on(markup)

  <dialog.AlertDialog aria-label="Edit a markup" on.close={on.close()}>
    <form
      edits={edit @draft}
      key={markup.id}
      on.submit={
        await Server.markups.update(bid_id, markup.id, form)
        await on.close()
      }
    >
      <h2>"Edit a markup"</h2>
      <RuleFields rule={edit @draft}/>
      <FormButtons save="Save markup" on.cancel={on.close()}>
        <button
          type="button"
          class="ghost danger"
          on.click={
            question = "Remove “{markup.rule.name}” from the markups?"
            if await dialog.confirm(question, accept: "Remove", is_destructive: true) {
              await Server.markups.remove(bid_id, @decision.seen)
            }
          }
        >
          "Remove markup"
        </button>
      </FormButtons>
    </form>
  </dialog.AlertDialog>
}

view RuleFields(edit rule: Draft<MarkupRule>) {
  <Field label="Name" value={edit @rule.name} required autofocus/>
  <div>
    <label>
      "Kind"
      <select value={edit @rule.pricing} required>
        <option value="lump_sum">"Lump sum"</option>
        <option value="of_subtotal">"Percent of the subtotal"</option>
        <option value="of_total">"Percent of the total"</option>
      </select>
    </label>
  </div>
  if @rule.pricing.lump_sum.is_on() {
    <MoneyField label="Amount" value={edit @rule.pricing.lump_sum.amount}/>
    <p class="muted">
      "You can leave this blank until it's known, but the bid can't be signed until then."
    </p>
  } else if @rule.pricing.of_subtotal.is_on() {
    <RateField value={edit @rule.pricing.of_subtotal}/>
    <p class="muted">"It's taken of the cost plus the lines above it."</p>
  } else if @rule.pricing.of_total.is_on() {
    <RateField value={edit @rule.pricing.of_total}/>
    <p class="muted">"It's charged on the final price, itself included, as a bond is."</p>
  }
}

view RateField(...input) {
  <div>
    <label>
      "Rate"
      <span class="input">
        <input inputmode="decimal" autocomplete="off" required .../>
        <span aria-hidden="true">"%"</span>
      </span>
    </label>
  </div>
}
