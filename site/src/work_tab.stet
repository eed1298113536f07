// The list of required work, and the forms that change it.
import calls
import editing { Draft }
import icons { Icon }
import text_search
import extra/data_table { Query, column }
import widgets/combobox
import widgets/dialog
import ../../share/money { dollars }
import ../../src/items
import ../../src/review { Review, ShownItem }
import ./item_forms { for_removal }
import ./layout { Field, FormButtons }
import ./trades { label_of }

// General conditions are usually a markup, so suggesting them would invite pricing them twice.
const usual_trades: List<Text> = [
  "Demolition", "Sitework", "Concrete", "Masonry", "Steel", "Carpentry", "Roofing",
  "Doors and windows", "Finishes", "Fire protection", "Plumbing", "HVAC", "Electrical",
]

pub view WorkTab(bid: Review) {
  <div class="columns top">
    <div class="wide stack">
      if bid.items.is_empty() {
        <div class="empty">
          <h2>"No work is listed yet"</h2>
          <p>"Quotes are checked against this list, so it should have everything in the plans."</p>
        </div>
      } else {
        <WorkTable bid={bid}/>
      }
    </div>
    if bid.allowed.has(:estimate) { <AddItems bid={bid}/> }
  </div>
}

view WorkTable(bid: Review) {
  var editing_id: Int? = none
  var query = Query { page_size: 100 }
  live columns = [
    column("work.name", "Item", cell_class: "wrap"),
    column("work.trade", "Trade"),
    column("quotes", "Quotes", numeric: true, has_data: false),
    data_table.actions_column("Change", width: 96),
  ]
  live table =
    data_table.table(bid.items, item => "{item.id}", @columns, @query, on.query: @query = value)

  <data_table.Table table={@table} label="Required work" cards={false}>
    view cell(item, field) {
      match field {
        "work.name" => "{item.work.name}"
        "work.trade" => <span class="muted">{item.work.trade}</span>
        "quotes" => "{bid.quotes.count(quote => quote.offer.item_ids.has(item.id))}"
        else => if bid.allowed.has(:estimate) {
          <ItemButtons bid={bid} item={item} on.edit={@editing_id = item.id}/>
        }
      }
    }
  </data_table.Table>
  if @table.page_count > 1 { <data_table.Footer table={@table}/> }
  if bid.items.first_where(item => @editing_id == item.id) is some(item) {
    <ItemEditor bid_id={bid.id} item={item} on.close={@editing_id = none}/>
  }
}

view ItemButtons(bid: Review, item: ShownItem, on.edit) {
  live decision = calls.deciding_on(for_removal(item))
  live label = label_of(bid, item)
  live consequences = match item.allowance {
    some(guess) => "Its allowance of {dollars(guess.amount)} goes too. Quotes that include it keep their whole price."
    none => "Quotes that include it keep their whole price."
  }

  <button class="ghost icon small" aria-label="Edit {@label}" on.click={on.edit()}>
    <Icon name={icons.pencil}/>
  </button>
  <button
    class="ghost icon small"
    aria-label="Remove {@label}"
    on.click={
      question = "Remove “{@label}” from the required work?"
      if await dialog.confirm(question, @consequences, accept: "Remove", is_destructive: true) {
        await Server.items.remove(bid.id, @decision.seen)
      }
    }
  >
    <Icon name={icons.trash_2}/>
  </button>
}

view AddItems(bid: Review) {
  var trade = ""
  live known = Set.of(bid.items.map(item => Text(item.work.trade)) + usual_trades).keys()
  live suggestions = @known.filter(name => text_search.contains(name, @trade))

  // allow(unchecked-edit): The form only adds items, and the saved trades are just suggestions.
  <form
    class="card"
    on.submit={
      await Server.items.add(bid.id, form)
      form.reset()
      @trade = ""
    }
  >
    <h2>"Add work"</h2>
    <div class="labeled">
      <label for="trade">"Trade"</label>
      <combobox.Combobox
        id="trade"
        name="trade"
        required
        text={@trade}
        options={@suggestions}
        no_options=""
        on.input={@trade = value}
        on.pick={@trade = value}
      >
        view row(name) { {name} }
      </combobox.Combobox>
    </div>
    <div>
      <label>
        "Items, one on each line" <textarea name="lines" class="tall" required></textarea>
      </label>
    </div>
    <p class="muted">"You can paste a column from a spreadsheet."</p>
    <button class="primary">"Add to the list"</button>
  </form>
}

view ItemEditor(bid_id: Text, item: ShownItem, on.close) {
  var draft = Draft.of(item.work)

  <dialog.AlertDialog aria-label="Edit an item" on.close={on.close()}>
    <form
      edits={edit @draft}
      key={item.id}
      on.submit={
        await Server.items.update(bid_id, item.id, form)
        await on.close()
      }
    >
      <h2>"Edit an item"</h2>
      <Field label="Item" value={edit @draft.name} required/>
      <Field label="Its trade" value={edit @draft.trade} required/>
      <FormButtons save="Save" on.cancel={on.close()}/>
    </form>
  </dialog.AlertDialog>
}
