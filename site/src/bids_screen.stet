// The first screen, which lists the bids.
import icons { Icon }
import locale
import extra/data_table { DataTable, column }
import widgets/dialog
import ../../src/account
import ../../src/bids { ListedBid }
import ./layout { Field, Shell }

view BidsScreen() at "/" in Shell {
  live me = await Server.account.me()
  live listed = await Server.bids.list()
  var is_starting = false

  <title>"Bids"</title>
  <header>
    <h1>"Bids"</h1>
    if @me.allowed.has(:estimate) {
      <button class="primary" on.click={@is_starting = true}>
        <Icon name={icons.plus}/>
        "New bid"
      </button>
    }
  </header>
  if @listed.is_empty() {
    <div class="empty"><h2>"No bids yet"</h2></div>
  } else {
    <BidTable listed={@listed}/>
  }
  if @is_starting { <NewBid on.close={@is_starting = false}/> }
}

view BidTable(listed: List<ListedBid>) {
  live columns = [column("project", "Project", also_shows: ["client"]), column("due", "Due")]
  live table = data_table.table(listed, it => it.id, @columns, default_sort: "due")

  <DataTable table={@table} label="Bids">
    view cell(row, field) {
      match field {
        "project" => <div class="titled">
          <strong>{row.project}</strong><small>{row.client}</small>
        </div>
        else => "{locale.date_time(row.due)}"
      }
    }
  </DataTable>
}

view NewBid(on.close) {
  <dialog.Dialog aria-label="New bid" on.close={on.close()}>
    <form
      on.submit={
        _ = await Server.bids.start(form)
        await on.close()
      }
    >
      <h2>"New bid"</h2>
      <Field label="Project" name="project" required autofocus/>
      <Field label="Client" name="client" required/>
      <Field label="Bid due" name="due" type="datetime-local" required/>
      <footer>
        <button type="button" on.click={on.close()}>"Cancel"</button>
        <button class="primary">"Start bid"</button>
      </footer>
    </form>
  </dialog.Dialog>
}
