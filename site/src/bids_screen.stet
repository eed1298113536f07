// The first screen, which lists the bids.
import icons { Icon }
import locale
import extra/data_table { DataTable, column }
import ../../src/account
import ../../src/bids { ListedBid }
import ./bid_forms { NewBid }
import ./layout { Shell }

view BidsScreen() at "/" in Shell {
  live me = await Server.account.me()
  live listed = await Server.bids.list()
  var is_starting = false

  <title>"Bids"</title>
  <header>
    <h1>"Bids"</h1>
    if @me.allowed.has(:estimate) {
      <button class="primary" on.click={@is_starting = true}>
        <Icon name={icons.plus}/>
        "New bid"
      </button>
    }
  </header>
  if @listed.is_empty() {
    <div class="empty"><h2>"No bids yet"</h2></div>
  } else {
    <BidTable listed={@listed}/>
  }
  if @is_starting { <NewBid on.close={@is_starting = false}/> }
}

view BidTable(listed: List<ListedBid>) {
  live columns = [column("project", "Project", also_shows: ["client"]), column("due", "Due")]
  live table = data_table.table(listed, it => it.id, @columns, default_sort: "due")

  <DataTable table={@table} label="Bids">
    view cell(row, field) {
      match field {
        "project" => <div class="titled">
          <a class="row-link" href="/bids/{row.id}">{row.project}</a><small>{row.client}</small>
        </div>
        else => "{locale.date_time(row.due)}"
      }
    }
  </DataTable>
}
