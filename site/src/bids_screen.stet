// The first screen, which says where each bid stands.
import icons { Icon }
import extra/data_table { column }
import ../../share/money { dollars, percent }
import ../../src/account { Me }
import ../../src/bids { ListedBid }
import ../../src/review { Summary }
import ../../src/sample
import ./bid_forms { NewBid }
import ./figures { Due, StatusBadge }
import ./layout { Shell }

view BidsScreen(edit archived: Bool = false) at "/" in Shell {
  live me = await Server.account.me()
  live listed = await Server.bids.list(@archived)
  var is_starting = false

  <title>"Bids"</title>
  <header>
    <h1>"Bids"</h1>
    <div class="segmented" role="group" aria-label="Which bids">
      <button aria-pressed={not @archived} on.click={@archived = false}>"Current"</button>
      <button aria-pressed={@archived} on.click={@archived = true}>"Archived"</button>
    </div>
    if @me.allowed.has(:estimate) {
      <button class="primary" on.click={@is_starting = true}>
        <Icon name={icons.plus}/>
        "New bid"
      </button>
    }
  </header>
  if not @listed.is_empty() {
    <BidTable key={@archived} listed={@listed} is_archive={@archived}/>
  } else if @archived {
    <div class="empty"><h2>"Nothing is archived"</h2></div>
  } else {
    <NoCurrentBids me={@me}/>
  }
  if @is_starting { <NewBid on.close={@is_starting = false}/> }
}

// An admin can see every bid, so `NoBids` only offers the sample on a server that has none.
view NoCurrentBids(me: Me) {
  live has_archived = Server.bids.has_archived()

  match @has_archived {
    none => {}
    some(false) => <NoBids me={me}/>
    some(true) => <div class="empty">
      <Icon name={icons.archive}/>
      <h2>"No current bids"</h2>
      <p>"Earlier ones are under Archived."</p>
    </div>
  }
}

view NoBids(me: Me) {
  <div class="empty">
    <Icon name={icons.clipboard_list}/>
    <h2>"No bids yet"</h2>
    <p>
      if me.allowed.has(:estimate) {
        "Start a bid, list the work that it needs, and enter the quotes as they come in."
      } else if me.allowed.has(:see_unsigned) {
        "A bid appears here as soon as an estimator starts it."
      } else {
        "A bid appears here once an executive has signed it."
      }
    </p>
    if me.allowed.has(:manage) {
      <button on.click={await Server.sample.load()}>"Load sample bids"</button>
    }
  </div>
}

view BidTable(listed: List<ListedBid>, is_archive: Bool) {
  live columns = [
    column("project", "Project", cell_class: "wrap", also_shows: ["client"]),
    column("due", "Due"),
    column("summary.status", "Status"),
    column("open", "To settle", has_data: false),
    column("summary.total", "Total"),
    column("summary.guesswork", "Guesswork"),
  ]
  live order = if is_archive { "-due" } else { "due" }
  live table = data_table.table(listed, it => it.id, @columns, default_sort: @order)

  <data_table.Search table={@table} label="Find a project or client" class="search"/>
  <data_table.Table table={@table} label="Bids">
    view cell(row, field) {
      <BidCell row={row} field={field} is_archive={is_archive}/>
    }
  </data_table.Table>
  if @table.page_count > 1 { <data_table.Footer table={@table}/> }
}

view BidCell(row: ListedBid, field: Str, is_archive: Bool) {
  summary = row.summary

  match field {
    "project" => <div class="titled">
      <a class="row-link" href="/bids/{row.id}">{row.project}</a>
      <small>{row.client}</small>
    </div>
    "due" => <Due at={row.due} is_pressing={summary.status is not :signed and not is_archive}/>
    "summary.status" => <StatusBadge status={summary.status}/>
    "open" => <OpenPoints summary={summary}/>
    "summary.total" => <strong>{dollars(summary.total)}</strong>
    else => <div class="titled">
      <span>{dollars(summary.guesswork)}</span>
      <small>"{percent(summary.guesswork, summary.cost)} of the cost"</small>
    </div>
  }
}

view OpenPoints(summary: Summary) {
  <span class="badges">
    if summary.gaps > 0 {
      <span class="badge gap">{summary.gaps.with_noun("gap", "gaps")}</span>
    }
    if summary.overlaps > 0 {
      <span class="badge overlap">{summary.overlaps.with_noun("overlap", "overlaps")}</span>
    }
    if summary.unpriced > 0 {
      <span class="badge gap">"{summary.unpriced.with_noun("markup", "markups")} not priced"</span>
    }
    if summary.items == 0 {
      <span class="muted">"No work listed"</span>
    } else if summary.status is not :in_progress {
      <span class="muted">"Nothing"</span>
    }
  </span>
}
