// One bid, with its figures above a tab for each part of the job.
import icons { Icon }
import widgets/menus
import widgets/tabs
import ../../src/bids
import ../../src/review { Review }
import ./bid_forms { DetailsEditor, NewBid }
import ./bid_notices { ArchivedNotice, SignatureNotice }
import ./figures { Due, Figures, StatusBadge }
import ./grid_tab { GridTab }
import ./history_tab { HistoryTab }
import ./layout { Shell }
import ./markups_tab { MarkupsTab }
import ./quotes_tab { QuotesTab }
import ./sign_off_tab { SignOffTab }
import ./spreadsheet
import ./work_tab { WorkTab }

table Tab  | label: Str {
  grid     | "Grid"
  quotes   | "Quotes"
  work     | "Required work"
  markups  | "Markups"
  sign_off | "Sign-off"
  history  | "History"
}

view BidScreen(id: Text, edit tab: Tab = :grid) at "/bids/{id}" in Shell {
  live bid = await Server.review.of_bid(id)

  <title>{@bid.details.project}</title>
  <BidHeader bid={@bid}>
    if @bid.allowed.has(:sign) and @bid.summary.status is :ready and @tab != :sign_off {
      <button class="primary" on.click={@tab = :sign_off}>"Review and sign"</button>
    }
  </BidHeader>
  if @bid.is_archived { <ArchivedNotice bid={@bid}/> } else { <SignatureNotice bid={@bid}/> }
  <Figures summary={@bid.summary}/>
  <tabs.Tabs
    id="bid"
    class="screen-only"
    aria-label="Parts of the bid"
    items={Tab.all}
    selected={@tab}
    on.select={@tab = value}
  >
    view label(choice) {
      <span class.two-words={choice.label.has(' ')}>{choice.label}</span>
    }
  </tabs.Tabs>
  <tabs.Panel id="bid" class="stack">
    match @tab {
      :grid => <GridTab bid={@bid} on.list_work={@tab = :work}/>
      :quotes => <QuotesTab bid={@bid}/>
      :work => <WorkTab bid={@bid}/>
      :markups => <MarkupsTab bid={@bid}/>
      :sign_off => <SignOffTab bid={@bid}/>
      :history => <HistoryTab bid={@bid}/>
    }
  </tabs.Panel>
}

view BidHeader(bid: Review, children: view()) {
  <header class="bid-header">
    <hgroup>
      <h1>{bid.details.project}</h1>
      <p class="row">
        <StatusBadge status={bid.summary.status}/>
        <span>"For {bid.details.client}"</span>
        <span>
          "Due "
          <Due
            at={bid.details.due}
            is_pressing={bid.summary.status is not :signed and not bid.is_archived}
          />
        </span>
      </p>
    </hgroup>
    children()
    <BidMenu bid={bid}/>
  </header>
}

view BidMenu(bid: Review) {
  var is_editing = false
  var is_copying = false

  <menus.Menu class="icon screen-only" aria-label="More for this bid">
    view label() { <Icon name={icons.ellipsis}/> }
    <menus.MenuItem on.click={Window.print()}>"Print this tab"</menus.MenuItem>
    <menus.MenuItem on.click={Files.download(spreadsheet.file_of(bid))}>
      "Download a spreadsheet"
    </menus.MenuItem>
    if bid.allowed.has(:estimate) or bid.may_restore {
      <menus.MenuItem on.click={@is_copying = true}>
        "Start a bid with the same work"
      </menus.MenuItem>
    }
    if bid.allowed.has(:estimate) {
      <menus.MenuItem on.click={@is_editing = true}>"Edit the details"</menus.MenuItem>
      <menus.MenuItem on.click={await Server.bids.set_archived(bid.id, true)}>
        "Archive"
      </menus.MenuItem>
    }
  </menus.Menu>
  if @is_editing {
    <DetailsEditor bid={bid} on.close={@is_editing = false}/>
  }
  if @is_copying {
    <NewBid work_from={copy bid} on.close={@is_copying = false}/>
  }
}
