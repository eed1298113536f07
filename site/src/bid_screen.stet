// One bid, with its figures above a tab for each part of the job.
import icons { Icon }
import locale
import widgets/menus
import widgets/tabs
import ../../src/bids
import ../../src/review { Review }
import ./bid_forms { DetailsEditor }
import ./figures { Due, Figures, StatusBadge }
import ./grid_tab { GridTab }
import ./history_tab { HistoryTab }
import ./layout { Shell }
import ./quotes_tab { QuotesTab }
import ./sign_off_tab { SignOffTab }
import ./work_tab { WorkTab }

table Tab  | label: Str {
  grid     | "Grid"
  quotes   | "Quotes"
  work     | "Required work"
  sign_off | "Sign-off"
  history  | "History"
}

view BidScreen(id: Text, edit tab: Tab = :grid) at "/bids/{id}" in Shell {
  live bid = await Server.review.of_bid(id)

  <title>{@bid.details.project}</title>
  <BidHeader bid={@bid}>
    if @bid.allowed.has(:sign) and @bid.summary.status is :ready and @tab != :sign_off {
      <button class="primary" on.click={@tab = :sign_off}>"Review and sign"</button>
    }
  </BidHeader>
  if @bid.is_archived { <ArchivedNotice bid={@bid}/> } else { <SignatureNotice bid={@bid}/> }
  <Figures summary={@bid.summary}/>
  <tabs.Tabs
    id="bid"
    class="screen-only"
    aria-label="Parts of the bid"
    items={Tab.all}
    selected={@tab}
    on.select={@tab = value}
  >
    view label(choice) { {choice.label} }
  </tabs.Tabs>
  <tabs.Panel id="bid" class="stack">
    match @tab {
      :grid => <GridTab bid={@bid} on.list_work={@tab = :work}/>
      :quotes => <QuotesTab bid={@bid}/>
      :work => <WorkTab bid={@bid}/>
      :sign_off => <SignOffTab bid={@bid}/>
      :history => <HistoryTab bid={@bid}/>
    }
  </tabs.Panel>
}

view BidHeader(bid: Review, children: view()) {
  var is_editing = false

  <header class="bid-header">
    <hgroup>
      <h1>{bid.details.project}</h1>
      <p class="row">
        <StatusBadge status={bid.summary.status}/>
        <span>"For {bid.details.client}"</span>
        <span>
          "Due "
          <Due
            at={bid.details.due}
            is_pressing={bid.summary.status is not :signed and not bid.is_archived}
          />
        </span>
      </p>
    </hgroup>
    children()
    if bid.allowed.has(:estimate) {
      <menus.Menu class="icon screen-only" aria-label="More for this bid">
        view label() { <Icon name={icons.ellipsis}/> }
        <menus.MenuItem on.click={@is_editing = true}>"Edit the details"</menus.MenuItem>
        <menus.MenuItem on.click={await Server.bids.set_archived(bid.id, true)}>
          "Archive"
        </menus.MenuItem>
      </menus.Menu>
    }
  </header>
  if @is_editing {
    <DetailsEditor bid={bid} on.close={@is_editing = false}/>
  }
}

view ArchivedNotice(bid: Review) {
  <div class="alert notice">
    <Icon name={icons.archive}/>
    <p>"This bid is archived, so it can't be changed or signed."</p>
    if bid.may_restore {
      <button class="small" on.click={await Server.bids.set_archived(bid.id, false)}>
        "Restore"
      </button>
    }
  </div>
}

view SignatureNotice(bid: Review) {
  match bid.signing {
    :never_signed => {}
    :signed(stamp) => <div class="alert success notice screen-only" role="status">
      <Icon name={icons.signature}/>
      <p>
        "{stamp.person} {stamp.text} on {locale.date_time(stamp.at)}."
        if bid.allowed.has(:estimate) {
          " Changing the chosen quotes, the allowances or the work will cancel the signature."
        }
      </p>
    </div>
    :canceled(stamp) => <div class="alert warning notice" role="status">
      <Icon name={icons.triangle_alert}/>
      <p>
        "The signature was canceled on {locale.date_time(stamp.at)}, when {stamp.person} {stamp.text}."
      </p>
    </div>
    :withdrawn(stamp) => <div class="alert warning notice" role="status">
      <Icon name={icons.triangle_alert}/>
      <p>"{stamp.person} {stamp.text} on {locale.date_time(stamp.at)}."</p>
    </div>
  }
}
