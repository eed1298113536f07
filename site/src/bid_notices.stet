// The line above a bid's figures, which says that it's archived, signed or no longer signed.
import icons { Icon }
import locale
import ../../src/bids
import ../../src/review { Review }

pub view ArchivedNotice(bid: Review) {
  <div class="alert notice">
    <Icon name={icons.archive}/>
    <p>"This bid is archived, so it can't be changed or signed."</p>
    if bid.may_restore {
      <button class="small" on.click={await Server.bids.set_archived(bid.id, false)}>
        "Restore"
      </button>
    }
  </div>
}

pub view SignatureNotice(bid: Review) {
  match bid.signing {
    :never_signed => {}
    :signed(stamp) => <div class="alert success notice screen-only" role="status">
      <Icon name={icons.signature}/>
      <p>
        "{stamp.person} {stamp.text} on {locale.date_time(stamp.at)}."
        if bid.allowed.has(:estimate) {
          " Changing the chosen quotes, the allowances, the markups or the work will cancel the signature."
        }
      </p>
    </div>
    :canceled(stamp) => <div class="alert warning notice" role="status">
      <Icon name={icons.triangle_alert}/>
      <p>
        "The signature was canceled on {locale.date_time(stamp.at)}, when {stamp.person} {stamp.text}."
      </p>
    </div>
    :withdrawn(stamp) => <div class="alert warning notice" role="status">
      <Icon name={icons.triangle_alert}/>
      <p>"{stamp.person} {stamp.text} on {locale.date_time(stamp.at)}."</p>
    </div>
  }
}
