// What an executive reads before signing, and the signature itself.
import calls
import icons { Icon }
import locale
import widgets/dialog
import ../../share/money { dollars, percent }
import ../../share/wording { listing }
import ../../src/estimate { Coverage }
import ../../src/review { Review, ShownItem, Stamp }
import ../../src/signing
import ./cost_by_trade { CostByTrade }
import ./item_forms { acknowledgment_text }
import ./ledger { Ledger }
import ./trades { label_of }

pub view SignOffTab(bid: Review) {
  live overlaps = bid.items.filter(item => item.coverage is :overlap | :acknowledged)

  <div class="sign-off">
    <SignatureCard bid={bid}/>
    <div class="stack">
      <h2>"What the total is made of"</h2>
      <Ledger bid={bid}/>
      if not bid.items.is_empty() {
        <h2>"Cost by trade"</h2>
        <CostByTrade bid={bid}/>
      }
      if not @overlaps.is_empty() {
        <h2>"Priced more than once"</h2>
        <ul class="list overlaps">
          for item in @overlaps { <OverlapRow bid={bid} item={item}/> }
        </ul>
      }
    </div>
  </div>
}

view OverlapRow(bid: Review, item: ShownItem) {
  live sources = item.charges.quotes.map(quote => copy quote.company)
    + (if item.allowance is none { [] } else { ["an allowance"] })

  <li>
    <div>
      <p><strong>{label_of(bid, item)}</strong> " is priced by {locale.list(@sources)}"</p>
      <small class="remark">{acknowledgment_text(item)}</small>
    </div>
  </li>
}

// The decision is made here, and not in the button, so that it notices a change to the bid from the
// moment that this tab opens.
view SignatureCard(bid: Review) {
  live decision = calls.deciding_on(bid.proposal)

  fn sign() {
    summary = bid.summary
    late = if Clock.now() >= bid.details.due { " The deadline has already passed." } else { "" }
    question = "Sign {bid.details.project} for {dollars(summary.total)}?"
    share = percent(summary.guesswork, summary.cost)
    bare = if bid.markups.is_empty() { " No markup is included." } else { "" }
    detail = "Guesswork is {dollars(summary.guesswork)}, or {share} of the cost.{bare}{late}"
    if await dialog.confirm(question, detail, accept: "Sign") {
      await Server.signing.sign(bid.id, @decision.seen)
    }
  }

  fn withdraw() {
    detail = "The bid will need to be signed again."
    if await dialog.confirm(
      "Withdraw the signature?",
      detail,
      accept: "Withdraw",
      is_destructive: true,
    ) {
      await Server.signing.withdraw(bid.id, @decision.seen)
    }
  }

  <aside class="card stack">
    <h2>"Signature"</h2>
    <Checklist bid={bid}/>
    if bid.signing is :signed(stamp) {
      <Signed stamp={stamp}/>
      if bid.allowed.has(:sign) {
        <button class="screen-only" on.click={await withdraw()}>"Withdraw signature"</button>
      }
    } else {
      <div class="signature blank">"Not signed"</div>
      if bid.allowed.has(:sign) {
        <button
          class="primary screen-only"
          disabled={bid.summary.status is not :ready}
          on.click={await sign()}
        >
          "Sign for {dollars(bid.proposal.total)}"
        </button>
      } else if bid.summary.status is :ready and not bid.is_archived {
        <p class="muted">"It's waiting for an executive to sign."</p>
      }
    }
  </aside>
}

view Signed(stamp: Stamp) {
  <div class="signature">
    <strong>{stamp.person}</strong>
    <small>"{stamp.text} on {locale.date_time(stamp.at)}"</small>
  </div>
}

view Checklist(bid: Review) {
  (gaps, overlaps) = (names_with(:gap, bid), names_with(:overlap, bid))
  blanks =
    bid.markups.filter(it => it.markup.rule.pricing.is_blank()).map(it => Text(it.markup.rule.name))

  <ul class="checklist">
    if bid.items.is_empty() {
      <Check is_met={false}>"No work is listed"</Check>
    } else if gaps.is_empty() {
      <Check is_met={true}>"Every item is covered"</Check>
    } else {
      <Check is_met={false}>"Not covered: {listing(gaps)}"</Check>
    }
    if overlaps.is_empty() {
      <Check is_met={true}>"No overlap is open"</Check>
    } else {
      <Check is_met={false}>"Not acknowledged: {listing(overlaps)}"</Check>
    }
    if bid.markups.is_empty() {
      <li class="overlap">
        <Icon name={icons.triangle_alert}/><span>"No markup is included"</span>
      </li>
    } else if blanks.is_empty() {
      <Check is_met={true}>"Every markup is priced"</Check>
    } else {
      <Check is_met={false}>"Not priced: {listing(blanks)}"</Check>
    }
  </ul>
}

fn names_with(coverage: Coverage, bid: Review) -> List<Text> {
  bid.items.filter(item => item.coverage == coverage).map(item => label_of(bid, item))
}

view Check(is_met: Bool, children: view()) {
  <li class={if is_met { "covered" } else { "gap" }}>
    <Icon name={if is_met { icons.circle_check } else { icons.circle_x }}/>
    <span>children()</span>
  </li>
}
