// A bid as its screen shows it, with its figures worked out.
import fields
import server/backend { User }
import ../share/charges { Charges }
import ../share/money { Money, dollars }
import ../share/pricing { lump_sum }
import ./access
import ./account
import ./bid { Bid, Details }
import ./breakdown { Breakdown }
import ./estimate {
  Coverage, Estimate, coverage_of_every_item, has_present_acknowledgment, times_priced,
}
import ./labels
import ./markup_amounts { MarkupLine }
import ./roles { Action }
import ./sheet { Acknowledgment, Allowance, Item, Quote, Work }
import ./state { State }
import ./swap { Swap }

pub type Status = in_progress | ready | signed

// `overlaps` counts only those that nobody has acknowledged, and `unpriced` the blank lump sums.
pub data Summary {
  status: Status,
  total: Money,
  cost: Money,
  markup_sum: Money,
  quoted: Money,
  guesswork: Money,
  items: Int,
  gaps: Int,
  overlaps: Int,
  acknowledged: Int,
  unpriced: Int,
}

pub fn Summary.new(saved: Bid) -> Summary {
  claim result.total == Estimate(saved.sheet).total()
  claim result.cost == Estimate(saved.sheet).cost()
  claim result.guesswork == Estimate(saved.sheet).guesswork()
  claim if saved.signature is some(signature) { result.total == signature.total }
  claim result.quoted + result.guesswork == result.cost
  claim result.cost + result.markup_sum == result.total
  claim result.unpriced == saved.sheet.markups.count(it => it.rule.pricing == lump_sum(none))

  spec items = saved.sheet.items
  claim result.items == items.size
  claim result.gaps == items.count(it => times_priced(saved.sheet, it) == 0)
  claim result.overlaps == items.count(
    it => times_priced(saved.sheet, it) > 1 and not has_present_acknowledgment(saved.sheet, it)
  )
  claim result.acknowledged == items.count(
    it => times_priced(saved.sheet, it) > 1 and has_present_acknowledgment(saved.sheet, it)
  )

  // A bid is never called signed, or ready to sign, beside a gap, an open overlap or a blank sum.
  claim (result.status is :signed) == (saved.signature is not none)
  claim (result.status is :in_progress)
    == (result.items == 0 or result.gaps > 0 or result.overlaps > 0 or result.unpriced > 0)

  proof coverage_of_every_item(saved.sheet)
  estimate = saved.estimate()
  unpriced = estimate.markups.count(markup => markup.rule.pricing.is_blank())
  prove estimate.is_ready()
    == (items.size > 0
      and estimate.count(:gap) == 0
      and estimate.count(:overlap) == 0
      and unpriced == 0)
  Summary {
    status: if saved.signature is not none {
      :signed
    } else if estimate.is_ready() {
      :ready
    } else {
      :in_progress
    },
    total: estimate.total(),
    cost: estimate.cost(),
    markup_sum: estimate.markup_sum(),
    quoted: estimate.quoted(),
    guesswork: estimate.guesswork(),
    items: estimate.items.size,
    gaps: estimate.count(:gap),
    overlaps: estimate.count(:overlap),
    acknowledged: estimate.count(:acknowledged),
    unpriced,
  }
}

// This has all that a decision about an item rests on, so a mutation can take it as a `Seen`.
pub data ShownItem {
  key id: Int,
  work: Work,
  coverage: Coverage,
  charges: Charges,
  allowance: Allowance?,
  acknowledgment: Acknowledgment?,  // only while it holds
}

pub ShownItem is fields.Fields

pub fn ShownItem.new(estimate: Estimate, item: Item) -> ShownItem {
  coverage = estimate.coverage(item)
  ShownItem {
    id: item.id,
    work: item.work,
    coverage,
    charges: estimate.charges(item),
    allowance: item.allowance,
    acknowledgment: if coverage is :acknowledged { item.acknowledgment } else { none },
  }
}

// What an executive is asked to sign. The revision tells apart two bids that have the same total.
pub data Proposal { revision: Int, total: Money }

pub fn Proposal.new(saved: Bid) -> Proposal {
  Proposal { revision: saved.revision, total: saved.estimate().total() }
}

// Who did something to the signature, and when. `text` follows their name.
pub data Stamp { person: Text, at: Moment, text: Text }

pub type Signing = never_signed | signed(Stamp) | canceled(Stamp) | withdrawn(Stamp)

// The bid itself says whether it's signed. The history only explains a signature that's gone.
fn signing_of(db: State, user: User, id: Str, saved: Bid) -> Signing {
  if saved.signature is some(signature) {
    person = account.name_of(db, signature.by)
    return :signed(Stamp {
      person,
      at: signature.at,
      text: "signed for {dollars(signature.total)}",
    })
  }

  losses = access.latest_events(db, user, id, 1, [:cancellation, :withdrawal])
  (_, event) = losses.first() else return :never_signed
  stamp = Stamp { person: account.name_of(db, event.by), at: event.at, text: event.text }
  if event.kind is :withdrawal { :withdrawn(stamp) } else { :canceled(stamp) }
}

// `namesakes` has the ids of the items whose name another trade lists too. It's kept out of
// `items`, so that a change in one trade doesn't stop a decision on another's item. For the same
// reason, `totals_after_swaps` is kept out of `swaps`. It goes by the quote's id. `allowed` is what
// the reader may do to this bid as it stands.
pub data Review {
  id: Text,
  details: Details,
  is_archived: Bool,
  summary: Summary,
  proposal: Proposal,
  signing: Signing,
  items: List<ShownItem>,
  namesakes: Set<Int>,
  quotes: List<Quote>,
  breakdown: Breakdown,
  markups: List<MarkupLine>,
  swaps: List<Swap>,
  totals_after_swaps: Map<Int, Money>,
  savings: List<Swap>,
  allowed: List<Action>,
  may_restore: Bool,
}

export query of_bid(user: User, db: State, id: Text) -> Review {
  // The figures, the quotes and what an executive is asked to sign all come from the saved bid.
  claim if succeeds {
    db.bid(id) is some(shown)
      and result.summary == Summary(shown)
      and result.quotes == shown.sheet.quotes
      and result.proposal == Proposal { revision: shown.revision, total: result.summary.total }
  }

  // So do the grid's rows. No item is left out, and each has the coverage that signing goes by.
  claim if succeeds {
    db.bid(id) is some(shown)
      and result.items.size == shown.sheet.items.size
      and every i, item in shown.sheet.items {
        result.items[i].id == item.id
          and result.items[i].work == item.work
          and result.items[i].allowance == item.allowance
          and result.items[i].coverage == Estimate(shown.sheet).coverage(item)
      }
  }

  // The markups that are shown are the saved ones, and with the cost they add up to the total.
  claim if succeeds {
    db.bid(id) is some(shown)
      and result.markups == markup_amounts.lines_on(result.summary.cost, shown.sheet.markups)
      and result.summary.total == result.summary.cost + result.markups.sum(line => line.amount)
  }

  // The subtotals are the saved bid's, and with the quotes for several trades they make its cost.
  claim if succeeds {
    db.bid(id) is some(shown)
      and result.breakdown == Breakdown(Estimate(shown.sheet))
      and result.breakdown.listed_cents() == result.summary.cost.units
  }

  // Only a true saving is announced.
  claim if succeeds {
    db.bid(id) is some(shown)
      and every saving in result.savings { swap.is_saving(shown.sheet, saving) }
  }

  saved = access.bid(db, user, id)
  estimate = saved.estimate()
  namesakes = labels.namesakes_in(saved.sheet)
  swaps = saved.sheet.quotes.filter_map(quote => swap.swap_for(saved.sheet, quote, namesakes))
  Review {
    id,
    details: saved.details,
    is_archived: saved.is_archived,
    summary: Summary(saved),
    proposal: Proposal(saved),
    signing: signing_of(db, user, id, saved),
    items: saved.sheet.items.map(item => ShownItem(estimate, item)),
    namesakes,
    quotes: saved.sheet.quotes,
    breakdown: Breakdown(estimate),
    markups: estimate.markup_lines(),
    swaps,
    totals_after_swaps: Map.of(swaps, it => (it.quote_id, swap.total_after(estimate, it))),
    savings: swap.best_savings(saved.sheet, swaps),
    allowed: Action.all.filter(action => access.may(user, action) and not saved.is_archived),
    may_restore: access.may(user, :estimate) and saved.is_archived,
  }
}
