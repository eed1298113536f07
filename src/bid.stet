// A bid for one project, and the life of its signature.
import ../share/money { Money }
import ./estimate { Estimate }
import ./sheet { Name, Sheet }

pub data Details { project: Name, client: Name, due: Moment }

// `by` is the executive's user id.
pub data Signature { by: Text, at: Moment, total: Money }

// What a signature vouches for. The due date isn't part of it, and nor is an unchosen quote.
pub data Terms { project: Text, client: Text, estimate: Estimate }

pub data Bid {
  details: Details,
  sheet: Sheet = Sheet {},
  // This goes up whenever the terms change or a signature is withdrawn, and never comes back down.
  revision: Int = 1,
  signature: Signature? = none,
  is_archived: Bool = false,
} where is_sound(sheet, signature)

// A signed bid has nothing left open, and adds up to the total that was signed.
fn is_sound(sheet: Sheet, signature: Signature?) -> Bool {
  signed = signature else return true
  Estimate(sheet).is_ready() and signed.total == Estimate(sheet).total()
}

pub proof fn no_signed_bid_has_a_blank_sum(saved: Bid) {
  claim every markup in saved.sheet.markups {
    if markup.rule.pricing is :lump_sum(sum) and sum.amount is none { saved.signature is none }
  }
}

pub fn Bid.estimate(self) -> Estimate { Estimate(@sheet) }

pub fn Bid.terms(self) -> Terms { Terms(@details, @sheet) }

fn Terms.new(details: Details, sheet: Sheet) -> Terms {
  Terms { project: details.project, client: details.client, estimate: Estimate(sheet) }
}

// The rules about signatures compare terms, so this shows that those leave nothing out.
pub proof fn terms_have_all_that_counts(a: Bid, b: Bid) {
  claim (a.terms() == b.terms())
    == (a.details.project == b.details.project
      and a.details.client == b.details.client
      and a.sheet.items == b.sheet.items
      and a.sheet.markups == b.sheet.markups
      and a.sheet.quotes.filter(it => it.is_chosen) == b.sheet.quotes.filter(it => it.is_chosen))
}

// Every edit of a bid goes through here, so that none can forget to cancel the signature.
// `terms_have_all_that_counts` spells out when the terms are equal.
pub fn Bid.revised(self, details: Details, sheet: Sheet) -> Bid {
  claim result.details == details and result.sheet == sheet and result.is_archived == @is_archived
  claim if result.terms() == @terms() {
    result.signature == @signature and result.revision == @revision
  } else {
    result.signature is none and result.revision > @revision
  }

  if Terms(details, sheet) == @terms() { return Bid { ..self, details, sheet } }
  Bid { ..self, details, sheet, signature: none, revision: @revision + 1 }
}

// Why a bid can't be signed.
pub type Unsignable = outdated | already_signed | not_ready

// `revision` and the signature's total are those that the executive was shown.
pub fn Bid.signed(self, revision: Int, signature: Signature) -> Bid {
  claim succeeds
    == (revision == @revision
      and signature.total == Estimate(@sheet).total()
      and @signature is none
      and Estimate(@sheet).is_ready())
  claim if succeeds { result == Bid { ..self, signature } }

  if revision != @revision or signature.total != @estimate().total() { fail Unsignable.outdated }
  if @signature is not none { fail Unsignable.already_signed }
  if not @estimate().is_ready() { fail Unsignable.not_ready }
  Bid { ..self, signature }
}

// The revision goes up, so that a request to sign which arrives late can't undo this.
pub fn Bid.unsigned(self) -> Bid {
  claim result.signature is none and result.revision > @revision
  claim identical(result, Bid { ..self, signature: none, revision: result.revision })

  Bid { ..self, signature: none, revision: @revision + 1 }
}
