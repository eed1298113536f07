import ./estimate { item, quote }
import ./sheet { Allowance }

// It comes to $1,050, from one chosen quote and one allowance.
pub fn ready_bid() -> Bid {
  Bid {
    details: Details { project: "Library", client: "City", due: Moment.epoch() },
    sheet: Sheet {
      items: [item(1), item(2, allowance: 50)],
      quotes: [quote(3, 1_000, [1]), quote(4, 1_000, [1], is_chosen: false)],
      next_id: 5,
    },
  }
}

pub fn signature_of(by: Str, total: Money = 1_050) -> Signature {
  Signature { by, at: Moment.epoch(), total }
}

pub fn signed_bid() -> Bid { Bid { ..ready_bid(), signature: signature_of("eve") } }

fn Bid.after(self, change: fn(edit Details, edit Sheet)) -> Bid {
  var details = copy @details, sheet = copy @sheet
  change(edit details, edit sheet)
  @revised(details, sheet)
}

test "a bid is signed once, and only for its present revision and total" {
  expect ready_bid().signed(1, signature_of("eve")) == signed_bid()
  expect ready_bid().signed(0, signature_of("eve")) fails Unsignable.outdated
  expect ready_bid().signed(1, signature_of("eve", 1_049.99)) fails Unsignable.outdated
  expect signed_bid().signed(1, signature_of("gil")) fails Unsignable.already_signed
}

test "a bid with a gap or an open overlap can't be signed" {
  with_gap = ready_bid().after((_, sheet) => sheet.items.push(item(5)))
  expect with_gap.signed(2, signature_of("eve")) fails Unsignable.not_ready
  with_overlap = ready_bid().after((_, sheet) => sheet.quotes[1].is_chosen = true)
  expect with_overlap.signed(2, signature_of("eve", 2_050)) fails Unsignable.not_ready
}

test "a change to the terms cancels the signature, even if the total stays the same" {
  choice = each(0..6)
  changed = signed_bid().after((details, sheet) => match choice {
    0 => for edit swapped in sheet.quotes { swapped.is_chosen = not swapped.is_chosen }
    1 => sheet.quotes[0].offer.notes = "Excludes winter heat."
    2 => sheet.items[1].allowance = Allowance { amount: 50, basis: "A better guess" }
    3 => sheet.items[0].work.name = "Other work"
    4 => details.project = "School"
    else => details.client = "County"
  })

  expect changed.estimate().total() == 1_050
  expect changed.signature is none and changed.revision == 2
}

test "a new due date or a change to an unchosen quote leaves the signature" {
  changed = signed_bid().after((details, sheet) => {
    details.due += 1h
    sheet.quotes[1].offer.price = 900
    sheet.quotes.push(quote(5, 800, [1, 2], is_chosen: false))
  })

  expect changed.signature == signature_of("eve") and changed.revision == 1
}

test "undoing a change brings back neither the signature nor the revision" {
  changed = signed_bid().after((_, sheet) => sheet.quotes[0].offer.price = 900)
  undone = changed.revised(changed.details, signed_bid().sheet)
  expect undone.signature is none
  expect undone.signed(1, signature_of("eve")) fails Unsignable.outdated
}
