import calls { Edit }
import server/scenarios { anonymous }
import ./allowances
import ./bids { library }
import ./bid { Details }
import ./items
import ./main { play }
import ./overlaps
import ./quotes
import ./workbench { Workbench, bid_with_quotes, empty_bid, finished_bid }
import ./sheet

with scenarios

test "an executive signs a finished bid, and only once" {
  play(() => {
    eve = finished_bid().colleague("eve", :executive)
    eve.sign()
    expect eve.review().signing is :signed(stamp) and stamp.person == "eve"
    expect eve.last_event() == "eve signed for $218,000.50"
    expect eve.colleague("gil", :executive).sign() fails e
      and e.message.contains("already been signed")
  })
}

test "nobody but an executive can sign" {
  play(() => {
    ann = finished_bid()
    signing = Server.signing.sign(ann.id, Seen.of(ann.review().proposal))
    expect ann.colleague("bo", each(:viewer, :estimator, :admin)).client.send(signing) fails e
      and e.message == "Only an executive can sign a bid or withdraw a signature."
    expect anonymous().send(signing) fails e and e.kind is :signed_out
  })
}

test "a gap or an open overlap stops the signing, each by itself" {
  play(() => {
    ann = bid_with_quotes()
    ann.choose("Crest")
    if each(true, false) { ann.allow("Flashing", 8_000) } else { ann.acknowledge("Slab") }
    expect ann.colleague("eve", :executive).sign() fails e
      and e.message.contains("can't be signed until")
  })
}

test "a bid with no work can't be signed" {
  play(() => {
    expect empty_bid().colleague("eve", :executive).sign() fails e
      and e.message.contains("its work is listed")
  })
}

test "an outdated total is refused, and so is the same total for a bid that has changed" {
  play(() => {
    ann = finished_bid()
    eve = ann.colleague("eve", :executive)
    signing = Server.signing.sign(ann.id, Seen.of(eve.review().proposal))
    ann.reprice("Crest", 71_000)
    expect eve.client.send(signing) fails e
      and e.message
        == "The bid changed after you saw it, so it wasn't signed. It now comes to $219,000.50."
    ann.reprice("Crest", 70_000)
    expect eve.client.send(signing) fails e and e.message.contains("changed after you saw it")

    forged = Proposal { ..eve.review().proposal, total: 1 }
    expect eve.client.send(Server.signing.sign(ann.id, Seen.of(forged))) fails e
      and e.kind is :invalid
    expect eve.review().signing is :never_signed
  })
}

type Change =
  | unchoose
  | choose
  | reprice
  | remove_quote
  | reguess
  | remove_allowance
  | add_item
  | remove_item
  | reopen
  | rename

fn make(change: Change, ann: Workbench) {
  (id, flashing) = (ann.id, ann.item("Flashing"))
  match change {
    :unchoose => ann.choose("Crest", is_chosen: false)
    :choose => ann.choose("Dale")
    :reprice => ann.reprice("Crest", 70_000.01)
    :remove_quote => ann.client.send(Server.quotes.remove(id, Seen.of(ann.quote("Crest"))))
    :reguess => {
      was = flashing.allowance else panic("it has one")
      guess = Edit.of(was, sheet.Allowance { ..was, amount: 7_000 })
      _ = ann.client.send(Server.allowances.update(id, flashing.id, guess))
    }
    :remove_allowance => ann.client.send(Server.allowances.remove(id, Seen.of(flashing)))
    :add_item => ann.add_items("Roofing", "Gutters")
    :remove_item => ann.client.send(Server.items.remove(id, Seen.of(flashing)))
    :reopen => ann.client.send(Server.overlaps.reopen(id, Seen.of(ann.item("Slab"))))
    :rename => {
      renamed = Details { ..library(), client: "County" }
      _ = ann.client.send(Server.bids.update(id, Edit.of(library(), renamed)))
    }
  }
}

test "each change to what was signed cancels the signature, and says who made it" {
  play(() => {
    ann = finished_bid()
    ann.add_quote("Dale", 75_000, ["Membrane", "Flashing"])
    ann.colleague("eve", :executive).sign()
    make(each(Change.all), ann)
    expect ann.review().summary.status is not :signed
    expect ann.review().signing is :canceled(stamp) and stamp.person == "ann"
  })
}

test "a late quote that isn't chosen leaves the signature, as does a choice that changes nothing" {
  play(() => {
    ann = finished_bid()
    ann.colleague("eve", :executive).sign()
    ann.add_quote("Dale", 5_000, ["Flashing"])
    ann.reprice("Dale", 4_000)
    ann.client.send(Server.quotes.remove(ann.id, Seen.of(ann.quote("Dale"))))
    ann.choose("Acme")
    expect ann.review().summary.status is :signed
  })
}

test "a signature that's withdrawn isn't brought back by a late request" {
  play(() => {
    eve = finished_bid().colleague("eve", :executive)
    seen = Seen.of(eve.review().proposal)
    eve.sign()
    eve.client.send(Server.signing.withdraw(eve.id, seen))
    expect eve.client.send(Server.signing.sign(eve.id, seen)) fails e and e.kind is :invalid
    expect eve.review().signing is :withdrawn(_)

    // Nor does a late withdrawal undo a newer signature.
    eve.sign()
    expect eve.client.send(Server.signing.withdraw(eve.id, seen)) fails e
      and e.code == "changed_elsewhere"
  })
}

test "a viewer sees a bid only while it's signed" {
  play(() => {
    ann = finished_bid()
    vic = ann.colleague("vic", :viewer)
    expect vic.client.send(Server.bids.list()).is_empty()
    expect vic.review() fails e and e.kind is :not_found

    ann.colleague("eve", :executive).sign()
    expect vic.client.send(Server.bids.list()).size == 1
    expect vic.review().summary.total == 218_000.50 and vic.review().allowed.is_empty()

    ann.reprice("Crest", 1)
    expect vic.review() fails e and e.kind is :not_found
  })
}
