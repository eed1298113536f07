import test_tabs { becomes_true, css, role, wait }
import server/scenarios { anonymous }
import ./bids
import ./account { signed_in }
import ./history { story }
import ./main { play }
import ./people { invited, seen_account }
import ./workbench { Workbench, bid_with_quotes, concrete_bid, empty_bid, finished_bid }

with scenarios

test "an executive signs a finished bid, and only once" {
  play(() => {
    eve = finished_bid().colleague("eve", :executive)
    eve.sign()
    expect eve.review().signing is :signed(stamp) and stamp.person == "eve"
    expect eve.last_event() == "eve signed for $218,000.50"
    expect eve.colleague("gil", :executive).sign() fails e
      and e.message.contains("already been signed")
  })
}

test "nobody but an executive can sign" {
  play(() => {
    ann = finished_bid()
    signing = Server.signing.sign(ann.id, Seen.of(ann.review().proposal))
    expect ann.colleague("bo", each(:viewer, :estimator, :admin)).client.send(signing) fails e
      and e.message == "Only an executive can sign a bid or withdraw a signature."
    expect anonymous().send(signing) fails e and e.kind is :signed_out
  })
}

test "a gap or an open overlap stops the signing, each by itself" {
  play(() => {
    ann = bid_with_quotes()
    ann.choose("Crest")
    if each(true, false) { ann.allow("Flashing", 8_000) } else { ann.acknowledge("Slab") }
    expect ann.colleague("eve", :executive).sign() fails e
      and e.message.contains("can't be signed until")
  })
}

test "a bid with no work can't be signed" {
  play(() => {
    expect empty_bid().colleague("eve", :executive).sign() fails e
      and e.message.contains("its work is listed")
  })
}

test "an outdated total is refused, and so is the same total for a bid that has changed" {
  play(() => {
    ann = finished_bid()
    eve = ann.colleague("eve", :executive)
    signing = Server.signing.sign(ann.id, Seen.of(eve.review().proposal))
    ann.reprice("Crest", 71_000)
    expect eve.client.send(signing) fails e
      and e.message
        == "The bid changed after you saw it, so it wasn't signed. It now comes to $219,000.50."
    ann.reprice("Crest", 70_000)
    expect eve.client.send(signing) fails e and e.message.contains("changed after you saw it")

    forged = Proposal { ..eve.review().proposal, total: 1 }
    expect eve.client.send(Server.signing.sign(ann.id, Seen.of(forged))) fails e
      and e.kind is :invalid
    expect eve.review().signing is :never_signed
  })
}

type Change =
  | unchoose
  | choose
  | reprice
  | remove_quote
  | reguess
  | remove_allowance
  | add_item
  | remove_item
  | reopen
  | rename

fn make(change: Change, ann: Workbench) {
  match change {
    :unchoose => ann.choose("Crest", is_chosen: false)
    :choose => ann.choose("Dale")
    :reprice => ann.reprice("Crest", 70_000.01)
    :remove_quote => ann.remove_quote("Crest")
    :reguess => ann.reguess("Flashing", 7_000)
    :remove_allowance => ann.remove_allowance("Flashing")
    :add_item => ann.add_items("Roofing", "Gutters")
    :remove_item => ann.remove_item("Flashing")
    :reopen => ann.reopen("Slab")
    :rename => ann.edit_details(details => details.client = "County")
  }
}

test "each change to what was signed cancels the signature, and says who made it" {
  play(() => {
    ann = finished_bid()
    ann.add_quote("Dale", 75_000, ["Membrane", "Flashing"])
    ann.colleague("eve", :executive).sign()
    make(each(Change.all), ann)
    expect ann.review().summary.status is not :signed
    expect ann.review().signing is :canceled(stamp) and stamp.person == "ann"
  })
}

test "a late quote that isn't chosen leaves the signature, as does a choice that changes nothing" {
  play(() => {
    ann = finished_bid()
    ann.colleague("eve", :executive).sign()
    ann.add_quote("Dale", 5_000, ["Flashing"])
    ann.reprice("Dale", 4_000)
    ann.remove_quote("Dale")
    ann.choose("Acme")
    expect ann.review().summary.status is :signed
  })
}

test "a signature outlasts an earlier deadline and its signer's role, and another may withdraw it" {
  play(() => {
    (ann, (eve, eve_id), admin) = (concrete_bid(), invited("eve", :executive), signed_in("admin"))
    Workbench { ..ann, client: eve }.sign()
    ann.edit_details(details => details.due -= 24h)
    expect ann.last_event() == "ann moved the deadline earlier"
    admin.send(Server.people.set_role(seen_account(admin, eve_id), :viewer))
    expect ann.review().signing is :signed(stamp)
      and (stamp.person, stamp.text) == ("eve", "signed for $150,000")

    ann.colleague("gil", :executive).withdraw()
    expect ann.review().summary.status is :ready
  })
}

test "a signature that's withdrawn isn't brought back by a late request" {
  play(() => {
    eve = finished_bid().colleague("eve", :executive)
    seen = Seen.of(eve.review().proposal)
    eve.sign()
    eve.withdraw()
    expect eve.client.send(Server.signing.sign(eve.id, seen)) fails e and e.kind is :invalid
    expect eve.review().signing is :withdrawn(_)

    // Nor does a late withdrawal undo a newer signature.
    eve.sign()
    expect eve.client.send(Server.signing.withdraw(eve.id, seen)) fails e
      and e.code == "changed_elsewhere"
  })
}

test "a viewer sees a bid only while it's signed" {
  play(() => {
    ann = finished_bid()
    vic = ann.colleague("vic", :viewer)
    expect vic.client.send(Server.bids.list()).is_empty()
    expect vic.review() fails e and e.kind is :not_found

    ann.colleague("eve", :executive).sign()
    expect vic.client.send(Server.bids.list()).size == 1
    expect vic.review().summary.total == 218_000.50 and vic.review().allowed.is_empty()

    ann.reprice("Crest", 1)
    expect vic.review() fails e and e.kind is :not_found
  })
}

// ## Through the page

test "an executive reads what the total is made of, signs, and withdraws" with test_tabs {
  play(() => {
    ann = finished_bid()
    ann.add_quote("Dale", 5_000, ["Flashing"])
    tab = ann.colleague("eve", :executive).open("grid")
    tab.click("Review and sign")
    expect tab.texts(css(".ledger tbody tr")) == [
      "Acme Footings, Slab $100,000",
      "Brook Slab, Sidewalks $40,000.50",
      "Crest Membrane $70,000",
      "Allowance Flashing $8,000",
    ]
    expect tab.texts(css(".ledger dd")) == ["$210,000.50", "$8,000", "$218,000.50", "$218,000.50"]
    expect tab.texts(css(".overlaps li"))
      == ["Slab is priced by Acme and Brook Acknowledged by ann: Credit to come"]

    tab.click("Sign for $218,000.50")
    expect tab.is_visible("Guesswork is $8,000, or 3.7% of the cost. No markup is included.")
    tab.click("Sign")
    expect tab.texts(css(".signature")) == ["eve signed for $218,000.50 on Mar 1, 2027, 9:00 AM"]

    tab.click("Withdraw signature")
    tab.click("Withdraw")
    expect tab.is_visible("eve withdrew the signature on Mar 1, 2027, 9:00 AM.")
      and tab.is_visible("Not signed")
  })
}

test "the sign-off names what's still open, and only offers an executive the button"
    with test_tabs {
  play(() => {
    ann = bid_with_quotes()
    tab = ann.colleague("eve", :executive).open("sign_off")
    expect tab.texts(css(".checklist li"))
      == ["Not covered: Membrane, Flashing", "Not acknowledged: Slab", "No markup is included"]
    expect tab.is_disabled("Sign for $140,000.50")
    expect not ann.open("sign_off").is_visible("Sign for $140,000.50")
  })
}

test "a total that changes while the executive is confirming isn't signed" with test_tabs {
  play(() => {
    ann = finished_bid()
    tab = ann.colleague("eve", :executive).open("sign_off")
    tab.click("Sign for $218,000.50")

    // Either the page hears of the change in time, or only the server knows.
    if each(true, false) {
      ann.reprice("Crest", 700_000)
      wait(5s)
      tab.click("Sign")
    } else {
      tab.set_network(:late_request(2s))
      tab.click("Sign")
      ann.reprice("Crest", 700_000)
      tab.set_network(:ok)
    }

    expect becomes_true(10s, () => tab.has_text(css("body"), "changed"))
    expect ann.review().signing is :never_signed
    expect becomes_true(10s, () => tab.is_enabled("Sign for $848,000.50"))
    tab.click("Sign for $848,000.50")
    tab.click("Sign")
    expect ann.last_event() == "eve signed for $848,000.50"
  })
}

test "an estimator is asked before a click cancels the signature, and everyone is told why"
    with test_tabs {
  play(() => {
    ann = finished_bid()
    eve = ann.colleague("eve", :executive)
    eve.sign()
    (desk, office) = (ann.open("grid"), eve.open("history"))
    desk.click("Choose Crest")
    desk.click("Leave it signed")
    expect ann.review().summary.status is :signed

    desk.click("Choose Crest")
    desk.click("Make the change")
    why = "The signature was canceled on Mar 1, 2027, 9:00 AM, when ann set aside Crest’s quote of $70,000."
    expect desk.is_visible(why) and becomes_true(5s, () => office.is_visible(why))
    expect office.texts(css(".history li"))[0]
      .ends_with("This canceled the signature −$70,000 to $148,000.50")
  })
}

test "a form that's saved with no real change closes, and leaves the signature and the history"
    with test_tabs {
  play(() => {
    ann = concrete_bid()
    ann.colleague("eve", :executive).sign()
    (history, tab) = (story(ann.client, ann.id), ann.open("grid"))
    tab.click("Edit Acme’s quote")
    tab.type("Subcontractor", " Acme ")
    for is_ticked in [false, true] {
      tab.click(role(:checkbox, "Slab"))
      expect tab.is_checked(role(:checkbox, "Slab")) == is_ticked
    }

    tab.click("Save quote")
    expect tab.count(css("dialog")) == 0

    tab.click("Edit the allowance for Rebar")
    tab.type("Amount", "20,000.00")
    tab.click("Save allowance")
    expect tab.count(css("dialog")) == 0

    tab.click("Required work")
    tab.click("Edit Slab")
    tab.type("Its trade", "CONCRETE")
    tab.click("Save")
    expect tab.count(css("dialog")) == 0
    expect ann.review().summary.status is :signed and story(ann.client, ann.id) == history
  })
}

test "a bid that's past due can still be signed, after a warning" with test_tabs {
  play(() => {
    eve = finished_bid().colleague("eve", :executive)
    wait(6h)
    tab = eve.open("sign_off")
    tab.click("Sign for $218,000.50")
    expect tab.has_text(css("dialog"), "The deadline has already passed.")
    tab.click("Sign")
    expect eve.review().summary.status is :signed
  })
}

test "the executive confirms the whole total, and each screen then says who signed it and when"
    with test_tabs {
  play(() => {
    ann = finished_bid()
    tab = ann.colleague("eve", :executive).open("sign_off")
    expect tab.texts(css(".checklist .covered")) == ["Every item is covered", "No overlap is open"]
    wait(1h)
    tab.click("Sign for $218,000.50")
    expect tab.is_visible("Sign Library for $218,000.50?")
    tab.click("Sign")

    wait(1h)
    lobby = ann.colleague("vic", :viewer).open("grid")
    expect lobby.texts(css(".bid-header .badge")) == ["Signed"]
    expect lobby.texts(css(".notice")) == ["eve signed for $218,000.50 on Mar 1, 2027, 10:00 AM."]
    expect ann.open("history").texts(css(".history li > div > small"))[..2]
      == ["Mar 1, 2027, 10:00 AM", "Mar 1, 2027, 9:00 AM"]
  })
}

test "the sign-off marks what's open as a fault, and lists the overlaps that nobody acknowledged"
    with test_tabs {
  play(() => {
    ann = bid_with_quotes()
    ann.allow("Membrane", 65_000)
    ann.choose("Crest")
    tab = ann.open("sign_off")
    expect tab.texts(css(".checklist .gap"))
      == ["Not covered: Flashing", "Not acknowledged: Slab, Membrane"]
    expect tab.texts(css(".overlaps li")) == [
      "Slab is priced by Acme and Brook Nobody has acknowledged this.",
      "Membrane is priced by Crest and an allowance Nobody has acknowledged this.",
    ]
  })
}
