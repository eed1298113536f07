// What happens between people: calls that race, replies that are lost, and a server that crashes.
import calls { Seen }
import tasks
import test_tabs { BrowserTab, css, wait }
import server/scenarios { kill }
import ../share/money { Money }
import ./account { signed_in }
import ./allowances
import ./items
import ./history { story }
import ./main { play }
import ./people { invited }
import ./quotes
import ./sheet { Allowance }
import ./signing
import ./workbench { Workbench, bid_with_quotes, figures, finished_bid }
import ./markups

with scenarios

// Has several people act together, in many different orders, and returns their replies.
fn at_once(count: Size, act: concurrent fn(Int) -> scenarios.Reply) -> List<scenarios.Reply> {
  simulate(only: [], () => tasks.map_index(count, i => act(i)))
}

test "if a signature races a change, the bid never ends up signed" {
  play(() => {
    ann = finished_bid()
    eve = ann.colleague("eve", :executive)
    crest = ann.quote("Crest")
    signing_it = Server.signing.sign(ann.id, Seen.of(eve.review().proposal))
    was = quotes.OfferEdit(crest.offer)
    repricing = Server.quotes.update(ann.id, crest.id, calls.Edit.of(was, quotes.OfferEdit {
      ..was,
      price: 1,
    }))

    replies = at_once(2, i => if i == 0 {
      eve.client.post_call(signing_it)
    } else {
      ann.client.post_call(repricing)
    })

    now = ann.review()
    expect now.summary.total == 148_001.50 and now.summary.status is :ready
    expect (now.signing is :canceled(_)) == (replies[0].status() < 300)
  })
}

test "of three executives who sign at once, one does" {
  play(() => {
    ann = finished_bid()
    executives = ["eve", "gil", "hal"].map(name => ann.colleague(name, :executive))
    signing_it = Server.signing.sign(ann.id, Seen.of(ann.review().proposal))
    replies = at_once(3, i => executives[i].client.post_call(signing_it))
    expect replies.count(reply => reply.status() < 300) == 1
    expect story(ann.client, ann.id).count(line => line.contains("signed for")) == 1
  })
}

test "estimators who work at once lose nothing, and fill a gap only once" {
  play(() => {
    ann = bid_with_quotes()
    team = ["bo", "cy", "di"].map(name => ann.colleague(name, :estimator))
    guessing =
      Server.allowances.add(ann.id, ann.item("Flashing").id, Allowance { amount: 8_000, basis: "" })

    replies = at_once(3, i => {
      team[i].add_quote("Late {i}", 1_000, ["Membrane"])
      team[i].choose("Late {i}")
      team[i].client.post_call(guessing)
    })

    expect replies.count(reply => reply.status() < 300) == 1
    expect ann.review().summary.total == 151_000.50
  })
}

test "estimators who add markups at once can't share a name, or pass 75% between them" {
  play(() => {
    ann = finished_bid()
    team = ["bo", "cy", "di"].map(name => ann.colleague(name, :estimator))
    (names, accepted) = each((["Fee", "Tax", "Bond"], 2), (["Fee", "FEE", " fee"], 1))
    replies = at_once(3, i => {
      rule = sheet.MarkupRule { name: names[i], pricing: :of_total(30) }
      team[i].client.post_call(Server.markups.add(ann.id, rule))
    })

    expect replies.count(reply => reply.status() < 300) == accepted
    expect replies.all(reply => reply.status() < 500) and ann.review().markups.size == accepted
  })
}

// The store makes one change at a time, so a race ends as some order of its calls would. A
// simulation samples those orders, and a test that calls this is run for every one.
fn each_order<T: Copy + Owned>(racers: [T]) -> List<T> {
  var left = racers.map(it => copy it), order = List<T>()
  while not left.is_empty() { order.push(left.remove(each(0..left.size))) }
  order
}

fn accepted_in<T: Copy + Owned>(order: [T], act: fn(T) fails calls.CallError) -> List<T> {
  order.filter(racer => act(racer) succeeds)
}

fn is_before<T: Equal>(order: [T], first: T, second: T) -> Bool {
  order.first_where(it => it == first or it == second) == first
}

type AtSigning = eve_signs | gil_signs | gil_withdraws | ann_reprices

test "two signatures, a withdrawal and a new price go right in every order" {
  set_time_limit(3m)
  order = each_order(AtSigning.all)
  play(() => {
    ann = finished_bid()
    (eve, gil) = (ann.colleague("eve", :executive), ann.colleague("gil", :executive))
    (seen, earlier) = (Seen.of(ann.review().proposal), story(ann.client, ann.id).reversed())
    accepted = accepted_in(order, racer => match racer {
      :eve_signs => eve.client.send(Server.signing.sign(ann.id, seen))
      :gil_signs => gil.client.send(Server.signing.sign(ann.id, seen))
      :gil_withdraws => gil.client.send(Server.signing.withdraw(ann.id, seen))
      :ann_reprices => ann.reprice("Crest", 1)
    })

    // Only the first signature can count, and only if it beats the new price.
    (signing_first, signer) = if is_before(order, :eve_signs, :gil_signs) {
      (AtSigning.eve_signs, "eve")
    } else {
      (AtSigning.gil_signs, "gil")
    }

    was_signed = is_before(order, signing_first, :ann_reprices)
    was_withdrawn = is_before(order, signing_first, :gil_withdraws)
      and is_before(order, :gil_withdraws, :ann_reprices)
    var lines = List<Text>()
    if was_signed { lines.push("{signer} signed for $218,000.50") }
    if was_withdrawn { lines.push("gil withdrew the signature") }
    lines.push("ann edited Crest’s quote: $70,000 became $1")
    expect story(ann.client, ann.id).reversed() == earlier + lines and accepted.size == lines.size

    now = ann.review()
    expect now.summary.total == 148_001.50 and now.summary.status is :ready
    expect (now.signing is :never_signed, now.signing is :withdrawn(_))
      == (not was_signed, was_withdrawn)
  })
}

type AtGap = guess | choose | reprice | remove_item

test "an allowance, a choice, a new price and a removal go right in every order" {
  set_time_limit(3m)
  order = each_order(AtGap.all)
  play(() => {
    ann = bid_with_quotes()
    ann.add_quote("Dale", 9_000, ["Membrane", "Flashing"])
    (id, dale, flashing) = (ann.id, ann.quote("Dale"), ann.item("Flashing"))
    guess = Allowance { amount: 500, basis: "" }
    was = quotes.OfferEdit(dale.offer)
    repricing = calls.Edit.of(was, quotes.OfferEdit { ..was, price: 20_000 })
    accepted = accepted_in(order, racer => match racer {
      :guess => ann.client.send(Server.allowances.add(id, flashing.id, guess))
      :choose => ann.client.send(Server.quotes.set_chosen(id, Seen.of(dale), true))
      :reprice => _ = ann.client.send(Server.quotes.update(id, dale.id, repricing))
      :remove_item => ann.client.send(Server.items.remove(id, Seen.of(flashing)))
    })

    // Each is refused just when something that its sender saw has been changed first.
    var expected = List<AtGap>()
    for racer in order {
      if not expected.any(earlier => outdates(earlier, racer)) { expected.push(racer) }
    }

    expect accepted == expected
    var total: Money = 140_000.50
    if accepted.has(:guess) { total += 500 }
    if accepted.has(:choose) {
      total += if accepted.has(:reprice) { 20_000 } else { 9_000 }
    }

    expect ann.review().summary.total == total
  })
}

table outdates(earlier: AtGap, later: AtGap) -> Bool {
  :remove_item      | _            => true
  :guess or :choose | :remove_item => true
  :choose           | :guess       => true
  :reprice          | :choose      => true
  _                 | _            => false
}

// Each control that goes one way or the other, by what its screen shows.
type Switch = on_grid | in_list | account

test "nobody undoes what a colleague has just switched, unless they're told and press again"
    with test_tabs {
  set_time_limit(2m)
  (switch, was_on, delay) = (each(Switch.all), each(true, false), each(0s, 200ms))
  play(() => {
    bo = bid_with_quotes().colleague("bo", :admin)
    _ = invited("cy")
    address = match switch {
      :on_grid => "/bids/{bo.id}?tab=grid"
      :in_list => "/bids/{bo.id}?tab=quotes"
      :account => "/people"
    }

    (first, second) = (bo.client.open_tab(address), signed_in("admin").open_tab(address))
    if was_on {
      flip(switch, first)
      wait(5s)
      second.reload()
    }

    flip(switch, first)
    wait(delay)
    flip(switch, second)
    expect is_on(switch, bo) != was_on and second.has_text(css("body"), "has changed since")

    wait(5s)
    flip(switch, second)
    expect is_on(switch, bo) == was_on
  })
}

fn flip(switch: Switch, tab: BrowserTab) {
  if switch is not :account { return tab.click("Choose Crest") }
  tab.click("Change cy@example.com")
  tab.click(css("[role=menuitem]", showing: "able"))
}

fn is_on(switch: Switch, admin: Workbench) -> Bool {
  if switch is not :account { return admin.quote("Crest").is_chosen }
  admin.client.send(Server.people.list()).any(it => it.is_disabled)
}

test "a quote is entered once, whatever the network does" with test_tabs {
  play(() => {
    ann = bid_with_quotes()
    tab = ann.open("grid")
    tab.click("Enter a quote for Roofing")
    tab.type("Subcontractor", "Dale")
    tab.type("Whole price", "5000")
    tab.click("Flashing")
    tab.set_network(each(:lost_request(1), :lost_reply(1), :repeat(5s)))
    tab.click("Save quote")
    wait(45s)
    expect ann.review().quotes.size == 4 and not tab.is_visible("Save quote")
  })
}

test "a request to sign that's repeated after a change doesn't sign again" {
  play(() => {
    ann = finished_bid()
    eve = ann.colleague("eve", :executive).client.with_header("idempotency-key", "signing")
    signing_it = Server.signing.sign(ann.id, Seen.of(ann.review().proposal))
    eve.send(signing_it)
    ann.reprice("Crest", 1)
    kill()
    scenarios.start([])
    eve.send(signing_it)
    expect ann.review().signing is :canceled(_)
  })
}

test "a crash or a failing disk saves a change and cancels the signature together, or neither" {
  play(() => {
    ann = finished_bid()
    ann.colleague("eve", :executive).sign()
    removing = Server.allowances.remove(ann.id, Seen.of(ann.item("Flashing")))
    reply = simulate(() => ann.client.post_call(removing))

    now = ann.review()
    was_saved = ann.last_event() == "ann removed the allowance of $8,000 for “Flashing”"
    expect (now.summary.total, now.summary.status)
      == (if was_saved { (210_000.50, :in_progress) } else { (218_000.50, :signed) })
    if reply.end is :status(200 | 204) { expect was_saved }
  })
}

test "an open page carries on after a restart, with the signature still there" with test_tabs {
  play(() => {
    ann = finished_bid()
    ann.colleague("eve", :executive).sign()
    tab = ann.open("grid")
    kill()
    scenarios.start([])
    expect ann.review().summary.status is :signed
    ann.reprice("Crest", 71_000)
    expect test_tabs.becomes_true(1m, () => figures(tab)[0] == "$219,000.50")
  })
}
