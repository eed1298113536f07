// What happens between people: calls that race, replies that are lost, and a server that crashes.
import calls { Seen }
import tasks
import test_tabs { wait }
import server/scenarios { kill }
import ./allowances
import ./history { story }
import ./main { play }
import ./quotes
import ./sheet { Allowance }
import ./signing
import ./workbench { bid_with_quotes, figures, finished_bid }

with scenarios

// Has several people act together, in many different orders, and returns their replies.
fn at_once(count: Size, act: concurrent fn(Int) -> scenarios.Reply) -> List<scenarios.Reply> {
  simulate(only: [], () => tasks.map_index(count, i => act(i)))
}

test "if a signature races a change, the bid never ends up signed" {
  play(() => {
    ann = finished_bid()
    eve = ann.colleague("eve", :executive)
    crest = ann.quote("Crest")
    signing_it = Server.signing.sign(ann.id, Seen.of(eve.review().proposal))
    repricing = Server.quotes.update(ann.id, crest.id, calls.Edit.of(crest.offer, sheet.Offer {
      ..crest.offer,
      price: 1,
    }))

    replies = at_once(2, i => if i == 0 {
      eve.client.post_call(signing_it)
    } else {
      ann.client.post_call(repricing)
    })

    now = ann.review()
    expect now.summary.total == 148_001.50 and now.summary.status is :ready
    expect (now.signing is :canceled(_)) == (replies[0].status() < 300)
  })
}

test "of three executives who sign at once, one does" {
  play(() => {
    ann = finished_bid()
    executives = ["eve", "gil", "hal"].map(name => ann.colleague(name, :executive))
    signing_it = Server.signing.sign(ann.id, Seen.of(ann.review().proposal))
    replies = at_once(3, i => executives[i].client.post_call(signing_it))
    expect replies.count(reply => reply.status() < 300) == 1
    expect story(ann.client, ann.id).count(line => line.contains("signed for")) == 1
  })
}

test "estimators who work at once lose nothing, and fill a gap only once" {
  play(() => {
    ann = bid_with_quotes()
    team = ["bo", "cy", "di"].map(name => ann.colleague(name, :estimator))
    guessing =
      Server.allowances.add(ann.id, ann.item("Flashing").id, Allowance { amount: 8_000, basis: "" })

    replies = at_once(3, i => {
      team[i].add_quote("Late {i}", 1_000, ["Membrane"])
      team[i].choose("Late {i}")
      team[i].client.post_call(guessing)
    })

    expect replies.count(reply => reply.status() < 300) == 1
    expect ann.review().summary.total == 151_000.50
  })
}

test "a quote is entered once, whatever the network does" with test_tabs {
  play(() => {
    ann = bid_with_quotes()
    tab = ann.open("grid")
    tab.click("Enter a quote for Roofing")
    tab.type("Subcontractor", "Dale")
    tab.type("Whole price", "5000")
    tab.click("Flashing")
    tab.set_network(each(:lost_request(1), :lost_reply(1), :repeat(5s)))
    tab.click("Save quote")
    wait(45s)
    expect ann.review().quotes.size == 4 and not tab.is_visible("Save quote")
  })
}

test "a request to sign that's repeated after a change doesn't sign again" {
  play(() => {
    ann = finished_bid()
    eve = ann.colleague("eve", :executive).client.with_header("idempotency-key", "signing")
    signing_it = Server.signing.sign(ann.id, Seen.of(ann.review().proposal))
    eve.send(signing_it)
    ann.reprice("Crest", 1)
    kill()
    scenarios.start([])
    eve.send(signing_it)
    expect ann.review().signing is :canceled(_)
  })
}

test "a crash or a failing disk saves a change and cancels the signature together, or neither" {
  play(() => {
    ann = finished_bid()
    ann.colleague("eve", :executive).sign()
    removing = Server.allowances.remove(ann.id, Seen.of(ann.item("Flashing")))
    reply = simulate(() => ann.client.post_call(removing))

    now = ann.review()
    was_saved = ann.last_event() == "ann removed the allowance of $8,000 for “Flashing”"
    expect (now.summary.total, now.summary.status)
      == (if was_saved { (210_000.50, :in_progress) } else { (218_000.50, :signed) })
    if reply.end is :status(200 | 204) { expect was_saved }
  })
}

test "an open page carries on after a restart, with the signature still there" with test_tabs {
  play(() => {
    ann = finished_bid()
    ann.colleague("eve", :executive).sign()
    tab = ann.open("grid")
    kill()
    scenarios.start([])
    expect ann.review().summary.status is :signed
    ann.reprice("Crest", 71_000)
    expect test_tabs.becomes_true(1m, () => figures(tab)[0] == "$219,000.50")
  })
}
