import calls { Seen }
import test_tabs { BrowserTab, becomes_true, css }
import server/scenarios { wait }
import ../share/money { Price }
import ./bids { library }
import ./history { story }
import ./estimate { item, quote }
import ./main { play }
import ./quotes
import ./sheet { Name, Sheet, Work }
import ./workbench { Workbench, empty_bid, figures, spreadsheet, three_trade_bid }

with scenarios

fn item_in(trade: Name, id: Int, allowance: Price? = none) -> Item {
  Item { ..item(id, allowance: allowance), work: Work { trade, name: "Item {id}" } }
}

fn three_trades() -> List<Item> {
  [
    item_in("Steel", 1),
    item_in("Steel", 2, allowance: 50.25),
    item_in("Concrete", 3, allowance: 7),
    item_in("Roofing", 4),
  ]
}

test "a subtotal has each chosen quote once and in full, and an allowance even under a quote" {
  offers = [quote(5, 1_000, [1, 2]), quote(6, 300, [2]), quote(7, 9, [3, 4], is_chosen: false)]
  parts = Breakdown(Estimate(Sheet { items: three_trades(), quotes: offers }))
  expect parts.trades.keys() == ["Steel", "Concrete", "Roofing"] and parts.shared_quotes.is_empty()
  expect parts.trades.values() == [
    TradeCost { subtotal: 1_350.25, guesswork: 50.25 },
    TradeCost { subtotal: 7, guesswork: 7 },
    TradeCost {},
  ]
}

test "a quote for several trades is in no subtotal, and each of those trades knows of it" {
  offers = [quote(5, 1_000, [1, 2, 4]), quote(6, 300, [3, 4]), quote(7, 9, [1])]
  parts = Breakdown(Estimate(Sheet { items: three_trades(), quotes: offers }))
  expect parts.trades.values() == [
    TradeCost { subtotal: 59.25, guesswork: 50.25, shared: 1_000 },
    TradeCost { subtotal: 7, guesswork: 7, shared: 300 },
    TradeCost { shared: 1_300 },
  ]
  expect parts.shared_quotes == [
    SharedQuote { id: 5, company: "Company 5", price: 1_000, trades: "Steel, Roofing" },
    SharedQuote { id: 6, company: "Company 6", price: 300, trades: "Concrete, Roofing" },
  ]
}

test "an older sheet's trades that differ in spacing stay apart, as they do on the grid" {
  items = [item_in("Site work", 1, allowance: 1), item_in("Site  work", 2, allowance: 2)]
  expect Breakdown(Estimate(Sheet { items })).trades.values().map(it => it.subtotal) == [1, 2]
}

// ## On the page

fn headings(tab: BrowserTab) -> List<Text> { tab.texts(css(".trade-title")) }

fn listed(tab: BrowserTab) -> List<Text> { tab.texts(css(".cost-by-trade tbody tr")) }

const first_list: List<Text> = [
  "Concrete $700,000 70.0%",
  "Roofing $250,000 25.0%",
  "Steel $50,000 5.0%",
  "Cost $1,000,000",
]

const first_headings: List<Text> = [
  "Concrete $700,000 $100,000 of it is guesswork",
  "Roofing $250,000",
  "Steel $50,000",
]

test "each trade has its subtotal at cost, and its guesswork if it has any" with test_tabs {
  play(() => {
    tab = three_trade_bid().open("grid")
    expect headings(tab) == first_headings
    tab.click("Sign-off")
    expect tab.is_visible(css("h2", text: "Cost by trade")) and listed(tab) == first_list
    expect figures(tab)[0] == "$1,050,000"
  })
}

test "a late quote changes no subtotal until it's swapped in, and then every screen follows"
    with test_tabs {
  play(() => {
    ann = three_trade_bid()
    (desk, office) = (ann.open("grid"), ann.colleague("eve", :executive).open("sign_off"))
    ann.add_quote("Brook", 680_000.50, ["Slab", "Rebar"])
    wait(5s)
    expect desk.is_visible("Choose Brook") and headings(desk) == first_headings
    expect listed(office) == first_list

    ann.swap_in("Brook")
    swapped: List<Text> = ["Concrete $680,000.50", "Roofing $250,000", "Steel $50,000"]
    expect becomes_true(5s, () => headings(desk) == swapped)
    expect becomes_true(5s, () => listed(office) != first_list)
    expect listed(office) == [
      "Concrete $680,000.50 69.4%",
      "Roofing $250,000 25.5%",
      "Steel $50,000 5.1%",
      "Cost $980,000.50",
    ]
  })
}

test "a trade whose quote is set aside is at $0, with its gap" with test_tabs {
  play(() => {
    ann = three_trade_bid()
    ann.choose("Crest", is_chosen: false)
    tab = ann.open("grid")
    tab.click("Only trades with gaps or overlaps")
    expect headings(tab) == ["Steel $0"]
    tab.click("Sign-off")
    expect listed(tab)
      == ["Concrete $700,000 73.7%", "Roofing $250,000 26.3%", "Steel 1 gap $0 0%", "Cost $950,000"]
    expect spreadsheet(tab)[10..]
      == ["Trade,Roofing,,250000.00", "Trade,Steel,1 gap,0.00", "Cost,All trades,,950000.00"]
  })
}

test "an overlap counts in full in its trade, acknowledged or not" with test_tabs {
  play(() => {
    ann = three_trade_bid()
    ann.add_quote("Apex", 20_000, ["Flashing"])
    ann.choose("Apex")
    if each(false, true) { ann.acknowledge("Flashing") }
    tab = ann.open("grid")
    expect headings(tab)[1] == "Roofing $270,000"
    tab.click("Sign-off")
    expect listed(tab) == [
      "Concrete $700,000 68.6%",
      "Roofing $270,000 26.5%",
      "Steel $50,000 4.9%",
      "Cost $1,020,000",
    ]
  })
}

test "an item that's moved takes its allowance with it" with test_tabs {
  play(() => {
    ann = three_trade_bid()
    ann.move_item("Rebar", "Steel")
    tab = ann.open("grid")
    expect headings(tab)
      == ["Concrete $600,000", "Roofing $250,000", "Steel $150,000 $100,000 of it is guesswork"]
    tab.click("Sign-off")
    expect listed(tab) == [
      "Concrete $600,000 60.0%",
      "Roofing $250,000 25.0%",
      "Steel $150,000 15.0%",
      "Cost $1,000,000",
    ]
  })
}

test "a viewer reads the subtotals of a signed bid in the archive, which changes nothing"
    with test_tabs {
  play(() => {
    ann = three_trade_bid()
    ann.colleague("eve", :executive).sign()
    ann.archive()
    (bid, history) = (ann.review(), story(ann.client, ann.id))
    tab = ann.colleague("vic", :viewer).open("grid")
    expect headings(tab) == first_headings
    tab.click("Sign-off")
    expect listed(tab) == first_list
    expect tab.has_text(css(".signature"), "signed for $1,050,000")
    expect spreadsheet(tab) == [
      "Priced by,Covers,Notes,Amount",
      "Acme,Slab,,600000.00",
      `Summit,"Membrane, Flashing",,250000.00`,
      "Crest,Joists,,50000.00",
      "Allowance,Rebar,,100000.00",
      "Cost,,,1000000.00",
      "Markup,Fee,5% of the subtotal,50000.00",
      "Bid total,Library,Signed by eve,1050000.00",
      "Cost by trade,Trade,Notes,Subtotal",
      "Trade,Concrete,,700000.00",
      "Trade,Roofing,,250000.00",
      "Trade,Steel,,50000.00",
      "Cost,All trades,,1000000.00",
    ]
    expect ann.review() == bid and story(ann.client, ann.id) == history
  })
}

test "a bid that's started from another lists each trade at $0, with its gaps" with test_tabs {
  play(() => {
    earlier = three_trade_bid()
    id = earlier.client.send(Server.bids.start(earlier.id, library()))
    expect listed(Workbench { ..earlier, id }.open("sign_off"))
      == ["Concrete 2 gaps $0 0%", "Roofing 2 gaps $0 0%", "Steel 1 gap $0 0%", "Cost $0"]
  })
}

test "a bid with no work has no list" with test_tabs {
  play(() => {
    tab = empty_bid().open("sign_off")
    expect tab.is_visible("No work is listed") and not tab.screen().contains("Cost by trade")
    expect spreadsheet(tab)[1..] == ["Cost,,,0.00", "Bid total,Library,Not signed,0.00"]
  })
}

test "an open screen follows a trade that goes, and a quote that comes to span two" with test_tabs {
  play(() => {
    ann = three_trade_bid()
    (desk, office) = (ann.open("grid"), ann.colleague("eve", :executive).open("sign_off"))
    ann.move_item("Joists", "Concrete")
    ann.move_item("Flashing", "Sheet metal")
    wait(5s)
    expect headings(desk) == [
      "Concrete $750,000 $100,000 of it is guesswork",
      "Roofing $0 Plus part of $250,000 quoted across trades",
      "Sheet metal $0 Plus part of $250,000 quoted across trades",
    ]

    ann.add_items("Roofing", "Gutters")
    wait(5s)
    expect listed(office) == [
      "Concrete $750,000 75.0%",
      "Roofing 1 gap Plus part of $250,000 quoted across trades $0 0%",
      "Sheet metal Plus part of $250,000 quoted across trades $0 0%",
      "Roofing, Sheet metal Summit’s quote across trades $250,000 25.0%",
      "Cost $1,000,000",
    ]
    expect spreadsheet(office)[10..] == [
      "Trade,Concrete,,750000.00",
      `Trade,Roofing,"1 gap. Plus part of $250,000 quoted across trades",0.00`,
      `Trade,Sheet metal,"Plus part of $250,000 quoted across trades",0.00`,
      `Several trades,"Roofing, Sheet metal",Summit’s quote across trades,250000.00`,
      "Cost,All trades,,1000000.00",
    ]
  })
}

test "a trade's name can't pass for the cost, or run as a formula" with test_tabs {
  play(() => {
    ann = empty_bid()
    ann.add_items("Cost", "Slab")
    ann.add_items("=1+1", "Rebar")
    ann.allow("Rebar", 5)
    tab = ann.open("sign_off")
    expect listed(tab) == ["Cost 1 gap $0 0%", "=1+1 $5 100%", "Cost $5"]
    expect spreadsheet(tab)[6..]
      == ["Trade,Cost,1 gap,0.00", `"Trade","'=1+1","","5.00"`, "Cost,All trades,,5.00"]
  })
}

test "the longest list loses no row" with test_tabs {
  set_time_limit(5m)
  play(() => {
    ann = empty_bid()
    for i in 0..500 { ann.add_items("Trade {i}", "Item {i}") }
    ids = ann.review().items.map(it => it.id)
    for i in 0..200 {
      offer = sheet.Offer { company: "Acme", price: 10, item_ids: [ids[2 * i], ids[2 * i + 1]] }
      ann.client.send(Server.quotes.add(ann.id, offer))
    }

    for offered in ann.review().quotes {
      ann.client.send(Server.quotes.set_chosen(ann.id, Seen.of(offered), true))
    }

    rows = listed(ann.open("sign_off"))
    expect rows.size == 701 and rows[499] == "Trade 499 1 gap $0 0%"
    expect rows[699..]
      == ["Trade 398, Trade 399 Acme’s quote across trades $10 0.5%", "Cost $2,000"]
  })
}
