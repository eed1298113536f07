import test_tabs { css }
import server/scenarios
import ./account { signed_in }
import ./main { play }
import ./people { invited }

with scenarios

test "the admin loads the sample, and the list has each bid's figures, soonest first"
    with test_tabs {
  play(() => {
    tab = signed_in("admin").open_tab("/")
    tab.click("Load sample bids")
    expect tab.texts(css("tbody tr")) == [
      "Riverside Branch Library City of Alder Falls Mar 1, 2027, 2:00 PM 4 h 59 min left In progress 2 gaps 3 overlaps $4,055,422.22 $107,000 3.0% of the cost",
      "Fire Station 9 Reroof Marlow County Mar 2, 2027, 11:00 AM 25 h 59 min left Ready to sign Nothing $212,650 $12,000 5.6% of the cost",
      "Hillcrest Dental Fit-Out Hillcrest Partners Mar 9, 2027, 2:00 PM 8 days left In progress 5 gaps $84,600 $0 0% of the cost",
    ]

    tab.click("Riverside Branch Library")
    tab.click("Markups")
    expect tab.texts(css(".markups .line")) == [
      "Cost $3,575,450",
      "General conditions Lump sum $285,000",
      "Fee 4% of the subtotal, $3,860,450 $154,418",
      "Bond 1% of the total, $4,055,422.22 $40,554.22",
      "Bid total $4,055,422.22",
    ]
  })
}

test "only an admin loads the sample, and never among real bids" {
  play(() => {
    expect invited("ann", :estimator).0.send(Server.sample.load()) fails e and e.kind is :forbidden
    signed_in("admin").send(Server.sample.load())
    expect signed_in("admin").send(Server.sample.load()) fails e
      and e.message.contains("no bids yet")
  })
}
