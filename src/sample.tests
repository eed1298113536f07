import test_tabs { css, open_tab }
import server/scenarios
import ./account { mailed_code, sign_in_by_form, signed_in }
import ./main { play }
import ./people { invited }
import ./workbench { figures }

with scenarios

test "the admin loads the sample, and the list has each bid's figures, soonest first"
    with test_tabs {
  play(() => {
    tab = signed_in("admin").open_tab("/")
    tab.click("Load sample bids")
    expect tab.texts(css("tbody tr")) == [
      "Riverside Branch Library City of Alder Falls Mar 1, 2027, 2:00 PM 4 h 59 min left In progress 2 gaps 3 overlaps $4,055,422.22 $107,000 3.0% of the cost",
      "Fire Station 9 Reroof Marlow County Mar 2, 2027, 11:00 AM 25 h 59 min left Ready to sign Nothing $212,650 $12,000 5.6% of the cost",
      "Hillcrest Dental Fit-Out Hillcrest Partners Mar 9, 2027, 2:00 PM 8 days left In progress 5 gaps $84,600 $0 0% of the cost",
    ]

    tab.click("Riverside Branch Library")
    tab.click("Markups")
    expect tab.texts(css(".markups .line")) == [
      "Cost $3,575,450",
      "General conditions Lump sum $285,000",
      "Fee 4% of the subtotal, $3,860,450 $154,418",
      "Bond 1% of the total, $4,055,422.22 $40,554.22",
      "Bid total $4,055,422.22",
    ]
  })
}

test "only an admin loads the sample, and never among real bids" {
  play(() => {
    expect invited("ann", :estimator).0.send(Server.sample.load()) fails e and e.kind is :forbidden
    signed_in("admin").send(Server.sample.load())
    expect signed_in("admin").send(Server.sample.load()) fails e
      and e.message.contains("no bids yet")
  })
}

// README.md walks a newcomer through these steps, so keep the two alike.
test "the sample's library goes from the first sign-in to a signature" with test_tabs {
  set_time_limit(2m)
  play(() => {
    tab = open_tab("/")
    sign_in_by_form(tab, "admin", "a-password")
    tab.click("Load sample bids")
    tab.click("Riverside Branch Library")
    expect figures(tab) == ["$4,055,422.22", "$107,000", "2", "3"]

    tab.click("Swap in Northern Steel")
    expect tab.is_visible(
      "The total goes from $4,055,422.22 to $4,142,088.89. It also fills 1 gap."
    )
    tab.click("Make the swap")
    tab.click("Add an allowance for Data cabling")
    tab.type("Amount", "40,000")
    tab.click("Save allowance")
    for name in ["Sidewalks and curbs", "Controls", "Fire alarm"] {
      tab.click("Review the overlap on {name}")
      tab.click("Acknowledge")
    }

    tab.click("Markups")
    expect tab.texts(css(".markups .amount"))
      == ["$3,697,950", "$285,000", "$159,318", "$41,841.09", "$4,184,109.09"]

    since = scenarios.checkpoint()
    tab.click("People")
    tab.type("Their name", "Eve")
    tab.type("Their email", "eve@example.com")
    tab.type("Their role", "executive")
    tab.click("Invite")
    tab.visit("/reset#{mailed_code("eve", since)}")
    tab.type("Password", "another-long-password")
    tab.click("Set password")
    tab.click("Sign in with it")
    sign_in_by_form(tab, "eve", "another-long-password")

    tab.click("Riverside Branch Library")
    tab.click("Review and sign")
    tab.click("Sign for $4,184,109.09")
    expect tab.is_visible("Guesswork is $147,000, or 4.0% of the cost.")
    tab.click("Sign")
    expect tab.texts(css(".signature")) == ["Eve signed for $4,184,109.09 on Mar 1, 2027, 9:00 AM"]
  })
}
