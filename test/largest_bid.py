#!/usr/bin/env python3
"""Gives the built server the largest bids that it allows, and checks their figures after a kill."""
import json
import time
import urllib.error

from server import call, running_server

ITEMS, QUOTES, MARKUPS, TOP_PRICE = 500, 200, 20, 10_000_000_000
MANY_TRADES = [f"Trade {i}".rjust(120, "W") for i in range(ITEMS)]


def fill_bid(trades):
    """Every quote includes every item but the last, and every other quote is chosen."""
    details = {"project": "Tower", "client": "City", "due": "2030-01-01T12:00:00Z"}
    bid_id = call("bids/start", work_from=None, details=details)
    for trade in trades:
        lines = "\n".join(f"Item {i}" for i in range(ITEMS // len(trades)))
        call("items/add", bid_id=bid_id, trade=trade, lines=lines)
    item_ids = [item["id"] for item in call("review/of_bid", id=bid_id)["items"]][:-1]
    for i in range(QUOTES):
        offer = {"company": f"Company {i}", "price": TOP_PRICE - i, "item_ids": item_ids, "notes": ""}
        call("quotes/add", bid_id=bid_id, offer=offer)
    for quote in call("review/of_bid", id=bid_id)["quotes"][::2]:
        call("quotes/set_chosen", bid_id=bid_id, seen=quote, is_chosen=True)
    for i in range(MARKUPS):
        pricing = {"of_total": 7.5} if i % 2 else {"lump_sum": {"amount": TOP_PRICE}}
        call("markups/add", bid_id=bid_id, rule={"name": f"Markup {i}", "pricing": pricing})
    return bid_id, item_ids


def check_full(bid_id, item_ids):
    offer = {"company": "One more", "price": 1, "item_ids": item_ids, "notes": ""}
    try:
        call("quotes/add", bid_id=bid_id, offer=offer)
    except urllib.error.HTTPError as refusal:
        assert json.load(refusal)["message"] == "A bid can have up to 200 quotes."
    else:
        raise SystemExit("A quote over the limit was accepted.")


def check_ticks(bid_id, item_ids):
    """One edit unticks all of an unchosen quote's items but the first."""
    quote = call("review/of_bid", id=bid_id)["quotes"][1]
    ticks = [[item_id, False] for item_id in item_ids[1:]]
    change = {"was": quote["offer"], "now": quote["offer"] | {"ticks": ticks}}
    saved = call("quotes/update", bid_id=bid_id, id=quote["id"], change=change)
    assert saved["item_ids"] == item_ids[:1], saved


def check_figures(bid_id):
    began = time.monotonic()
    bid = call("review/of_bid", id=bid_id)
    summary = bid["summary"]
    print(f"The bid was read in {time.monotonic() - began:.2f} s.")
    assert summary["cost"] == sum(TOP_PRICE - i for i in range(0, QUOTES, 2)), summary
    assert summary["total"] == (summary["cost"] + 10 * TOP_PRICE) * 4, summary
    assert (summary["gaps"], summary["overlaps"]) == (1, ITEMS - 1), summary
    return summary["cost"], bid["breakdown"]


def check_one_trade(cost, breakdown):
    assert breakdown["trades"] == {"All": {"subtotal": cost, "guesswork": 0, "shared": 0}}, breakdown
    assert breakdown["shared_quotes"] == [], breakdown


def check_many_trades(cost, breakdown):
    """Each chosen quote is for every trade but the last, and still counts just once."""
    for trade in MANY_TRADES:
        shared = 0 if trade == MANY_TRADES[-1] else cost
        assert breakdown["trades"][trade] == {"subtotal": 0, "guesswork": 0, "shared": shared}, trade
    assert sum(quote["price"] for quote in breakdown["shared_quotes"]) == cost


with running_server():
    bid_id, item_ids = fill_bid(["All"])
    check_full(bid_id, item_ids)
    check_ticks(bid_id, item_ids)
    spread_id, _ = fill_bid(MANY_TRADES)

# The session has to outlast the kill too.
with running_server(sign_in=False):
    check_one_trade(*check_figures(bid_id))
    check_many_trades(*check_figures(spread_id))
