#!/usr/bin/env python3
"""Gives the built server the largest bid that it allows, and checks its figures after a kill."""
import json
import time
import urllib.error

from server import ADMIN, call, start_server

ITEMS, QUOTES, MARKUPS, TOP_PRICE = 500, 200, 20, 10_000_000_000


def fill_bid():
    """Every quote includes every item but the last, and every other quote is chosen."""
    details = {"project": "Tower", "client": "City", "due": "2030-01-01T12:00:00Z"}
    bid_id = call("bids/start", work_from=None, details=details)
    call("items/add", bid_id=bid_id, trade="All", lines="\n".join(f"Item {i}" for i in range(ITEMS)))
    item_ids = [item["id"] for item in call("review/of_bid", id=bid_id)["items"]][:-1]
    for i in range(QUOTES):
        offer = {"company": f"Company {i}", "price": TOP_PRICE - i, "item_ids": item_ids, "notes": ""}
        call("quotes/add", bid_id=bid_id, offer=offer)
    for quote in call("review/of_bid", id=bid_id)["quotes"][::2]:
        call("quotes/set_chosen", bid_id=bid_id, seen=quote, is_chosen=True)
    for i in range(MARKUPS):
        pricing = {"of_total": 7.5} if i % 2 else {"lump_sum": {"amount": TOP_PRICE}}
        call("markups/add", bid_id=bid_id, rule={"name": f"Markup {i}", "pricing": pricing})
    return bid_id, item_ids


def check_full(bid_id, item_ids):
    offer = {"company": "One more", "price": 1, "item_ids": item_ids, "notes": ""}
    try:
        call("quotes/add", bid_id=bid_id, offer=offer)
    except urllib.error.HTTPError as refusal:
        assert json.load(refusal)["message"] == "A bid can have up to 200 quotes."
    else:
        raise SystemExit("A quote over the limit was accepted.")


def check_figures(bid_id):
    began = time.monotonic()
    summary = call("review/of_bid", id=bid_id)["summary"]
    print(f"The bid was read in {time.monotonic() - began:.2f} s.")
    assert summary["cost"] == sum(TOP_PRICE - i for i in range(0, QUOTES, 2)), summary
    assert summary["total"] == (summary["cost"] + 10 * TOP_PRICE) * 4, summary
    assert (summary["gaps"], summary["overlaps"]) == (1, ITEMS - 1), summary


server = start_server()
try:
    call("account/sign_in", **ADMIN)
    bid_id, item_ids = fill_bid()
    check_full(bid_id, item_ids)
    server.kill()
    server.wait()
    server = start_server()
    check_figures(bid_id)
finally:
    server.kill()
    server.wait()
