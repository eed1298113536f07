#!/usr/bin/env python3
"""Starts the built server on the signed bid in first_release.zip, and gives it its first markup."""
import urllib.error

from server import call, first_release_bid


def add_markup(bid_id, pricing):
    call("markups/add", bid_id=bid_id, rule={"name": "General conditions", "pricing": pricing})


def check_refused(bid_id, pricing):
    try:
        add_markup(bid_id, pricing)
    except urllib.error.HTTPError as refusal:
        assert refusal.code == 400, (refusal.code, refusal.read())
    else:
        raise SystemExit(f"{pricing} was accepted.")


with first_release_bid() as bid_id:
    # The page can't send these, so no scene can try them on the server.
    for pricing in [{"of_subtotal": 0}, {"of_total": 1.2345}, {"lump_sum": {"amount": 0}}]:
        check_refused(bid_id, pricing)

    bid = call("review/of_bid", id=bid_id)
    history = call("history/latest", bid_id=bid_id, count=50)["newest_first"]
    assert (bid["summary"]["total"], bid["markups"]) == (130_000, []), bid
    assert bid["signing"]["signed"]["text"] == history[0]["text"] == "signed for $130,000", bid
    assert [trade["subtotal"] for trade in bid["breakdown"]["trades"].values()] == [130_000], bid

    add_markup(bid_id, {"lump_sum": {"amount": None}})
    bid = call("review/of_bid", id=bid_id)
    assert (bid["summary"]["total"], bid["summary"]["status"]) == (130_000, "in_progress"), bid
    assert "canceled" in bid["signing"] and bid["summary"]["acknowledged"] == 1, bid
    assert call("history/latest", bid_id=bid_id, count=50)["newest_first"][1:] == history
