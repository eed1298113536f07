#!/usr/bin/env python3
"""Starts the built server on a signed bid that was saved before quotes had a scope revision."""
from server import call, first_release_bid


def standing(bid):
    return bid["summary"]["status"], bid["summary"]["total"], bid["items"][1]["coverage"]


with first_release_bid() as bid_id:
    bid = call("review/of_bid", id=bid_id)
    assert standing(bid) == ("signed", 130_000, "acknowledged"), bid

    brook, footings = bid["quotes"][1], bid["items"][1]
    cut_down = brook["offer"] | {"item_ids": [footings["id"]]}
    change = {"was": brook["offer"], "now": cut_down}
    call("quotes/update", bid_id=bid_id, id=brook["id"], change=change)
    bid = call("review/of_bid", id=bid_id)
    assert standing(bid) == ("in_progress", 130_000, "overlap"), bid
    assert "canceled" in bid["signing"], bid
