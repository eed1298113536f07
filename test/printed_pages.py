#!/usr/bin/env python3
"""Prints bids on Letter paper, and reads each sheet. A page test can't, since it isn't split into sheets."""
import contextlib
import os
import re
import time

from browser import Browser, page_texts
from server import ADMIN, URL, call, running_server

ITEMS = [f"Item {i}" for i in range(1, 21)]
LONG_NAME = "Tri-State Waterproofing and Masonry Restoration Company of Western Massachusetts, a Division of Wm. Wood & Sons, Number"
LONG_NOTES = "\n".join(f"Excludes {i}" for i in range(80))


def invite(role):
    """Returns what the new person signs in with."""
    person = {"email": f"{role}@example.com", "password": ADMIN["password"]}
    mailed = os.path.getsize("log")
    call("people/invite", name=role, email=person["email"], role=role)
    for _ in range(300):
        with open("log", "rb") as log:
            if link := re.search(rb"/reset#([\w.-]+)", log.read()[mailed:]):
                call("reset/set_password", code=link[1].decode(), password=person["password"])
                return person
        time.sleep(0.1)
    raise SystemExit("The invitation wasn't mailed.")


def bid_with(companies, notes="", other_trades=0, items=ITEMS):
    """Each quotes all the work, from $600,000 up by $10,000, and the first is chosen."""
    details = {"project": "Library", "client": "City", "due": "2030-01-01T12:00:00Z"}
    bid_id = call("bids/start", work_from=None, details=details)
    call("items/add", bid_id=bid_id, trade="Concrete", lines="\n".join(items))
    for i in range(other_trades):
        call("items/add", bid_id=bid_id, trade=f"Doors and windows {i}", lines="Other work")
    item_ids = [item["id"] for item in call("review/of_bid", id=bid_id)["items"]]
    for i, company in enumerate(companies):
        offer = {"company": company, "price": 600_000 + 10_000 * i, "item_ids": item_ids, "notes": notes}
        call("quotes/add", bid_id=bid_id, offer=offer)
    first = call("review/of_bid", id=bid_id)["quotes"][0]
    call("quotes/set_chosen", bid_id=bid_id, seen=first, is_chosen=True)
    return bid_id


def printed(bid_id, tab):
    browser.open(f"/bids/{bid_id}?tab={tab}", "tbody td")
    return page_texts(browser.pdf())


def check_headings(bid_id, companies):
    """Every sheet that has items has each company, then its price, and then whether it's chosen."""
    headings = "".join(
        rf"{re.escape(company.replace(' ', ''))}\${600 + 10 * i},000.*?{'Notchosen' if i else 'Chosen'}"
        for i, company in enumerate(companies)
    )
    sheets = [text for text in printed(bid_id, "grid") if re.search(r"Item\d", text)]
    assert len(sheets) > 1, sheets
    for text in sheets:
        assert re.search(headings, text) and text.count("Chosen") == 1, text


def check_notes(bid_id, tab, notes):
    """Each line of the notes is on some sheet."""
    text = "".join(printed(bid_id, tab))
    assert all("".join(line.split()) in text for line in notes.splitlines()), (tab, text)


def check_everyones_grid():
    companies, readers = ["Acme", "Brook", "Crest"], [ADMIN]
    bid_id = bid_with(companies)
    readers += [invite("executive"), invite("estimator")]
    for reader in readers:
        call("account/sign_in", **reader)
        check_headings(bid_id, companies)


def check_tall_headings():
    """Chromium stops repeating a heading that takes over a quarter of the sheet."""
    items = [f"Item {i}" for i in range(1, 81)]
    for count, name, notes, other_trades in [
        (3, "Acme", LONG_NOTES, 0),
        (3, "Acme", "", 12),
        (4, LONG_NAME, LONG_NOTES, 12),
        (4, LONG_NAME[:35], LONG_NOTES, 12),
        (1, "W" * 119, "", 0),
        (9, LONG_NAME, LONG_NOTES, 0),
    ]:
        companies = [f"{name}{i}" for i in range(count)]
        bid_id = bid_with(companies, notes, other_trades, items)
        check_headings(bid_id, companies)
        for tab in ["grid", "quotes", "sign_off"] if notes else []:
            check_notes(bid_id, tab, notes)


os.environ |= {"SITE_URL": URL, "MAIL_FROM": "app@example.com"}
with contextlib.closing(Browser()) as browser, running_server(log=open("log", "wb")):
    check_everyones_grid()
    check_tall_headings()
