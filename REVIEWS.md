# Reviews

## 2027-01-09, at b2c84d4

I found no wrong total, subtotal or signature, no lost data, and nothing that a role shouldn't see or do. The bugs below are all in what the page shows or prints.

### What I tried
All of it was on the built server, with the page in Chromium, and printing to a Letter PDF.
- Three people making 4,500 random edits at once, on 25 bids, while an executive signed. Each read matched a separate model of the cost, coverage, subtotals and markups, and each bid was the same after a kill and a restart.
- Changing a bid while someone had a signature, withdrawal, swap, choice or edit half made. Also double clicks, a visitor, a viewer, a demotion with the bid open, and inviting an address that's taken.
- Odd amounts, rates, pasted lines and names, formulas in the spreadsheet, far-off deadlines and the clock changes.
- 500 items and 200 quotes. In 25 trades, the grid opens in 2 to 3 s and a choice shows within 1 s. In one trade, which no real bid would be, those take 20 s and 9 s.

### Bugs, worst first
**1. A link in one quote's notes takes every line's amount off the printed sign-off.**
- Input: Concrete lists Slab and Rebar. Rebar has a $100,000 allowance. Choose Acme's $600,000 for Slab, with these notes, and then sign and print the sign-off: `https://example.sharepoint.com/sites/Estimating/Shared%20Documents/2027/Riverside_Branch_Library/Quotes/Acme_Concrete_Proposal_Rev3_2027_01_08_final.pdf`
- Right: "What the total is made of" has $600,000 beside Acme and $100,000 beside the allowance. It's the paper record of what was signed, and README.md says that no printed tab is cut off at the side.
- Seen: it has "Priced by" and "Covers", and no Amount column at all. The sums below it are still there. The printed Quotes tab loses "Whole price" and "In the bid" in the same way. On a screen 1,280 pixels wide, the amounts start to go out of sight with a link of 90 characters, and have to be scrolled to.

**2. The sign-off cuts an overlap's reason to one line.**
- Input: acknowledge an overlap with "Keystone has agreed to give us a credit for the curbs after the award, but only if we also give them the parking structure. Otherwise we pay both." Open the sign-off as an executive.
- Right: the whole reason, since this is where the executive reads why they're signing for something twice. A reason may have 1,000 characters.
- Seen: at 1,280 pixels it stops at "give them the par…". At 390 it's "Acknowledged by ann: Keystone has agreed to give us a…", so the condition is gone. It can't be scrolled or opened, and has no tooltip. The whole reason is in the history, and under "Why?" on the grid.

**3. On a phone, the history cuts off what a change did to the signature.**
- Input: sign a bid that has a $600,000 quote and a bond of 1% of the total. Change the quote to $650,000, and open History at 390 pixels.
- Right: "This canceled the signature". NOTES.md says that each change is there with what it did to the signature.
- Seen: "Jan 9, 2027, 8:43 AM · This cance…".

**4. An estimator's printed grid loses the subcontractors' names on a trade's second page.**
- Input: one trade of 20 items, with three quotes, one of them chosen. Print the grid as an estimator.
- Right: each column's heading has its company on both pages, as it does when an executive prints it.
- Seen: on the second page the headings have only prices, with no company and no "Chosen".

**5. Figures in the billions are cut off at the top of a bid.** It's within the limits, but few builders will meet it.
- Input: a chosen quote of $2,345,678,901.23 and an allowance of $1,234,567,890.12, at 360 pixels or on paper.
- Right: each figure is whole.
- Seen: the phone's guesswork is "$1,234,567,890." with no cents, and on paper the "Open overlaps" box is cut at its side.

### For the owner to decide
README.md or NOTES.md allows each of these. I tried them, and each could hurt someone.
- **A fully priced trade can show $0 and 0%.** Acme's $700,000 covers Slab and Rebar. Move Rebar to Steel, and Concrete goes from $700,000 to $0, with a note in small type. That can't be checked against a budget. It's the open question in NOTES.md.
- **A swap's confirmation can give the wrong total, and cancel a signature with no warning.** Mine said "from $750,000 to $740,000". While it was open, a 10% fee was added and the bid was signed. Confirming left $814,000, unsigned.
- **The exclusions that were signed for can be lost for good.** Sign with "Excludes rock" in a quote's notes, and then clear them. The signature is canceled, but the history says only "its notes changed".
- **An acknowledgment can come to stand for other work.** Rename an acknowledged "Curbs" to "Elevator" in another trade, and the bid is still ready to sign, on the old reason. One also comes back unasked if its quote is set aside and chosen again.
- **Names that differ by a whole space or a curly apostrophe are different names.** One trade took "Drywall" and "Dry wall", and "Owner's sign" and "Owner’s sign". "Site work" became a second trade beside "Sitework". Such work can be priced twice with no overlap, and NOTES.md's "whatever its … spacing" could be read as ruling that out.
- **One person can price a bid and sign it.** An estimator who's made an executive signed their own prices, and an admin can invite a second address of their own as an executive.

## 2027-01-09, at 9049f71

A second look at the same code, where the review above didn't look. I found three more bugs, and the first can end in a signed bid that pays for an item twice. I didn't try the five above again.

### What I tried
All of it was on the built server, with the page in Chromium. I didn't try a release, a backup or a real mail relay.
- Two people in one quote's form, and an item or an allowance removed under an open form. Saving each editor unchanged on a signed bid, on a slow network, and offline.
- Leaving a signature's confirmation open through Back, a restart, a frozen tab and an ended session. No outdated total was signed.
- All six tabs left open through 445 random edits, with trades named "03", "3" and `__proto__`. They matched a fresh page in all 84 comparisons.
- Invitations that were withdrawn, repeated or disabled, an old reset link, two admins demoting each other, and a viewer signing in over someone's ended session.
- A repeated call across a kill, which was saved once. A second server on the same data, and a data file that was cut short or damaged, which each refused to start.
- 500 items and 200 quotes, with 100 chosen for every item and all 500 overlaps acknowledged. The server read it in 0.3 s, and it was signed and survived a kill.
- Amounts in five locales, time zones, paged lists, moving markups by keyboard, forms on a phone, and printing in dark mode.

### Bugs, worst first
**1. When two people change one quote's items, the form marks the wrong item and hides the real change, so an item can be paid for twice with no overlap.**
- Input: Concrete lists Slab, Rebar and Curbs, and Steel lists Joists. Rebar has a $100,000 allowance. Acme's $600,000 for Slab and Crest's $50,000 for Joists are chosen. Ann opens Acme's quote and ticks Curbs. Bo opens it, ticks Rebar, makes it $690,000 and saves. Ann saves.
- Right: Ann is shown that Bo added Rebar, or both ticks are kept. Rebar is then an overlap with its allowance, and SPEC.md says that the bid can't be signed until that's acknowledged.
- Seen: she's stopped, and her form takes Bo's $690,000, but Rebar stays unticked and unmarked. "This changed while you were editing", with "Keep mine" and "Use theirs", is on Joists, which neither of them touched. "Keep mine" and Save leave $690,000 for Slab and Curbs, which nobody quoted. The overlap is gone, and the bid was signed for $840,000 with both Acme's price for Rebar and the allowance in it. Only the history says "“Rebar” is out".
- Also seen: the question was on the form's last item each time, and crushes that item's name to one letter a line. On the sample's library at 1,280 by 720 it's scrolled out of sight, under "Data cabling". There, a second Save is refused too, and says only "Please check it and try again".

**2. A quote's exclusions lose their line breaks, which can reverse what they say.**
- Input: choose a quote whose notes are the three lines "Pumping: yes", "Dewatering: no" and "Winter heat included". Open the sign-off as an executive.
- Right: three lines, as they were typed. Winter heat is included, and this is where the executive reads what they're signing for.
- Seen: "Pumping: yes Dewatering: no Winter heat included". The Quotes tab and the grid's tooltip have the same, and a swap's confirmation runs its lines together too. An executive can't open the form, which does keep them.

**3. The quote form counts an item that has been removed.** It's small, and what's saved is right.
- Input: Roofing lists Membrane and Flashing. Start entering a quote and tick both. Someone else removes Flashing from the work.
- Right: "1 ticked", since only Membrane is left and only it will be saved.
- Seen: "2 ticked", above one ticked item.

### For the owner to decide
I tried each of these. An owner might accept them, but each could hurt someone.
- **Signing in again clears the warning that a bid has changed.** An executive has the sign-off open, and their session ends. "Excludes rock" is added to a chosen quote. They sign in again on the same page and sign, and aren't stopped, as they are if the session lasts. The page does show the new note.
- **The history can leave out what an edit changed.** Taking ten items off a quote and clearing its notes names eight items "and 3 more", so nothing says that the notes changed. A new deadline is only "moved the deadline later", with neither date.
- **Two people can have one name, and nobody's can be corrected once they've joined.** With two executives called Eve, neither the signature nor the history says which of them signed. Every admin that ADMIN_EMAIL adds is called "Admin" for good.
- **A stray space cancels a signature.** Saving the client as "City " gives "The signature was canceled … when Ann changed the client from City to City ." The project's name does the same, though items, companies and markups are trimmed.
- **A printed grid can be partial, or too small to read.** With "Only trades with gaps or overlaps" on, the other trades are left off, and the paper doesn't say so. A trade with 8 quotes has its items in 6-point type, and one with 12 in 4-point.
- **A deadline is shown with no time zone.** One bid was due at "Feb 1, 2027, 11:00 AM" on one device and "Feb 2, 2027, 12:30 AM" on another. Someone who types the client's local time from another zone gets the wrong countdown.
