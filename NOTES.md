# Notes

## Open questions
None.

## Rules that must always hold

### Who may do what
One server is one builder. Nobody can join without an admin's invitation, and a visitor sees nothing.

| | Viewer | Estimator | Executive | Admin |
|-|-|-|-|-|
| See a signed bid and its history | yes | yes | yes | yes |
| See a bid that isn't signed | | yes | yes | yes |
| Start, change or archive a bid | | yes | | yes |
| Leave a note in a bid's history | | yes | yes | yes |
| Sign a bid, or withdraw its signature | | | yes | |
| Invite people, give roles, load the sample | | | | yes |

- No role both prices and signs. Admins are trusted to give roles, so someone who's made an executive may sign what they priced.
- Viewers are the builder's own staff, and see all of a signed bid, including the unchosen quotes and the notes.

### The sheet
- A bid has up to 500 items, 200 quotes and 20 markups.
- No two of a bid's items, quotes and markups share an id, and an id is never used again, so a late call can't land on the wrong one.
- A trade can't list the same item twice, whatever its capitals, spacing or invisible characters. Trades and companies are matched in the same way.
- A quote includes at least one item, and only items that are listed.
- No save undoes a colleague's change to a quote's items, unless the form named that item and the person chose to undo it.

### The total
- A chosen quote counts at its whole price, once, however much of it overlaps other quotes.
- A quote that isn't chosen counts for nothing, and covers nothing.
- The cost is the chosen quotes plus the allowances. The guesswork is the allowances, and its share is of the cost.
- The bid total is the cost plus the markups shown, to the cent, and it's the same figure wherever it appears.
- An allowance still counts under a chosen quote. Its item is then an overlap, until someone removes the allowance or acknowledges it.

### Cost by trade
- A trade's subtotal is the chosen quotes that include only its items, plus the allowances for its items. It has no markup in it, and overlaps count in full, acknowledged or not.
- A chosen quote for several trades is in no subtotal. It has its own row, at its whole price, and each of those trades says so. The subtotals and those quotes add up to the cost, to the cent.
- A trade's subtotal is the same figure on the grid, the sign-off and the spreadsheet.
- Subtotals are worked out whenever a bid is read, and never saved. Showing them changes no bid's total, signature or history.

### Markups
- A lump sum is from $0.01 to $10 billion, or is blank, which counts as $0.
- A percent of the subtotal is taken of the cost plus the lines above it.
- A percent of the total stays below the other kinds. It comes to S × its rate ÷ (100 − the sum of this kind's rates), where S is the cost plus all lines of the other kinds.
- Each line is rounded to the nearest cent, half a cent up, before another uses it.
- A rate is above zero, with up to three decimals, and a bid's rates together are at most 75%.
- No two of a bid's markups share a name, matched as items' names are.
- A markup covers no item, and never makes an acknowledgment lapse.

### Gaps and overlaps
- An item is a gap if no chosen quote includes it and it has no allowance.
- An item is an overlap if it's priced more than once, by chosen quotes or its allowance.
- An acknowledgment is for the prices that the person saw, and for the work that those quotes then included. No bid is signed on one that was given for anything else, and it never changes the total.
- It lapses when one of its quotes gains or loses an item, whether or not that quote is chosen, and that includes an item's removal from the work. Undoing the edit doesn't bring it back, and a screen that hadn't shown the edit can't acknowledge the overlap.

### Savings
- A swap's link and an announced saving are at cost. Its confirmation has the bid total before and after, with the markups worked out afresh.
- A chosen quote or an allowance is needless if it could go, by itself, without opening a gap, whether or not its overlaps are acknowledged.
- An announced saving never counts money that could be saved just by dropping something needless that the swap replaces.

### Signing
- No bid is signed while it has a gap, an overlap that isn't acknowledged, a blank lump sum, or no work at all.
- Only an executive signs, and only in their own name.
- A signature is never replaced. Once it's withdrawn, a request to sign from before then is refused.
- Nobody signs an outdated total. If anything that would cancel a signature has changed since they saw it, they're refused, even if the total came out the same.
- Any change to the chosen quotes or the allowances cancels the signature. So does a change to the required work, an acknowledgment, or the name of the project or the client. Undoing the change doesn't bring the signature back.
- No signature outlasts a change to the markups, even to a name or their order. Saving a line unchanged does nothing.
- A late change goes through and cancels the signature, even if its sender hadn't seen it.
- Anything done to a quote that isn't chosen leaves the signature.

### What's shown
- Whatever was typed, the sign-off shows every amount, note and reason whole and with its lines, on a wide screen, a phone and paper.
- A quote's notes, an allowance's basis and an overlap's reason keep their lines wherever they're shown. The grid's one-line preview has "|" between them.
- Whoever prints the grid, every sheet that has items has each column's company, its price and whether it's chosen.

### The record
- Every change to a bid is in its history, under the name of whoever made it, with the time, the new total and what it did to the signature.
- Nobody can rewrite the history, or delete a bid.
- An archived bid can't be changed or signed until it's restored.

## Other rules that a user would notice
- Amounts are in dollars, to the cent. A quote or an allowance is from $0.01 to $10 billion, so no gap is filled for nothing.
- A quote's last item can't be removed from the work. The same company, price and items can't be entered twice. If removing an item leaves two quotes the same, both stay, and can be edited.
- If someone else changes a quote's items while its form is open, the form takes their ticks beside the person's own, and names each item below the list. If the person had begun, their next save is stopped once. Each named item has a button that undoes the change, and pressing its box or its trade's asks first. A change that was made and undone before the form heard of it counts as no change.
- A trade keeps the spelling that it was first given, for as long as it has another item. Each pasted line is one item, even if a spreadsheet's cell had several.
- If another trade of the bid lists the same name, an item is written as "Permits (Roofing)" wherever its trade isn't shown with it. That includes tooltips, and the names that a screen reader gives to buttons. A line of the history keeps the wording that was right just before its change.
- Removing an item removes its allowance, and takes nothing off the quotes that included it.
- An allowance can only be added to a gap, and an item has at most one.
- An acknowledgment needs no reason. It also lapses if one of its quotes is set aside or has its company renamed, but not if a quote's notes change, or an item is renamed or moved to another trade. If an overlap goes back to exactly the prices that were last acknowledged, and none of those quotes has gained or lost an item since, it's acknowledged again.
- An acknowledgment that the first release saved counts as given for the items that its quotes had at the upgrade.
- A swap chooses a quote, sets aside the chosen quotes that it fully covers, and removes the allowances for its items. Of the swaps that replace nothing needless, the grid announces the three that would save most. Every swap has its link and its figure, announced or not. If a swap's wording changes before it's confirmed, as when an item gains a namesake in another trade, it's stopped once.
- If someone else has just chosen a quote or set it aside, or changed an account's role or disabled it, the next press on it is stopped once, and says so.
- A new markup goes as low as its kind allows. An edit may change a line's kind. It keeps its place unless it becomes, or stops being, a percent of the total, and then it goes where a new one would.
- Editing or removing a markup is stopped once if someone else has just changed its name, kind, rate or sum, but not if only its place or the cost has changed. A move isn't stopped, but asks first if the bid is signed.
- The Markups tab shows a percent of the total as taken of the bid total. Since each line is rounded, multiplying those two may miss its amount by a few cents.
- A swap isn't stopped by a change to the markups while its confirmation is open, just as it isn't by a new price in another trade.
- A bid with no markups can be signed. The sign-off and the confirmation warn "No markup is included".
- A bid that's started from an earlier one gets its markups, in order, with their rates and with every lump sum blank. One that was saved before there were markups has none.
- A new due date, a note and archiving all leave the signature.
- A bid may be signed after it's due, with a warning.
- The history keeps no copy of a signed bid. It has every total and price, but not earlier exclusions, bases or deadlines.
- Any executive can withdraw a signature. It stays if its signer leaves or changes role.
- A viewer loses sight of a bid when its signature is canceled.
- The spreadsheet has a row for each line of the cost, each gap and each open overlap, and then the cost, each markup and the total. A blank lump sum's row says "Not priced", and has no amount. The sign-off and the list of bids flag one too.
- A trade's heading on the grid has its subtotal, and its guesswork if it has any. "Cost by trade" has the trades in the grid's order, each with its share of the cost and its count of gaps, then the quotes for several trades, and then the cost. Each share is rounded by itself, so they may not come to 100%. A trade that only quotes for several trades price shows $0, with its note.
- The spreadsheet has that list, without the shares, under a row of headings below the bid total. So adding up the whole Amount column counts the cost several times. A bid with no work has no list.
- "General conditions" is only suggested as a trade on a bid that already has it, and can always be typed.
- A bid's six tabs stay on one row on a phone.
- A printed grid has every quote, so a trade with more than four is shrunk to fit the page, apart from its name and subtotal. A quote's notes, and the whole list of its other trades, are printed below the trade, and a company's name of over 36 characters is in small type. The lists of quotes, work and history print only the rows that are on the screen.
- Someone who has no current bids is told "No current bids" if they can see an archived one, and otherwise "No bids yet".
- The sample can only be loaded, and is only offered, while there are no bids, counting archived ones.
