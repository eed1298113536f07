# Notes

## Open questions
None.

## Rules that must always hold

### Who may do what
One server is one builder. Nobody can join without an admin's invitation, and a visitor sees nothing.

| | Viewer | Estimator | Executive | Admin |
|-|-|-|-|-|
| See a signed bid and its history | yes | yes | yes | yes |
| See a bid that isn't signed, even if it once was | | yes | yes | yes |
| Start, change or archive a bid | | yes | | yes |
| Leave a note in a bid's history | | yes | yes | yes |
| Sign a bid in their own name, or withdraw anyone's signature | | | yes | |
| Invite people, give roles, load the sample | | | | yes |

- No role both prices and signs. Admins are trusted to give roles, so someone who's made an executive may sign what they priced.
- Viewers are the builder's own staff, and see all of a signed bid, including the unchosen quotes and the notes.

### The sheet
- A bid has up to 500 items, 200 quotes and 20 markups. No two of them share an id, and an id is never used again, so a late call can't land on the wrong one.
- A trade can't list the same item twice, and no two of a bid's markups share a name.
- Names of items, trades, companies and markups match whatever their capitals, their invisible characters, or the kind and number of spaces between their words. Having a space or not is a difference, so "Drywall" and "Dry wall" are different names.
- A quote includes at least one item, and only items that are listed. So its last item can't be removed from the work.
- No save undoes a colleague's change to a quote's items, unless the form named that item and the person chose to undo it.

### The total
- A chosen quote counts at its whole price, once, however much of it overlaps other quotes. One that isn't chosen counts for nothing, and covers nothing.
- The cost is the chosen quotes plus the allowances, even those for items that a chosen quote includes. The guesswork is the allowances, and its share is of the cost.
- The bid total is the cost plus the markups shown, to the cent, and it's the same figure wherever it appears.

### Cost by trade
- A trade's subtotal is the chosen quotes that include only its items, plus the allowances for its items. It has no markup in it, and overlaps count in full, acknowledged or not. It's the same figure on the grid, the sign-off and the spreadsheet.
- A chosen quote for several trades is in no subtotal. It has its own row, at its whole price, and each of those trades says so. The subtotals and those quotes add up to the cost, to the cent.

### Markups
- A lump sum is from $0.01 to $10 billion, or is blank, which counts as $0.
- A percent of the subtotal is taken of the cost plus the lines above it.
- A percent of the total stays below the other kinds. It comes to S × its rate ÷ (100 − the sum of this kind's rates), where S is the cost plus all lines of the other kinds.
- Each line is rounded to the nearest cent, half a cent up, before another uses it.
- A rate is above zero, with up to three decimals, and a bid's rates together are at most 75%.

### Gaps and overlaps
- Only chosen quotes and its allowance price an item, and a markup never does. An item is a gap if nothing prices it, and an overlap if it's priced more than once.
- An acknowledgment is for the prices that the person saw, and for the work that those quotes then included. No bid is signed on one that was given for anything else, and it never changes the total.
  - It lapses if a quote joins or leaves the overlap, one of its companies is renamed, or a price or the allowance's amount changes. If the item goes back to exactly what was last acknowledged, it's acknowledged again.
  - It lapses for good when one of its quotes gains or loses an item, whether or not that quote is chosen, and that includes an item's removal from the work. A screen that hadn't shown that edit can't acknowledge the overlap.
  - It outlasts a change to the markups or a quote's notes, and an item's renaming or move to another trade.

### Savings
- A swap's link and an announced saving are at cost. Its confirmation has the bid total before and after, with the markups worked out afresh.
- An announced saving never counts money that could be saved just by dropping something needless that the swap replaces. A chosen quote or an allowance is needless if it could go, by itself, without opening a gap, whether or not its overlaps are acknowledged.

### Signing
- No bid is signed while it has a gap, an overlap that isn't acknowledged, a blank lump sum, or no work at all.
- Nobody signs an outdated total. If anything that would cancel a signature has changed since they saw it, they're refused, even if the total came out the same.
- A signature is never replaced. Once it's withdrawn, a request to sign from before then is refused.
- A signature is canceled by any change to the chosen quotes, the allowances, the required work, an acknowledgment, the markups (even to a name or their order), or the name of the project or the client.
  - The change goes through even if its sender hadn't seen the signature, and undoing it doesn't bring the signature back.
  - The signature outlasts anything done to a quote that isn't chosen, a new due date, a note, archiving, a save that changes nothing, and its signer's leaving or changing role.

### What's shown
- A quote's notes, an allowance's basis and an overlap's reason keep their lines wherever they're shown. The grid's one-line preview has "|" between them.
- Whatever was typed, the sign-off shows every amount, note and reason whole, on a wide screen, a phone and paper.
- Whoever prints the grid, every sheet that has items has each column's company, its price and whether it's chosen.

### The record
- Every change to a bid is in its history, under the name of whoever made it, with the time, the new total and what it did to the signature.
- Nobody can rewrite the history, or delete a bid.
- An archived bid can't be changed or signed until it's restored.

## Other rules that a user would notice

### Work, quotes and allowances
- Amounts are in dollars, to the cent. A quote or an allowance is from $0.01 to $10 billion, so no gap is filled for nothing.
- Each pasted line is one item, even if a spreadsheet's cell had several.
- A trade keeps the spelling that it was first given, for as long as it has another item.
- "General conditions" is only suggested as a trade on a bid that already has it, and can always be typed.
- If another trade of the bid lists the same name, an item is written as "Permits (Roofing)" wherever its trade isn't shown with it. That includes tooltips, and the names that a screen reader gives to buttons. A line of the history keeps the wording that was right just before its change.
- Removing an item removes its allowance, and takes nothing off the quotes that included it.
- The same company, price and items can't be entered twice. If removing an item leaves two quotes the same, both stay, and can be edited.
- An allowance can only be added to a gap, and an item has at most one.
- An acknowledgment needs no reason. One that the first release saved counts as given for the items that its quotes had at the upgrade.
- A swap chooses a quote, sets aside the chosen quotes that it fully covers, and removes the allowances for its items. Every swap has its link and its figure. Of those that replace nothing needless, the grid announces the three that would save most.

### Markups and signing
- A new markup goes as low as its kind allows. An edit may change a line's kind. It keeps its place unless it becomes, or stops being, a percent of the total, and then it goes where a new one would. Moving a line asks first if the bid is signed.
- The Markups tab shows a percent of the total as taken of the bid total. Since each line is rounded, multiplying those two may miss its amount by a few cents.
- A bid that's started from an earlier one gets its markups, in order, with their rates and with every lump sum blank.
- The sign-off, the list of bids and the spreadsheet flag a blank lump sum as not priced.
- A bid may be signed with no markups, or after it's due. The confirmation warns of either, and the sign-off also says "No markup is included".
- The history keeps no copy of a signed bid. It has every total and price, but not earlier exclusions, bases or deadlines.

### When someone else has just changed something
- If they change a quote's items while its form is open, the form takes their ticks beside the person's own, and names each item below the list. If the person had begun, their next save is stopped once. Each named item has a button that undoes the change, and pressing its box or its trade's asks first. A change that was made and undone before the form heard of it counts as no change.
- If they've chosen a quote or set it aside, or changed an account's role or disabled it, the next press on it is stopped once, and says so.
- Removing an item or its allowance is stopped once if the item, its prices or its acknowledgment have changed, but not just because its quotes have gained or lost other items.
- Editing or removing a markup is stopped once if its name, kind, rate or sum has changed, but not if only its place or the cost has. A move is never stopped.
- A swap is stopped once if its wording changes before it's confirmed, as when an item gains a namesake in another trade. A new markup, or a new price in another trade, doesn't stop it, so the totals in an open confirmation can be out of date.

### Screens, paper and the spreadsheet
- Someone who has no current bids is told "No current bids" if they can see an archived one, and otherwise "No bids yet".
- The sample can only be loaded, and is only offered, while there are no bids, counting archived ones.
- A bid's six tabs stay on one row on a phone.
- A trade's heading on the grid has its subtotal, and its guesswork if it has any. "Cost by trade" has the trades in the grid's order, each with its share of the cost and its count of gaps, then the quotes for several trades, and then the cost. Each share is rounded by itself, so they may not come to 100%. A trade that only quotes for several trades price shows $0, with its note. A bid with no work has no list.
- The spreadsheet has a row for each line of the cost, each gap and each open overlap, and then the cost, each markup and the total. A blank lump sum's row has no amount. "Cost by trade" follows, without the shares, under a row of headings. So adding up the whole Amount column counts the cost several times.
- A printed grid has every quote, so a trade with more than four is shrunk to fit the page, apart from its name and subtotal. A quote's notes, and the whole list of its other trades, are printed below the trade, and a company's name of over 36 characters is in small type. The lists of quotes, work and history print only the rows that are on the screen.
