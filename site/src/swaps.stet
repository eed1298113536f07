// Shows what would happen if a quote took the place of what it covers, and offers to do that.
import calls
import icons { Icon }
import locale
import widgets/dialog
import ../../share/money { dollars, plus_or_minus }
import ../../share/wording { possessive }
import ../../src/quotes
import ../../src/review { Review }
import ../../src/swap { Swap }
import ./printing { ButtonOrWords }

pub view Savings(bid: Review) {
  for swap in bid.savings {
    <div class="alert notice saving covered screen-only">
      <Icon name={icons.trending_down}/>
      <p>
        <strong>"{swap.offer.company} would save {dollars(-swap.difference)}"</strong>
        " in place of {locale.list(swap.replaces)}."
      </p>
      if bid.allowed.has(:estimate) {
        <SwapButton
          bid={bid}
          swap={swap}
          class="small"
          aria-label="Take the saving from {swap.offer.company}"
        >
          "Swap in"
        </SwapButton>
      }
    </div>
  }
}

pub view SwapLink(bid: Review, swap: Swap) {
  live words = "Swap: {plus_or_minus(swap.difference)}"
  live tip = "In place of {locale.list(swap.replaces)}"

  <ButtonOrWords may_press={bid.allowed.has(:estimate)} class="swap" tabindex="0" data-tip={@tip}>
    view button() {
      <SwapButton
        bid={bid}
        swap={swap}
        class="link swap"
        aria-label="Swap in {swap.offer.company}"
        data-tip={@tip}
      >
        {@words}
      </SwapButton>
    }
    {@words}
  </ButtonOrWords>
}

view SwapButton(bid: Review, swap: Swap, children: view(), ...button) {
  live decision = calls.deciding_on(swap)

  <button
    on.click={
      question = "Use {swap.offer.company} in place of {locale.list(swap.replaces)}?"
      if await dialog.confirm(question, consequences(bid, swap), accept: "Make the swap") {
        await Server.quotes.swap_in(bid.id, @decision.seen)
      }
    }
    ...
  >
    children()
  </button>
}

fn consequences(bid: Review, swap: Swap) -> Text {
  (before, after) = (bid.summary.total, bid.totals_after_swaps[swap.quote_id])
  var text = "The total goes from {dollars(before)} to {dollars(after)}."
  if swap.fills > 0 {
    text.add(" It also fills {swap.fills.with_noun("gap", "gaps")}.")
  }

  if swap.doubles > 0 {
    text.add(" It overlaps other quotes on {swap.doubles.with_noun("item", "items")}.")
  }

  // Notes of several lines are set apart from the sentences around them.
  notes = swap.offer.notes.trim()
  separator = if notes.has('\n') { "\n" } else { " " }
  if not notes.is_empty() { text.add(" Its notes say:{separator}“{notes}”") }
  if bid.signing is :signed(stamp) {
    text.add("{separator}This cancels {possessive(stamp.person)} signature.")
  }

  text
}
