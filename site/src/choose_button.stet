// The button that chooses a quote or sets it aside, on the grid and in the list of quotes.
import calls
import icons { Icon }
import ../../src/quotes
import ../../src/review { Review }
import ../../src/sheet { Quote }
import ./signature_warning { may_cancel_signature }

// On paper, and for someone who can't change the bid, this only says whether the quote is chosen.
pub view ChooseButton(bid: Review, quote: Quote) {
  live decision = calls.deciding_on(quote)
  live may_choose = bid.allowed.has(:estimate)

  if @may_choose {
    <button
      class="small choose screen-only"
      aria-label="Choose {quote.offer.company}"
      aria-pressed={quote.is_chosen}
      on.click={
        is_chosen = not quote.is_chosen
        if await may_cancel_signature(bid) {
          await Server.quotes.set_chosen(bid.id, @decision.seen, is_chosen)
        }
      }
    >
      if quote.is_chosen { <Icon name={icons.check}/> "Chosen" } else { "Choose" }
    </button>
  }
  <span class="badge" class.primary={quote.is_chosen} class.paper-only={@may_choose}>
    if quote.is_chosen { <Icon name={icons.check}/> "Chosen" } else { "Not chosen" }
  </span>
}
