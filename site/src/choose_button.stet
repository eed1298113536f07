// The button that chooses a quote or sets it aside, on the grid and in the list of quotes.
import calls
import icons { Icon }
import ../../src/quotes
import ../../src/review { Review }
import ../../src/sheet { Quote }
import ./printing { ButtonOrWords }
import ./signature_warning { may_cancel_signature }

pub view ChooseButton(bid: Review, quote: Quote) {
  live decision = calls.deciding_on(quote)

  <ButtonOrWords
    may_press={bid.allowed.has(:estimate)}
    class="badge"
    class.primary={quote.is_chosen}
  >
    view button() {
      <button
        class="small choose"
        aria-label="Choose {quote.offer.company}"
        aria-pressed={quote.is_chosen}
        on.click={
          is_chosen = not quote.is_chosen
          if await may_cancel_signature(bid) {
            await Server.quotes.set_chosen(bid.id, @decision.seen, is_chosen)
          }
        }
      >
        if quote.is_chosen { <Icon name={icons.check}/> "Chosen" } else { "Choose" }
      </button>
    }
    if quote.is_chosen { <Icon name={icons.check}/> "Chosen" } else { "Not chosen" }
  </ButtonOrWords>
}
