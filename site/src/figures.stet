// The figures and badges that say where a bid stands.
import icons { Icon }
import locale
import ../../share/money { dollars, percent }
import ../../src/review { Status, Summary }

pub view StatusBadge(status: Status) {
  match status {
    :in_progress => <span class="badge">"In progress"</span>
    :ready => <span class="badge primary">"Ready to sign"</span>
    :signed => <span class="badge success"><Icon name={icons.signature}/>"Signed"</span>
  }
}

// A deadline, which counts down while it `is_pressing`.
pub view Due(at: Moment, is_pressing: Bool) {
  var now = Clock.now()

  task tick {
    run while is_pressing

    loop {
      @now = Clock.now()
      await sleep(1s)
    }
  }

  <span class="due">
    <time>"{locale.date_time(at)}"</time>
    if is_pressing {
      left = at - @now
      <small class.soon={0s < left < 24h} class.late={left <= 0s}>{countdown(left)}</small>
    }
  </span>
}

fn countdown(left: Duration) -> Text {
  minutes = left.ms() / 60_000
  if left <= 0s { return "Past due" }
  if minutes < 1 { return "Under a minute left" }
  if minutes < 60 { return "{minutes} min left" }
  if minutes < 48 * 60 { return "{minutes / 60} h {minutes % 60} min left" }
  "{minutes / (24 * 60)} days left"
}

expect countdown(0s) == "Past due"
expect countdown(59s) == "Under a minute left"
expect countdown(3_599s) == "59 min left"
expect countdown(47h + 5m) == "47 h 5 min left"
expect countdown(71h) == "2 days left"

pub view Figures(summary: Summary) {
  <dl class="figures">
    <div class="total">
      <dt>"Bid total"</dt>
      <dd>{dollars(summary.total)}</dd>
      <dd>"{dollars(summary.cost)} cost + {dollars(summary.markup_sum)} markups"</dd>
      <dd>"{dollars(summary.quoted)} in chosen quotes"</dd>
    </div>
    <div class.guessed={summary.guesswork > 0}>
      <dt>"Guesswork"</dt>
      <dd>{dollars(summary.guesswork)}</dd>
      <dd>"{percent(summary.guesswork, summary.cost)} of the cost"</dd>
    </div>
    <div class.gap={summary.gaps > 0}>
      <dt>"Gaps"</dt>
      <dd>"{summary.gaps}"</dd>
      <dd>
        "{summary.items - summary.gaps} of {summary.items.with_noun("item", "items")} covered"
      </dd>
    </div>
    <div class.overlap={summary.overlaps > 0}>
      <dt>"Open overlaps"</dt>
      <dd>"{summary.overlaps}"</dd>
      <dd>"{summary.acknowledged} acknowledged"</dd>
    </div>
  </dl>
}
