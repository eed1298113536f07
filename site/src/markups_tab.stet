// The lines that lead from a bid's cost to its total.
import icons { Icon }
import extra/sortable { Sortable }
import ../../share/money { dollars }
import ../../src/markup_amounts { MarkupLine }
import ../../src/markups
import ../../src/review { Review }
import ./markup_forms { MarkupEditor, NewMarkup }
import ./markup_words { amount_text, kind_text }
import ./signature_warning { may_cancel_signature }

pub view MarkupsTab(bid: Review) {
  var is_adding = false
  var editing_id: Int? = none

  <div class="markups">
    <div class="line">
      <strong>"Cost"</strong><strong class="amount">{dollars(bid.summary.cost)}</strong>
    </div>
    if bid.markups.is_empty() { <p class="empty">"No markup is included"</p> }

    // The percents of the total are a list of their own, so none can be dragged above another kind.
    for is_of_total in [false, true] {
      lines = bid.markups.filter(it => (it.markup.rule.pricing is :of_total(_)) == is_of_total)
      if not lines.is_empty() {
        <Lines bid={bid} lines={lines} on.edit={@editing_id = value}/>
      }
    }
    <div class="line total">
      <strong>"Bid total"</strong><strong class="amount">{dollars(bid.summary.total)}</strong>
    </div>
  </div>
  if bid.allowed.has(:estimate) {
    <div class="row screen-only">
      <button class="primary" on.click={@is_adding = true}>
        <Icon name={icons.plus}/>"Add a markup"
      </button>
    </div>
  }
  if @is_adding {
    <NewMarkup bid_id={bid.id} on.close={@is_adding = false}/>
  }
  if bid.markups.first_where(it => @editing_id == it.markup.id) is some(line) {
    <MarkupEditor bid_id={bid.id} markup={line.markup} on.close={@editing_id = none}/>
  }
}

view Lines(bid: Review, lines: List<MarkupLine>, on.edit: Int) {
  if bid.allowed.has(:estimate) {
    // A move is only drawn once it's saved, since it changes the amounts.
    <Sortable
      items={lines}
      id={line => line.markup.id}
      name={line => Text(line.markup.rule.name)}
      label="Markups"
      on.move={
        if await may_cancel_signature(bid) {
          await Server.markups.move(bid.id, value.id, value.before)
        }
      }
    >
      view row(line) {
        <Line bid={bid} line={line} on.edit={on.edit(line.markup.id)}/>
      }
    </Sortable>
  } else {
    <ul>
      for line in lines key line.markup.id { <li><Line bid={bid} line={line}/></li> }
    </ul>
  }
}

view Line(bid: Review, line: MarkupLine, on.edit) {
  pricing = line.markup.rule.pricing
  taken_of = match pricing {
    :lump_sum(_) => ""
    :of_subtotal(_) => ", {dollars(line.subtotal)}"
    :of_total(_) => ", {dollars(bid.summary.total)}"
  }

  <div class="line">
    <div class="titled">
      <strong>{line.markup.rule.name}</strong><small>"{kind_text(pricing)}{taken_of}"</small>
    </div>
    if bid.allowed.has(:estimate) {
      <button
        class="ghost icon small screen-only"
        aria-label="Edit {line.markup.rule.name}"
        on.click={on.edit()}
      >
        <Icon name={icons.pencil}/>
      </button>
    }
    <span class="amount" class.danger={pricing.is_blank()}>{amount_text(line)}</span>
  </div>
}
