// The badges and marks that show how the work is covered.
import icons { Icon }
import ../../src/estimate { Coverage }
import ../../src/review { Review, ShownItem }
import ../../src/sheet { Quote }
import ./trades { Trade, label_of }

table words(coverage: Coverage) -> Str {
  :gap          => "Gap"
  :quoted       => "Quoted"
  :allowance    => "Allowance"
  :overlap      => "Overlap"
  :acknowledged => "Acknowledged"
}

// The class that gives an element this coverage's colors.
pub table tone(coverage: Coverage) -> Literal {
  :gap          => "gap"
  :quoted       => "covered"
  :allowance    => "guessed"
  :overlap      => "overlap"
  :acknowledged => "acknowledged"
}

pub fn needs_attention(item: ShownItem) -> Bool { item.coverage is :gap | :overlap }

view CoverageIcon(coverage: Coverage) {
  match coverage {
    :gap => <Icon name={icons.x}/>
    :quoted => <Icon name={icons.check}/>
    :allowance => <Icon name={icons.equal_approximately}/>
    :overlap => <Icon name={icons.layers_2}/>
    :acknowledged => <Icon name={icons.check_check}/>
  }
}

pub view CoverageBadge(coverage: Coverage) {
  <span class="badge {tone(coverage)}"><CoverageIcon coverage={coverage}/>{words(coverage)}</span>
}

// Each item is a square, and each trade is a link to its part of the grid.
pub view CoverageStrip(bid: Review, trades: List<Trade>, on.pick: Text) {
  <div class="strip screen-only" role="group" aria-label="Coverage by trade">
    for trade in trades {
      <button class="plain" aria-label="Go to {trade.name}" on.click={on.pick(trade.name)}>
        <span class="squares">
          for item in trade.items {
            <span
              class="square {tone(item.coverage)}"
              data-tip="{label_of(bid, item)}: {words(item.coverage)}"
            >
              <CoverageIcon coverage={item.coverage}/>
            </span>
          }
        </span>
        <small>{trade.name}</small>
      </button>
    }
  </div>
}

// What a cell of the grid says about one quote and one item.
pub table MarkKind   | label: Str                     | look: Literal {
  covers             | "Covered"                      | "solid covered"
  doubles            | "Priced twice"                 | "solid overlap"
  doubles_on_purpose | "Priced twice, knowingly"      | "solid acknowledged"
  offers             | "In a quote that isn't chosen" | "hollow"
  leaves_out         | "Left out"                     | "dash"
}

pub fn mark_for(item: ShownItem, quote: Quote) -> MarkKind {
  if not quote.offer.item_ids.has(item.id) { return :leaves_out }
  if not quote.is_chosen { return :offers }
  match item.coverage {
    :overlap => :doubles
    :acknowledged => :doubles_on_purpose
    else => :covers
  }
}

pub view Mark(kind: MarkKind) {
  <span class="mark {kind.look}" role="img" aria-label={kind.label}>
    match kind {
      :covers | :offers => <Icon name={icons.check}/>
      :doubles | :doubles_on_purpose => <Icon name={icons.layers_2}/>
      :leaves_out => <Icon name={icons.minus}/>
    }
  </span>
}

pub view Legend() {
  <ul class="legend" aria-label="What the marks mean">
    for kind in MarkKind.all {
      <li><span aria-hidden="true"><Mark kind={kind}/></span>{kind.label}</li>
    }
  </ul>
}
