// Merges a person's ticks in a quote's form with what someone else does to its items meanwhile.
//
// The form holds only the person's own ticks, and shows them over the items that are saved now. So
// a colleague's change comes in by itself. It's named below the list, and is only undone on
// purpose.
import editing { Draft }
import locale
import widgets/dialog
import ../../share/ticks { with_ticks }
import ../../src/review { Review }
import ../../src/sheet { Quote }
import ./item_boxes { ItemBoxes, Tick }
import ./trades { included, label_of }

// `unsaved` is the part of the form's draft that has the person's own ticks.
pub view MergedTicks(
  bid: Review,
  quote: Quote,
  edit unsaved: Draft<Map<Int, Bool>>,
  is_saving: Bool,
) {
  live theirs = watching_items(bid, quote, is_saving)
  live own_ticks = @unsaved.value() else Map()
  live ticked = Set.of(with_ticks(quote.offer.item_ids, @own_ticks))
  live first_trade =
    bid.items.first_where(it => quote.offer.item_ids.has(it.id))?.work.trade else ""

  // This asks first about any item for which the press would undo someone else's change.
  fn press(tick: Tick) {
    undone = @theirs.changes.filter(
      it => tick.ids.has(it.id) and it.is_undone_by(tick.is_ticked) and not @own_ticks.has(it.id)
    )
    undone_ids = undone.map(it => it.id)
    set_ticks(tick.ids.filter(id => not undone_ids.has(id)), tick.is_ticked)
    if not undone.is_empty() and await may_undo(undone, tick.is_ticked) {
      set_ticks(undone_ids, tick.is_ticked)
    }
  }

  fn set_ticks(ids: [Int], is_ticked: Bool) {
    var ticks = copy @own_ticks
    for id in ids { ticks[id] = is_ticked }
    keep_unsaved(ticks)
  }

  // A tick that agrees with what's saved is dropped, or it would undo a later change to its item.
  fn keep_unsaved(ticks: Map<Int, Bool>) {
    @unsaved.set(ticks.filter((id, is_ticked) => is_ticked != quote.offer.item_ids.has(id)))
  }

  task follow_saved_items {
    run while not is_saving
    restart on quote.offer.item_ids

    keep_unsaved(@own_ticks)
  }

  <ItemBoxes
    items={bid.items}
    first_trade={@first_trade}
    ticked={@ticked}
    marks={Map.of(@theirs.changes, change => (change.id, Text(change.kind.mark)))}
    on.tick={await press(value)}
  />
  <TheirChanges
    changes={@theirs.changes}
    ticked={@ticked}
    on.toggle={set_ticks([value], not @ticked.has(value))}
  />
}

// ## What someone else has changed

// An item that's `unlisted` has been removed from the required work, so it can't be put back.
table ChangeKind | words: Str                           | mark: Str {
  added          | "was added"                          | "Added"
  taken_out      | "was taken out"                      | "Taken out"
  unlisted       | "was removed from the required work" | ""
}

data TheirChange { key id: Int, label: Text, kind: ChangeKind }

// Lists each item that has gone in or out, even if it has gone back since. Nothing is noted while
// the form `is_saving`, or the person's own save would be taken for someone else's.
helper watching_items(bid: Review, quote: Quote, is_saving: Bool) {
  live labels = Map.of(included(quote.offer, bid.items), item => (item.id, label_of(bid, item)))
  var last_seen = @labels
  var changed = Map<Int, Text>()

  pub live changes = @changed.map((id, last_label) => {
    item = bid.items.first_where(it => it.id == id)
      else return TheirChange { id, label: last_label, kind: :unlisted }
    kind: ChangeKind = if @last_seen.has(id) { :added } else { :taken_out }
    TheirChange { id, label: label_of(bid, item), kind }
  })

  task note_changes {
    run while not is_saving
    restart on @labels

    for id, label in @labels {
      if not @last_seen.has(id) { @changed[id] = label }
    }

    for id, label in @last_seen {
      if not @labels.has(id) { @changed[id] = label }
    }

    @last_seen = @labels
  }
}

// Whether ticking the item, or unticking it, would undo this change.
fn TheirChange.is_undone_by(self, is_ticked: Bool) -> Bool {
  @kind == (if is_ticked { :taken_out } else { :added })
}

// A box may be pressed just as its item changes, or for a whole trade, so that's no sign of a
// choice.
fn may_undo(changes: [TheirChange], is_ticked: Bool) -> Bool {
  names = locale.list(changes.map(change => copy change.label))
  await dialog.confirm(
    if is_ticked { "Put {names} back?" } else { "Take {names} out?" },
    "This undoes what someone else saved while you were editing.",
    accept: "Undo their change",
    decline: "Keep their change",
  )
}

view TheirChanges(changes: List<TheirChange>, ticked: Set<Int>, on.toggle: Int) {
  if changes.is_empty() { return }

  <div class="alert warning their-changes" role="status">
    <p>
      "Someone else has changed the items. Saving keeps their changes with yours, unless you undo one."
    </p>
    <ul>
      for change in changes {
        (label, is_ticked) = (change.label, ticked.has(change.id))
        is_undone = change.is_undone_by(is_ticked)
        <li>
          <span>
            <strong>{label}</strong>
            " {change.kind.words}{if is_undone { ", but you’re undoing that" } else { "" }}."
          </span>
          if change.kind is not :unlisted {
            <button type="button" class="small" on.click={on.toggle(change.id)}>
              if is_ticked { "Take {label} out" } else { "Put {label} back" }
            </button>
          }
        </li>
      }
    </ul>
  </div>
}
