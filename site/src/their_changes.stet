// What someone else has done to a quote's items while its form has been open.
import locale
import widgets/dialog
import ../../src/review { Review }
import ../../src/sheet { Quote }
import ./trades { included, label_of }

// An item that's `unlisted` has been removed from the required work, so it can't be put back.
pub table ChangeKind | words: Str                           | mark: Str {
  added              | "was added"                          | "Added"
  taken_out          | "was taken out"                      | "Taken out"
  unlisted           | "was removed from the required work" | ""
}

pub data TheirChange { key id: Int, label: Text, kind: ChangeKind }

// Lists each item that has gone in or out, even if it has gone back since. Nothing is noted while
// the form `is_saving`, or the person's own save would be taken for someone else's.
pub helper watching_items(bid: Review, quote: Quote, is_saving: Bool) {
  live labels = Map.of(included(quote.offer, bid.items), item => (item.id, label_of(bid, item)))
  var last_seen = @labels
  var changed = Map<Int, Text>()

  pub live changes = @changed.map((id, last_label) => {
    item = bid.items.first_where(it => it.id == id)
      else return TheirChange { id, label: last_label, kind: :unlisted }
    kind: ChangeKind = if @last_seen.has(id) { :added } else { :taken_out }
    TheirChange { id, label: label_of(bid, item), kind }
  })

  task note_changes {
    run while not is_saving
    restart on @labels

    for id, label in @labels {
      if not @last_seen.has(id) { @changed[id] = label }
    }

    for id, label in @last_seen {
      if not @labels.has(id) { @changed[id] = label }
    }

    @last_seen = @labels
  }
}

// Whether ticking the item, or unticking it, would undo this change.
pub fn TheirChange.is_undone_by(self, is_ticked: Bool) -> Bool {
  @kind == (if is_ticked { :taken_out } else { :added })
}

// A box may be pressed just as its item changes, or for a whole trade, so that's no sign of a
// choice.
pub fn may_undo(changes: [TheirChange], is_ticked: Bool) -> Bool {
  names = locale.list(changes.map(change => copy change.label))
  await dialog.confirm(
    if is_ticked { "Put {names} back?" } else { "Take {names} out?" },
    "This undoes what someone else saved while you were editing.",
    accept: "Undo their change",
    decline: "Keep their change",
  )
}

pub view TheirChanges(changes: List<TheirChange>, ticked: Set<Int>, on.toggle: Int) {
  if changes.is_empty() { return }

  <div class="alert warning their-changes" role="status">
    <p>
      "Someone else has changed the items. Saving keeps their changes with yours, unless you undo one."
    </p>
    <ul>
      for change in changes {
        (label, is_ticked) = (change.label, ticked.has(change.id))
        is_undone = change.is_undone_by(is_ticked)
        <li>
          <span>
            <strong>{label}</strong>
            " {change.kind.words}{if is_undone { ", but you’re undoing that" } else { "" }}."
          </span>
          if change.kind is not :unlisted {
            <button type="button" class="small" on.click={on.toggle(change.id)}>
              if is_ticked { "Take {label} out" } else { "Put {label} back" }
            </button>
          }
        </li>
      }
    </ul>
  </div>
}
