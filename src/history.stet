// A bid's history, which has every change to it and the team's notes.
import server/backend { Tx, User }
import ../share/money { Money }
import ./access
import ./account
import ./changes
import ./state { EventKind, State }

pub type Note = Text
  where not it.is_blank() and it.char_count() <= 1_000, "Write a note of up to 1,000 characters."

// `total` is what the bid came to afterward, and `difference` is how far this moved it.
pub data Entry {
  key id: Text,
  kind: EventKind,
  person: Text,
  at: Moment,
  text: Text,
  total: Money,
  difference: Money,
}

pub data Entries { newest_first: List<Entry>, has_more: Bool }

export query latest(user: User, db: State, bid_id: Text, count: u16) -> Entries {
  // The one extra event has the total that the oldest entry began from.
  events = access.latest_events(db, user, bid_id, Int(count) + 1, EventKind.all)
  var newest_first = List<Entry>()
  for i, (id, event) in events {
    if i == count { break }
    newest_first.push(Entry {
      id,
      kind: event.kind,
      person: account.name_of(db, event.by),
      at: event.at,
      text: event.text,
      total: event.total,
      difference: event.total - (events.get(i + 1)?.1.total else 0),
    })
  }

  Entries { newest_first, has_more: events.size > count }
}

export mutation add_note(user: User, edit db: State, edit tx: Tx, bid_id: Text, note: Note) {
  saved = access.bid_to(:comment, db, user, bid_id)
  changes.record(edit db, edit tx, bid_id, saved, :note, note.trim())
}
