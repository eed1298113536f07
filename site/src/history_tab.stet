// Everything that has happened to a bid, and the team's notes.
import avatar { Avatar }
import calls
import locale
import ../../share/money { dollars, plus_or_minus }
import ../../src/history { Entry }
import ../../src/review { Review }

const page_size = 50

pub view HistoryTab(bid: Review) {
  var count: u16 = page_size
  live latest = Server.history.latest(bid.id, @count)
  live shown = calls.keep_previous(@latest)

  if bid.allowed.has(:comment) { <NoteForm bid_id={bid.id}/> }
  if @shown.value is some(entries) {
    <ol class="list history">
      for entry in entries.newest_first { <HistoryRow entry={entry}/> }
    </ol>
    if entries.has_more {
      <button on.click={@count += page_size}>"Show earlier changes"</button>
    }
  }
}

view NoteForm(bid_id: Text) {
  <form
    class="row note-form"
    on.submit={
      await Server.history.add_note(bid_id, form)
      form.reset()
    }
  >
    <div>
      <input name="note" aria-label="Note" placeholder="Leave a note for the team" required/>
    </div>
    <button>"Add note"</button>
  </form>
}

view HistoryRow(entry: Entry) {
  <li>
    <Avatar name={entry.person}/>
    <div>
      if entry.kind is :note {
        <p><strong>{entry.person}</strong> " left a note: " <q>{entry.text}</q></p>
      } else {
        <p class="remark"><strong>{entry.person}</strong> " {entry.text}"</p>
      }
      <small>
        {locale.date_time(entry.at)}
        if entry.kind is :cancellation { <b class="danger">" · This canceled the signature"</b> }
      </small>
    </div>
    if entry.difference != 0 {
      <span class="movement">
        <strong>{plus_or_minus(entry.difference)}</strong>
        <small>"to {dollars(entry.total)}"</small>
      </span>
    }
  </li>
}
