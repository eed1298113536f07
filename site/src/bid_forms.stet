// The forms that start a bid and change its details.
import editing { Draft }
import router
import widgets/dialog
import ../../src/bids
import ../../src/review { Review }
import ./layout { Field, FormButtons }

pub view NewBid(work_from: Review? = none, on.close) {
  <dialog.AlertDialog aria-label="New bid" on.close={on.close()}>
    <form
      on.submit={
        id = await Server.bids.start(work_from?.id, form)
        router.push("/bids/{id}?tab=work")
      }
    >
      <h2>"New bid"</h2>
      if work_from is some(earlier) {
        <p class="muted">
          "It starts with the required work of {earlier.details.project}, and none of its prices."
          if not earlier.markups.is_empty() {
            " It also gets the same markups, in order, with their rates and with every lump sum blank."
          }
        </p>
      }
      <Field label="Project" name="project" required autofocus/>
      <Field label="Client" name="client" required/>
      <Field label="Bid due" name="due" type="datetime-local" required/>
      <FormButtons save="Start bid" on.cancel={on.close()}/>
    </form>
  </dialog.AlertDialog>
}

pub view DetailsEditor(bid: Review, on.close) {
  var draft = Draft.of(bid.details)

  <dialog.AlertDialog aria-label="Edit the details" on.close={on.close()}>
    <form
      edits={edit @draft}
      key={bid.id}
      on.submit={
        await Server.bids.update(bid.id, form)
        await on.close()
      }
    >
      <h2>"Edit the details"</h2>
      <Field label="Project" value={edit @draft.project} required/>
      <Field label="Client" value={edit @draft.client} required/>
      <Field label="Bid due" type="datetime-local" value={edit @draft.due} required/>
      <FormButtons save="Save" on.cancel={on.close()}/>
    </form>
  </dialog.AlertDialog>
}
