// The question that comes before a one-click change to a signed bid.
import widgets/dialog
import ../../src/review { Review }

// One stray click shouldn't undo a signature, so this asks first if the bid has one.
pub fn may_cancel_signature(bid: Review) -> Bool {
  :signed(stamp) = bid.signing else return true
  detail = "This changes what {stamp.person} signed, so the bid will have to be signed again."
  await dialog.confirm(
    "Cancel the signature?",
    detail,
    accept: "Make the change",
    decline: "Leave it signed",
    is_destructive: true,
  )
}
