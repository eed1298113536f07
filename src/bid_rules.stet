// How a saved bid may change. `State.rules` holds every change to these, whichever mutation made
// it. `was` is none for a new bid.
import ./bid { Bid }
import ./roles { Role }
import ./shape
import ./state { EventKind }

pub fn only_estimators_edit(was: Bid?, now: Bid, role: Role) -> Bool {
  earlier = was else return role.may(:estimate)
  role.may(:estimate)
    or (now.details == earlier.details
      and now.sheet == earlier.sheet
      and now.is_archived == earlier.is_archived)
}

pub fn only_executives_sign(was: Bid?, now: Bid, role: Role, user_id: Str) -> Bool {
  if now.signature == was?.signature { return true }
  match now.signature {
    some(signature) => role is :executive and signature.by == user_id
    none => role is :executive or was?.terms() != now.terms()
  }
}

pub fn changes_cancel_signature(was: Bid?, now: Bid) -> Bool {
  earlier = was else return now.signature is none
  if now.terms() == earlier.terms() { return now.revision >= earlier.revision }
  now.signature is none and now.revision > earlier.revision
}

// A signature is never replaced, and the revision goes up when it's lost. So each revision is
// signed at most once, and a late request can neither bring a signature back nor withdraw a newer
// one.
pub fn revision_is_signed_once(was: Bid?, now: Bid) -> Bool {
  earlier = was else return true
  if earlier.signature is none or now.signature == earlier.signature { return true }
  now.signature is none and now.revision > earlier.revision
}

pub fn archive_is_frozen(was: Bid?, now: Bid) -> Bool {
  earlier = was else return true
  not earlier.is_archived or now == Bid { ..earlier, is_archived: now.is_archived }
}

pub fn ids_are_new(was: Bid?, now: Bid) -> Bool {
  earlier = was else return true
  shape.reuses_no_id(earlier.sheet, now.sheet)
}

pub fn scope_changes_are_counted(was: Bid?, now: Bid) -> Bool {
  earlier = was else return true
  shape.counts_scope_changes(earlier.sheet, now.sheet)
}

// What a line of history has to call this change. The page goes by it to say why a signature is
// gone.
pub fn kind_of_change(was: Bid?, now: Bid) -> EventKind {
  earlier = was else return :change
  if now == earlier { return :note }
  match (earlier.signature, now.signature) {
    (none, some(_)) => :signature
    (some(_), none) => if now.terms() == earlier.terms() { :withdrawal } else { :cancellation }
    else => :change
  }
}
