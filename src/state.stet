// What the server saves, and the rules that it follows. Rows are held in memory, and each change is
// synced to a log on disk before the reply is sent.
import server/members
import server/private_rows { Private }
import server/saved_state
import server/store
import ../share/money { Money }
import ./bid { Bid }
import ./bid_rules
import ./roles { Role }
import ./shape
import ./sheet { Sheet }

pub type UserName = Text
  where not it.is_blank() and it.char_count() <= 100, "Enter a name of up to 100 characters."

// A cancellation is a change that canceled the bid's signature.
pub type EventKind = change | cancellation | signature | withdrawal | note

// A line of a bid's history. `by` is a user id, and `total` is what the bid came to afterward.
pub data Event { kind: EventKind, by: Text, at: Moment, text: Text, total: Money }

pub type State {
  // By user id. Show these to others, and not email addresses.
  pub names: store.Table<Text, UserName> = store.Table(),

  // The owner of each of these rows is its bid's id. Only access.stet opens one for a user.
  pub bids: store.Table<Text, Private<Bid>> = store.Table(),               // by id
  pub history: store.Table<(Text, Text), Private<Event>> = store.Table(),  // by bid and id
}

pub State is store.Tables

pub const database = saved_state.Database<State>.new()

// Users sign in with an email address that they've shown is theirs. Their session is in a cookie.
pub const store_options: saved_state.Options = saved_state.Options {
  members: members.Options {
    token_transport: :cookie,
    names: :confirmed_emails,
    top_role: Role.admin.rank(),  // So that an admin who leaves can be removed by another.
  },
}

pub State is saved_state.Stored {
  keeps_members = true
  keeps_jobs = true
  staff_role = Role.admin.rank()  // An export that takes `Staff` is only for admins.

  // This runs after every change, whichever mutation made it. If a rule is broken, nothing is
  // saved. `guard_rule` only does that. `keeps_rule` does too, and the `proved require` after it
  // has the prover show that no mutation can break the rule.
  //
  // Those two lines have to be written out each time. A `proved require` never runs, so the call
  // can't be inside it. Nor can it go in a helper, since only here is it proved of what each
  // mutation does. There it would have to hold for any two States at all.
  fn rules(before: State, after: State, edit tx: saved_state.Tx) {
    State { names, bids, history } = after  // A new table won't compile until it's listed here.
    role = roles.with_rank(tx.role)

    only_own_name = names.all_changes(before.names, (member_id, _, _) => member_id == tx.user_id)
    tx.guard_rule("only an admin can set someone else's name", only_own_name or role.may(:manage))

    only_estimators_edit = tx.keeps_rule(
      "only an estimator changes a bid",
      every_bid(before, after, (was, now) => bid_rules.only_estimators_edit(was, now, role)),
    )
    proved require only_estimators_edit

    only_executives_sign = tx.keeps_rule(
      "only an executive signs, in their own name",
      every_bid(
        before,
        after,
        (was, now) => bid_rules.only_executives_sign(was, now, role, tx.user_id),
      ),
    )
    proved require only_executives_sign

    changes_cancel_signature = tx.keeps_rule(
      "a change to the terms cancels the signature",
      every_bid(before, after, bid_rules.changes_cancel_signature),
    )
    proved require changes_cancel_signature

    revision_is_signed_once = tx.keeps_rule(
      "a revision is signed at most once",
      every_bid(before, after, bid_rules.revision_is_signed_once),
    )
    proved require revision_is_signed_once

    archive_is_frozen = tx.keeps_rule(
      "an archived bid doesn't change",
      every_bid(before, after, bid_rules.archive_is_frozen),
    )
    proved require archive_is_frozen

    // These two are only guarded here. `changes.revise` has each edit prove them, in `keeps_shape`.
    tx.guard_rule("an id is never used again", every_bid(before, after, bid_rules.ids_are_new))
    tx.guard_rule(
      "a change to a quote's items raises its scope revision",
      every_bid(before, after, bid_rules.scope_changes_are_counted),
    )

    changes_are_recorded = tx.keeps_rule(
      "every change to a bid is in its history",
      bids.all_changes(before.bids, (id, _, _) => {
        history.count_under(id) > before.history.count_under(id)
      }),
    )
    proved require changes_are_recorded

    history_is_only_added_to = tx.keeps_rule(
      "people only add to the history, in their own name",
      history.all_changes(before.history, (_, was, now) => {
        was is none and opened(now)?.by == tx.user_id
      }),
    )
    proved require history_is_only_added_to

    history_has_the_kind = tx.keeps_rule(
      "the history says what kind of change it was",
      every_event(before, after, (event, was, now) => {
        event.kind == bid_rules.kind_of_change(was, now)
      }),
    )
    proved require history_has_the_kind

    history_has_total_and_time = tx.keeps_rule(
      "the history has the new total and the time",
      every_event(before, after, (event, _, now) => {
        event.total == now.estimate().total() and event.at == tx.now
      }),
    )
    proved require history_has_total_and_time

    notes_are_allowed = tx.keeps_rule(
      "no note is from a viewer, or on an archived bid",
      every_event(before, after, (event, _, now) => {
        event.kind is not :note or (role is not :viewer and not now.is_archived)
      }),
    )
    proved require notes_are_allowed
  }

  // This runs after every change too, and at a start on the rows that another release saved.
  fn invariants(before: State, after: State, edit checks: saved_state.Checks) {
    checks.guard_rule(
      "a sheet is within its limits",
      every_sheet(before, after, shape.is_within_limits),
    )
    checks.guard_rule(
      "a sheet's ids are distinct",
      every_sheet(before, after, shape.has_distinct_ids),
    )
    checks.guard_rule(
      "a quote includes listed work",
      every_sheet(before, after, shape.quotes_include_listed_work),
    )
    checks.guard_rule(
      "a trade lists an item once",
      every_sheet(before, after, shape.lists_work_once),
    )
    checks.guard_rule(
      "no two markups share a name",
      every_sheet(before, after, shape.names_markups_once),
    )
    checks.guard_rule(
      "the percents of the total come last",
      every_sheet(before, after, sheet => shape.are_in_order(sheet.markups)),
    )
  }
}

// Whether each bid that has changed passes `rule`, which is given the bid as it was and as it is
// now. One that has been deleted fails every rule.
fn every_bid(before: State, after: State, rule: fn(Bid?, Bid) -> Bool) -> Bool {
  after.bids.all_changes(before.bids, (_, was, now) => {
    opened(now) is some(changed) and rule(opened(was), changed)
  })
}

fn every_sheet(before: State, after: State, rule: fn(Sheet) -> Bool) -> Bool {
  after.bids.all_changes(
    before.bids,
    (_, _, now) => opened(now) is not some(changed) or rule(changed.sheet),
  )
}

// Whether each new line of history passes `rule`, which is also given its bid as it was and as it
// is now. One that doesn't belong to a bid fails every rule.
fn every_event(before: State, after: State, rule: fn(Event, Bid?, Bid) -> Bool) -> Bool {
  after.history.all_changes(before.history, ((bid_id, _), _, stored) => {
    stored?.owner == bid_id
      and opened(stored) is some(event)
      and opened(after.bids.get(bid_id)) is some(now)
      and rule(event, opened(before.bids.get(bid_id)), now)
  })
}

// The bid that's saved under this id. Only a claim can call this.
pub spec fn State.bid(self, id: Str) -> Bid? { opened(@bids.row(id)) }

fn opened<T: Copy + Owned>(stored: Private<T>?) -> T? {
  row = try stored
  row.read(private_rows.read_as(row.owner))
}
