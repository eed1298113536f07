// What the server saves, and the rules that it follows. Rows are held in memory, and each change is
// synced to a log on disk before the reply is sent.
import server/members
import server/private_rows { Private }
import server/saved_state
import server/store
import ../share/money { Money }
import ./bid { Bid }
import ./bid_rules
import ./roles { Role }
import ./shape
import ./sheet { Sheet }

pub type UserName = Text
  where not it.is_blank() and it.char_count() <= 100, "Enter a name of up to 100 characters."

// A cancellation is a change that canceled the bid's signature.
pub type EventKind = change | cancellation | signature | withdrawal | note

// A line of a bid's history. `by` is a user id, and `total` is what the bid came to afterward.
pub data Event { kind: EventKind, by: Text, at: Moment, text: Text, total: Money }

pub type State {
  // By user id. Show these to others, and not email addresses.
  pub names: store.Table<Text, UserName> = store.Table(),

  // The owner of each of these rows is its bid's id. Only access.stet opens one for a user.
  pub bids: store.Table<Text, Private<Bid>> = store.Table(),               // by id
  pub history: store.Table<(Text, Text), Private<Event>> = store.Table(),  // by bid and id
}

pub State is store.Tables

pub const database = saved_state.Database<State>.new()

// Users sign in with an email address that they've shown is theirs. Their session is in a cookie.
pub const store_options: saved_state.Options = saved_state.Options {
  members: members.Options {
    token_transport: :cookie,
    names: :confirmed_emails,
    top_role: Role.admin.rank(),  // So that an admin who leaves can be removed by another.
  },
}

pub State is saved_state.Stored {
  keeps_members = true
  keeps_jobs = true
  staff_role = Role.admin.rank()  // An export that takes `Staff` is only for admins.

  // This runs after every change, whichever mutation made it. If a rule is broken, nothing is
  // saved. Each `proved require` has the prover show that no mutation can break its rule.
  fn rules(before: State, after: State, edit tx: saved_state.Tx) {
    State { names, bids, history } = after
    role = roles.with_rank(tx.role)

    only_own_name = names.all_changes(before.names, (member_id, _, _) => member_id == tx.user_id)
    tx.guard_rule("only an admin can set someone else's name", only_own_name or role.may(:manage))

    by_estimator =
      every_bid(before, after, (was, now) => bid_rules.only_estimators_edit(was, now, role))
    kept_by_estimator = tx.keeps_rule("only an estimator changes a bid", by_estimator)
    proved require kept_by_estimator

    by_executive = every_bid(
      before,
      after,
      (was, now) => bid_rules.only_executives_sign(was, now, role, tx.user_id),
    )
    kept_by_executive = tx.keeps_rule("only an executive signs, in their own name", by_executive)
    proved require kept_by_executive

    is_canceled = every_bid(before, after, bid_rules.changes_cancel_signature)
    kept_is_canceled = tx.keeps_rule("a change to the terms cancels the signature", is_canceled)
    proved require kept_is_canceled

    is_signed_once = every_bid(before, after, bid_rules.revision_is_signed_once)
    kept_is_signed_once = tx.keeps_rule("a revision is signed at most once", is_signed_once)
    proved require kept_is_signed_once

    is_frozen = every_bid(before, after, bid_rules.archive_is_frozen)
    kept_is_frozen = tx.keeps_rule("an archived bid doesn't change", is_frozen)
    proved require kept_is_frozen

    has_new_ids = every_bid(before, after, (was, now) => {
      earlier = was else return true
      shape.reuses_no_id(earlier.sheet, now.sheet)
    })

    tx.guard_rule("an id is never used again", has_new_ids)

    marks_scopes = every_bid(before, after, (was, now) => {
      earlier = was else return true
      shape.counts_scope_changes(earlier.sheet, now.sheet)
    })

    tx.guard_rule("a change to a quote's items raises its scope revision", marks_scopes)

    is_recorded = bids.all_changes(before.bids, (id, _, _) => {
      history.count_under(id) > before.history.count_under(id)
    })

    kept_is_recorded = tx.keeps_rule("every change to a bid is in its history", is_recorded)
    proved require kept_is_recorded

    is_honest = history.all_changes(before.history, (_, was, now) => {
      was is none and opened(now)?.by == tx.user_id
    })

    kept_is_honest = tx.keeps_rule("people only add to the history, in their own name", is_honest)
    proved require kept_is_honest

    has_kind = every_event(before, after, (event, was, now) => {
      event.kind == bid_rules.kind_of_change(was, now)
    })

    kept_has_kind = tx.keeps_rule("the history says what kind of change it was", has_kind)
    proved require kept_has_kind

    has_total = every_event(before, after, (event, _, now) => {
      event.total == now.estimate().total() and event.at == tx.now
    })

    kept_has_total = tx.keeps_rule("the history has the new total and the time", has_total)
    proved require kept_has_total

    may_comment = every_event(before, after, (event, _, now) => {
      event.kind is not :note or (role is not :viewer and not now.is_archived)
    })

    kept_may_comment = tx.keeps_rule("no note is from a viewer, or on an archived bid", may_comment)
    proved require kept_may_comment
  }

  // This runs after every change too, and at a start on the rows that another release saved.
  fn invariants(before: State, after: State, edit checks: saved_state.Checks) {
    checks.guard_rule(
      "a sheet is within its limits",
      every_sheet(before, after, shape.is_within_limits),
    )
    checks.guard_rule(
      "a sheet's ids are distinct",
      every_sheet(before, after, shape.has_distinct_ids),
    )
    checks.guard_rule(
      "a quote includes listed work",
      every_sheet(before, after, shape.quotes_include_listed_work),
    )
    checks.guard_rule(
      "a trade lists an item once",
      every_sheet(before, after, shape.lists_work_once),
    )
    checks.guard_rule(
      "no two markups share a name",
      every_sheet(before, after, shape.names_markups_once),
    )
    checks.guard_rule(
      "the percents of the total come last",
      every_sheet(before, after, sheet => shape.are_in_order(sheet.markups)),
    )
  }
}

// Whether each bid that has changed passes `rule`, which is given the bid as it was and as it is
// now. One that has been deleted fails every rule.
fn every_bid(before: State, after: State, rule: fn(Bid?, Bid) -> Bool) -> Bool {
  after.bids.all_changes(before.bids, (_, was, now) => {
    opened(now) is some(changed) and rule(opened(was), changed)
  })
}

fn every_sheet(before: State, after: State, rule: fn(Sheet) -> Bool) -> Bool {
  after.bids.all_changes(
    before.bids,
    (_, _, now) => opened(now) is not some(changed) or rule(changed.sheet),
  )
}

// Whether each new line of history passes `rule`, which is also given its bid as it was and as it
// is now. One that doesn't belong to a bid fails every rule.
fn every_event(before: State, after: State, rule: fn(Event, Bid?, Bid) -> Bool) -> Bool {
  after.history.all_changes(before.history, ((bid_id, _), _, stored) => {
    stored?.owner == bid_id
      and opened(stored) is some(event)
      and opened(after.bids.get(bid_id)) is some(now)
      and rule(event, opened(before.bids.get(bid_id)), now)
  })
}

// The bid that's saved under this id. Only a claim can call this.
pub spec fn State.bid(self, id: Str) -> Bid? { opened(@bids.row(id)) }

fn opened<T: Copy + Owned>(stored: Private<T>?) -> T? {
  row = try stored
  row.read(private_rows.read_as(row.owner))
}
