// The lines that the builder adds to a bid's cost.
import calls { Edit, Seen }
import server/backend { Tx, User }
import ../share/pricing { pricing_text, rate_text }
import ./changes
import ./shape
import ./sheet { Markup, MarkupRule, Sheet, is_same_name, max_markups, max_rates, tidy }
import ./state { State }

export mutation add(user: User, edit db: State, edit tx: Tx, bid_id: Text, rule: MarkupRule) {
  changes.edit_sheet(user, edit db, edit tx, bid_id, sheet => {
    "added {describe(add_markup(edit sheet, rule))}"
  })
}

export mutation update(
  user: User,
  edit db: State,
  edit tx: Tx,
  bid_id: Text,
  id: Int,
  change: Edit<MarkupRule>,
) -> MarkupRule {
  changes.edit_sheet_with_reply(user, edit db, edit tx, bid_id, sheet => {
    update_markup(edit sheet, id, change)
  })
}

// Puts a line just above the one whose id is `above`, or else as low as its kind allows.
export mutation move(user: User, edit db: State, edit tx: Tx, bid_id: Text, id: Int, above: Int?) {
  changes.edit_sheet(user, edit db, edit tx, bid_id, sheet => {
    move_markup(edit sheet, id, above)
  })
}

export mutation remove(user: User, edit db: State, edit tx: Tx, bid_id: Text, seen: Seen<Markup>) {
  changes.edit_sheet(user, edit db, edit tx, bid_id, sheet => {
    at = position_of(sheet.markups, seen.value.id)
    seen.check_unchanged(sheet.markups[at])
    "removed {describe(sheet.markups.remove(at).rule)}"
  })
}

// Returns the rule as it's saved.
fn add_markup(edit sheet: Sheet, typed: MarkupRule) -> MarkupRule {
  claim if succeeds { shape.keeps_shape(old sheet, sheet) }

  if sheet.markups.size >= max_markups {
    fail calls.invalid("A bid can have up to {max_markups} markups.")
  }

  id = sheet.new_id()
  markup = checked_markup(sheet.markups, id, typed)
  sheet.markups.insert(lowest_place(sheet.markups, markup), markup)
  markup.rule
}

// Returns the rule as it's saved, and the words for the history.
fn update_markup(edit sheet: Sheet, id: Int, change: Edit<MarkupRule>) -> (MarkupRule, Text) {
  claim if succeeds { shape.keeps_shape(old sheet, sheet) }

  at = position_of(sheet.markups, id)
  was = sheet.markups.remove(at)
  now = checked_markup(sheet.markups, id, change.over(was.rule))
  stays = now.is_of_total() == was.is_of_total()
  sheet.markups.insert(if stays { at } else { lowest_place(sheet.markups, now) }, now)
  (copy now.rule, describe_update(was.rule, now.rule))
}

// Returns the words for the history.
fn move_markup(edit sheet: Sheet, id: Int, above: Int?) -> Text {
  claim if succeeds { shape.keeps_shape(old sheet, sheet) }

  from = position_of(sheet.markups, id)
  moved = sheet.markups.remove(from)
  to = match above {
    some(other) if other == id => from
    some(other) => position_of(sheet.markups, other)
    none => lowest_place(sheet.markups, moved)
  }

  sheet.markups.insert(to, moved)
  if not shape.are_in_order(sheet.markups) {
    fail calls.invalid("A percent of the total has to stay below the other kinds.")
  }

  "moved {describe(moved.rule)} from line {from + 1} to line {to + 1}"
}

fn checked_markup(others: [Markup], id: Int, typed: MarkupRule) -> Markup {
  markup = Markup { id, rule: MarkupRule { ..typed, name: tidy(typed.name) } }
  if others.first_where(other => is_same_name(other.rule.name, markup.rule.name)) is some(twin) {
    fail calls.invalid("There's already a markup named “{twin.rule.name}”.")
  }

  rates = others.sum(other => other.rate()) + markup.rate()
  if rates > max_rates {
    fail calls.invalid(
      "That would take the rates together to {rate_text(rates)}. They can't pass {rate_text(max_rates)}."
    )
  }

  markup
}

fn position_of(markups: [Markup], id: Int) -> Int {
  markups.find_where(markup => markup.id == id)
    else fail calls.not_found("Someone has removed that markup.")
}

fn lowest_place(others: [Markup], markup: Markup) -> Int {
  if markup.is_of_total() { return others.size }
  others.find_where(other => other.is_of_total()) else others.size
}

fn describe(rule: MarkupRule) -> Text { "the markup “{rule.name}” ({pricing_text(rule.pricing)})" }

fn describe_update(was: MarkupRule, now: MarkupRule) -> Text {
  if now.pricing == was.pricing { return "renamed {describe(was)} to “{now.name}”" }
  renaming = if now.name == was.name { "" } else { ", and renamed it “{now.name}”" }
  (from, to) = (pricing_text(was.pricing), pricing_text(now.pricing))
  "changed the markup “{was.name}” from {from} to {to}{renaming}"
}
