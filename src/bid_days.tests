// Runs bid days against the real server, and against the plain model in day_model.tests.
import calls { Seen }
import random
import server/scenarios
import ../share/money { Money }
import ../share/pricing { Percent, Pricing, lump_sum }
import ./breakdown { TradeCost }
import ./day_model { Amount, Charge, Company, Heading, Job, Model, Step, Trade, rate_of }
import ./history
import ./main { play }
import ./overlaps
import ./review { Review, Status }
import ./signing
import ./workbench { Workbench, empty_bid }

// Ann estimates and Eve signs. `old_screen` is what they saw when they last took a `look`.
data Day { ann: Workbench, eve: Workbench, old_screen: Review, model: Model = Model {} }

// A day begins with a bid that's ready to sign, and two quotes that aren't chosen.
fn Day.new() -> Day {
  ann = empty_bid()
  var day = Day { ann, eve: ann.colleague("eve", :executive), old_screen: ann.review() }
  opening: List<Step> = [
    :list(:slab), :list(:membrane), :enter(:acme, :slab), :enter(:brook, :slab),
    :toggle(:brook, :membrane), :enter(:crest, :membrane), :choose(:acme), :allow(:membrane, 1),
    :look,
  ]

  for step in opening { expect day.try_step(step) }
  day
}

// Takes a step on the server and in the model, compares the two, and returns whether it was
// allowed.
fn Day.try_step(edit self, step: Step) -> Bool {
  if not @model.can_try(step) { return false }
  next = @model.after(step)
  expect (step, @send(step) fails calls.CallError { kind: :invalid | :forbidden | :not_found, .. })
    == (step, next is none)
  if next is some(model) { @model = model }

  shown = @ann.review()
  if step is :look { @old_screen = shown }
  compare_figures(shown, @model)
  compare_grid(shown, @model)
  compare_trades(shown, @model)
  lines = @ann.client.send(Server.history.latest(@ann.id, 3)).newest_first
  expect lines.map(it => (Text(it.kind.name), it.total))
    == @model.history.reversed()[..min(3, @model.history.size)]
      .map(((kind, total)) => (copy kind, Money.units(total)))
  next is not none
}

fn Day.send(self, step: Step) {
  (ann, eve, id) = (@ann, @eve, @ann.id)
  match step {
    :list(job) => ann.add_items(Trade.shell.name, job.name)
    :unlist(job) => ann.remove_item(job.name)
    :relabel(was, now) => ann.rename_item(was.name, now.name)
    :transfer(job, trade) => ann.move_item(job.name, trade.name)
    :enter(company, job) => ann.add_quote(company.name, 100, [job.name])
    :toggle(company, job) => ann.edit_quote(company.name, offer => {
      item_id = ann.item(job.name).id
      if offer.item_ids.has(item_id) {
        offer.item_ids.retain(it => it != item_id)
      } else {
        offer.item_ids.push(item_id)
      }
    })
    :reprice(company, amount) => ann.reprice(company.name, Money(amount * 100))
    :annotate(company) =>
      ann.edit_quote(company.name, offer => offer.notes = "Note {@model.history.size}")
    :discard(company) => ann.remove_quote(company.name)
    :choose(company) => ann.choose(company.name)
    :set_aside(company) => ann.choose(company.name, is_chosen: false)
    :swap(company) => ann.swap_in(company.name)
    :allow(job, amount) => ann.allow(job.name, Money(amount))
    :reguess(job, amount) => ann.reguess(job.name, Money(amount))
    :remove_allowance(job) => ann.remove_allowance(job.name)
    :acknowledge(job) => ann.acknowledge(job.name)
    :reopen(job) => ann.reopen(job.name)
    :mark_up(heading, charge) => ann.add_markup(heading.name, pricing_of(charge))
    :recharge(heading, charge) => ann.set_pricing(heading.name, pricing_of(charge))
    :retitle(was, now) => ann.edit_markup(was.name, rule => rule.name = now.name)
    :move_above(heading, other) => ann.move_markup(heading.name, above: other?.name)
    :remove_markup(heading) => ann.remove_markup(heading.name)
    :rename => ann.edit_details(details => details.project = "Library {@model.history.size}")
    :postpone => ann.edit_details(details => details.due += 1h)
    :archive => ann.archive()
    :restore => ann.archive(is_archived: false)
    :note => eve.client.send(Server.history.add_note(id, "Call me."))
    :sign => eve.sign()
    :withdraw => eve.withdraw()
    :look => {}
    :acknowledge_from_old_screen(job) => {
      item_id = ann.item(job.name).id
      seen = @old_screen.items.first_where(it => it.id == item_id) else panic("it was shown")
      ann.client.send(Server.overlaps.acknowledge(id, Seen.of(seen), "Credit to come"))
    }
    :sign_from_old_screen => eve.client.send(Server.signing.sign(id, Seen.of(@old_screen.proposal)))
    :withdraw_from_old_screen =>
      eve.client.send(Server.signing.withdraw(id, Seen.of(@old_screen.proposal)))
  }
}

table pricing_of(charge: Charge) -> Pricing {
  :blank               => lump_sum(none)
  :lump(amount)        => lump_sum(Money(amount))
  :of_subtotal(amount) => :of_subtotal(Percent.units(rate_of(amount)))
  :of_total(amount)    => :of_total(Percent.units(rate_of(amount)))
}

fn compare_figures(shown: Review, model: Model) {
  status: Status = if model.signing is :signed {
    :signed
  } else if model.is_ready() {
    :ready
  } else {
    :in_progress
  }

  expect shown.summary == review.Summary {
    status,
    total: Money.units(model.total_cents()),
    cost: Money(model.cost()),
    markup_sum: Money.units(model.markup_cents().sum()),
    quoted: Money(model.cost() - model.guesswork()),
    guesswork: Money(model.guesswork()),
    items: model.items.size,
    gaps: model.count("gap"),
    overlaps: model.count("overlap"),
    acknowledged: model.count("acknowledged"),
    unpriced: model.blanks(),
  }

  expect shown.markups.map(it => it.amount.units) == model.markup_cents()
  expect shown.markups.map(it => (Text(it.markup.rule.name), it.markup.rule.pricing))
    == model.markups.map(it => (Text(it.heading.name), pricing_of(it.charge)))
  expect shown.is_archived == model.is_archived
  expect (shown.signing, model.signing) is (:never_signed, :never_signed)
    | (:signed(_), :signed)
    | (:canceled(_), :canceled)
    | (:withdrawn(_), :withdrawn)
}

fn compare_trades(shown: Review, model: Model) {
  expect shown.items.map(it => Text(it.work.trade)) == model.items.map(it => Text(it.trade.name))
  for trade in Trade.all {
    (items, (own, shared)) = (model.items.filter(it => it.trade == trade), model.prices_in(trade))
    guesswork = Money(items.sum(it => it.allowance))
    cost = TradeCost { subtotal: Money(own) + guesswork, guesswork, shared: Money(shared) }
    expect shown.breakdown.trades.get(trade.name) == if items.is_empty() { none } else { cost }
  }

  expect shown.breakdown.shared_quotes.map(it => (copy it.company, it.price))
    == model.shared_quotes().map(it => (Text(it.company.name), Money(it.price)))
}

fn compare_grid(shown: Review, model: Model) {
  expect shown.items.map(it => "{it.work.name}: {it.coverage.name}")
    == model.items.map(it => "{it.job.name}: {model.coverage(it)}")
  expect shown.quotes.map(
    it => (
      Text(it.offer.company),
      it.is_chosen,
      shown.items.map(item => it.offer.item_ids.has(item.id)),
    )
  )
    == model.quotes.map(
      it => (Text(it.company.name), it.is_chosen, model.items.map(item => it.jobs.has(item.job)))
    )

  // An archived bid still shows its swaps, though they can't be made.
  restored = Model { ..model, is_archived: false }
  expect shown.swaps.map(
    it => (Text(it.offer.company), it.difference, shown.totals_after_swaps[it.quote_id].units)
  )
    == model.quotes.filter_map(it => {
      swapped = try restored.after(:swap(it.company))
      (Text(it.company.name), Money(swapped.cost() - model.cost()), swapped.total_cents())
    })

  expect shown.savings.map(it => (Text(it.offer.company), -it.difference))
    == model.quotes
      .filter_map(it => (Text(it.company.name), Money(try restored.saving(it.company))))
      .sorted_by(it => -it.1)
}

// On some days the executive tries to sign after each step too, so that most changes meet a
// signature.
test "any bid day goes as the brief says" (steps: List<Step>, is_eager: Bool) with scenarios {
  set_time_limit(3m)
  play(() => {
    var day = Day()
    for step in steps {
      _ = day.try_step(step)
      if is_eager { _ = day.try_step(:sign) }
    }
  })
}

// A generated day seldom disturbs an acknowledged overlap and then restores it. Here Acme and Brook
// overlap on the slab, and the acknowledgment is either saved before the edit, or sent after it
// from a screen that's older.
test "every edit, and its undoing, keeps or ends an acknowledgment as the rules say"
    with scenarios {
  set_time_limit(3m)
  edits: List<(Step, Step)> = [
    (:toggle(:acme, :flashing), :toggle(:acme, :flashing)),
    (:toggle(:brook, :membrane), :toggle(:brook, :membrane)),
    (:toggle(:brook, :slab), :toggle(:brook, :slab)),
    (:toggle(:crest, :slab), :toggle(:crest, :slab)),
    (:unlist(:membrane), :list(:membrane)),
    (:unlist(:flashing), :list(:flashing)),
    (:reprice(:brook, 2), :reprice(:brook, 1)),
    (:annotate(:brook), :annotate(:acme)),
  ]

  ((change, undo), is_set_aside, is_late) = (each(edits), each(true, false), each(true, false))
  play(() => {
    var day = Day()
    var steps: List<Step> = [:list(:flashing), :toggle(:crest, :flashing), :allow(:flashing, 1)]
    steps.append([:choose(:brook), :acknowledge(:membrane), :look])
    if not is_late { steps.push(:acknowledge(:slab)) }
    if is_set_aside { steps.append([:set_aside(:brook), :sign]) }
    steps.append([change, undo, :choose(:brook)])
    for step in steps { expect day.try_step(step) }
    _ = day.try_step(:acknowledge_from_old_screen(:slab))
    _ = day.try_step(:sign)
  })
}

fn every_kind_of_step(company: Company, job: Job, amount: Amount) -> List<Step> {
  (heading, other) = (Heading.all[Int(company)], Heading.all[Int(job)])
  charges: List<Charge> = [:lump(amount), :of_subtotal(amount), :of_total(amount), :blank]
  [
    :list(job),
    :unlist(job),
    :relabel(job, Job.all[(Int(job) + amount) % Job.all.size]),
    :transfer(job, Trade.all[Int(company)]),
    :enter(company, job),
    :toggle(company, job),
    :reprice(company, amount),
    :annotate(company),
    :discard(company),
    :choose(company),
    :set_aside(company),
    :swap(company),
    :allow(job, amount),
    :reguess(job, amount),
    :remove_allowance(job),
    :acknowledge(job),
    :reopen(job),
    :mark_up(heading, charges[Int(job)]),
    :recharge(heading, charges[(Int(job) + amount) % charges.size]),
    :retitle(heading, other),
    :move_above(heading, if other == heading { none } else { other }),
    :remove_markup(heading),
    :rename,
    :postpone,
    :archive,
    :restore,
    :note,
    :sign,
    :withdraw,
    :look,
    :acknowledge_from_old_screen(job),
    :sign_from_old_screen,
    :withdraw_from_old_screen,
  ]
}

// A generated day is short, and seldom gets as far as reopening an overlap. So this one favors
// whichever kind of step has been allowed least often, and fails unless it reaches them all, and a
// chosen quote for several trades. It runs for 360 turns, and on until it has.
test "a long day with every kind of step goes as the brief says" with scenarios {
  set_time_limit(3m)
  var rng = random.new(each(1, 2, 3, 4)), choices = List<(Int, Step)>()
  for company in Company.all {
    for job in Job.all {
      for kind, step in every_kind_of_step(company, job, 1 + rng.below(2)) {
        choices.push((kind, step))
      }
    }
  }

  play(() => {
    var day = Day(), times_allowed = every_kind_of_step(:acme, :slab, 1).map(_ => 0)
    var has_shared = false
    for turn in 0..1_000 {
      if turn >= 360 and has_shared and not times_allowed.has(0) { break }
      if turn % 6 == 0 { _ = day.try_step(:look) }  // so that the screen isn't always out of date
      rng.shuffle(edit choices)
      allowed =
        choices.filter(((_, it)) => day.model.can_try(it) and day.model.after(it) is not none)
      rarest = allowed.min_by(it => times_allowed[it.0]) else panic("Eve can always look")
      (kind, step) = if turn % 2 == 0 { rarest } else { choices[0] }
      if day.try_step(step) { times_allowed[kind] += 1 }
      if not day.model.shared_quotes().is_empty() { has_shared = true }
    }

    expect has_shared and not times_allowed.has(0)
  })
}
