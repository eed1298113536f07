// A plain model of one bid, written from SPEC.md and NOTES.md. It shares no code with the server.

// There are few of each, so that random steps often meet.
pub type Company = acme | brook | crest
pub type Job = slab | membrane | flashing
pub type Trade = shell | roof | site
pub type Amount = Int where 1 <= it <= 2
pub type Heading = fee | bond | trailer
pub type Charge = blank | lump(Amount) | of_subtotal(Amount) | of_total(Amount)

// In thousandths of a percent. The low rate needs rounding, and two high ones are just the limit.
pub fn rate_of(amount: Amount) -> Int {
  if amount == 1 { 12_345 } else { 37_500 }
}

// A quote is entered for one job and then grows or shrinks, as `toggle` puts a job in or takes it
// out. An item is listed in the first trade, `relabel` renames it, and `transfer` moves it to
// another. `annotate` changes a quote's notes. `look` opens the screen that someone later
// acknowledges, signs or withdraws from, however old it is.
pub type Step =
  | list(Job)
  | unlist(Job)
  | relabel(Job, Job)
  | transfer(Job, Trade)
  | enter(Company, Job)
  | toggle(Company, Job)
  | reprice(Company, Amount)
  | annotate(Company)
  | discard(Company)
  | choose(Company)
  | set_aside(Company)
  | swap(Company)
  | allow(Job, Amount)
  | reguess(Job, Amount)
  | remove_allowance(Job)
  | acknowledge(Job)
  | reopen(Job)
  | mark_up(Heading, Charge)
  | recharge(Heading, Charge)
  | retitle(Heading, Heading)
  | move_above(Heading, Heading?)
  | remove_markup(Heading)
  | rename
  | postpone
  | archive
  | restore
  | note
  | sign
  | withdraw
  | look
  | acknowledge_from_old_screen(Job)
  | sign_from_old_screen
  | withdraw_from_old_screen

// `serial` tells a quote from an earlier one of the same company's, which was discarded.
pub data Quote {
  company: Company,
  serial: Int,
  price: Int,
  jobs: List<Job>,
  is_chosen: Bool,
  notes: Int = 0,
}

// An allowance of 0 stands for none. `shown_as` is the item's name and trade on the old screen, and
// `shown_open` is the overlap that can still be acknowledged from there.
pub data Item {
  job: Job,
  trade: Trade = :shell,
  allowance: Int = 0,
  acknowledged: List<(Int, Int)> = [],
  has_lapsed: Bool = false,
  shown_as: (Job, Trade)? = none,
  shown_open: List<(Int, Int)> = [],
}

pub data Markup { heading: Heading, charge: Charge }

pub type Signing = never_signed | signed | canceled | withdrawn

// `history` has each line's kind and total in cents, oldest first.
pub data Model {
  items: List<Item> = [],
  quotes: List<Quote> = [],
  markups: List<Markup> = [],
  signing: Signing = :never_signed,
  is_archived: Bool = false,
  is_screen_current: Bool = true,
  history: List<(Text, Int)> = [("change", 0)],
}

// The serial and the price of each chosen quote that includes the item, and then its allowance.
fn Model.charges(self, item: Item) -> List<(Int, Int)> {
  pricing = @quotes.filter(it => it.is_chosen and it.jobs.has(item.job))
  var charges = pricing.map(it => (it.serial, it.price))
  if item.allowance > 0 { charges.push((0, item.allowance)) }
  charges
}

pub fn Model.coverage(self, item: Item) -> Text {
  charges = @charges(item)
  if charges.is_empty() { return "gap" }
  if charges.size == 1 {
    return if item.allowance > 0 { "allowance" } else { "quoted" }
  }

  if charges == item.acknowledged and not item.has_lapsed { "acknowledged" } else { "overlap" }
}

pub fn Model.count(self, coverage: Str) -> Int { @items.count(it => @coverage(it) == coverage) }

pub fn Model.blanks(self) -> Int { @markups.count(it => it.charge is :blank) }

pub fn Model.is_ready(self) -> Bool {
  @items.size > 0 and @count("gap") + @count("overlap") + @blanks() == 0
}

pub fn Model.guesswork(self) -> Int { @items.sum(it => it.allowance) }

pub fn Model.cost(self) -> Int { @chosen().sum(it => it.price) + @guesswork() }

// The prices of the chosen quotes that have work in this trade: those with no other, and the rest.
pub fn Model.prices_in(self, trade: Trade) -> (Int, Int) {
  inside = @chosen().filter(it => it.jobs.all(job => @item(job).trade == trade))
  across = @shared_quotes().filter(it => it.jobs.any(job => @item(job).trade == trade))
  (inside.sum(it => it.price), across.sum(it => it.price))
}

pub fn Model.shared_quotes(self) -> List<Quote> {
  @chosen().filter(it => it.jobs.any(job => @item(job).trade != @item(it.jobs[0]).trade))
}

pub fn Model.total_cents(self) -> Int { @cost() * 100 + @markup_cents().sum() }

pub fn Model.markup_cents(self) -> List<Int> {
  var cents = List<Int>(), rates_of_total = List<Int>()
  for markup in @markups {
    match markup.charge {
      :blank => cents.push(0)
      :lump(amount) => cents.push(amount * 100)
      :of_subtotal(amount) =>
        cents.push(rounded((@cost() * 100 + cents.sum()) * rate_of(amount), 100_000))
      :of_total(amount) => rates_of_total.push(rate_of(amount))
    }
  }

  others = @cost() * 100 + cents.sum()
  cents + rates_of_total.map(rate => rounded(others * rate, 100_000 - rates_of_total.sum()))
}

fn rounded(top: Int, bottom: Int) -> Int {
  top / bottom + (if top % bottom * 2 >= bottom { 1 } else { 0 })
}

fn Model.has_valid_markups(self) -> Bool {
  rates =
    @markups.sum(it => if it.charge is :of_subtotal(n) | :of_total(n) { rate_of(n) } else { 0 })
  rates <= 75_000
    and @markups == by_kind(@markups)
    and Heading.all.all(heading => @markups.count(it => it.heading == heading) <= 1)
}

fn by_kind(markups: [Markup]) -> List<Markup> { markups.sorted_by(it => it.charge is :of_total(_)) }

fn Model.chosen(self) -> List<Quote> { @quotes.filter(it => it.is_chosen) }

// What a signature says of the items.
fn Model.work(self) -> List<(Job, Trade, Int, List<(Int, Int)>, Text)> {
  @items.map(it => (it.job, it.trade, it.allowance, copy it.acknowledged, @coverage(it)))
}

// What swapping this quote in would save. It's none if that would take out something which could
// have gone by itself, with no new gap.
pub fn Model.saving(self, company: Company) -> Int? {
  swapped = try @after(:swap(company))
  set_aside = @chosen().filter(it => not swapped.quote(it.company).is_chosen)
  removed = @items.filter(it => it.allowance != swapped.item(it.job).allowance)
  drops = set_aside.map(it => Step.set_aside(it.company))
    + removed.map(it => Step.remove_allowance(it.job))
  if drops.any(drop => @after(drop)?.count("gap") == @count("gap")) { return none }
  if swapped.cost() < @cost() { @cost() - swapped.cost() } else { none }
}

fn Model.item(self, job: Job) -> edit Item {
  @items.first_where(it => it.job == job) else panic("it isn't listed")
}

fn Model.quote(self, company: Company) -> edit Quote {
  @quotes.first_where(it => it.company == company) else panic("they haven't quoted")
}

fn Model.line_of(self, heading: Heading) -> Int {
  @markups.find_where(it => it.heading == heading) else panic("there's no such markup")
}

// Whether what the step names is there to be named. Each company has one quote at a time, and
// no two trades list the same job.
pub fn Model.can_try(self, step: Step) -> Bool {
  (jobs, companies) = (@items.map(it => it.job), @quotes.map(it => it.company))
  headings = @markups.map(it => it.heading)
  match step {
    :list(job) => not jobs.has(job) or @item(job).trade == :shell
    :relabel(was, now) =>
      jobs.has(was) and (not jobs.has(now) or @item(now).trade == @item(was).trade)
    :enter(company, job) => jobs.has(job) and not companies.has(company)
    :toggle(company, job) => jobs.has(job) and companies.has(company)
    :reprice(company, _)
      | :annotate(company)
      | :discard(company)
      | :choose(company)
      | :set_aside(company)
      | :swap(company) => companies.has(company)
    :unlist(job)
      | :transfer(job, _)
      | :allow(job, _)
      | :reguess(job, _)
      | :remove_allowance(job)
      | :acknowledge(job)
      | :reopen(job) => jobs.has(job)
    :acknowledge_from_old_screen(job) => jobs.has(job) and @item(job).shown_as is not none
    :recharge(heading, _) | :retitle(heading, _) | :remove_markup(heading) => headings.has(heading)
    :move_above(heading, other) => headings.has(heading) and headings.has(other else heading)
    else => true
  }
}

// Returns none if the step is refused.
pub fn Model.after(self, step: Step) -> Model? {
  if @is_archived and step is not :archive | :restore | :look { return none }
  var next = copy self
  if not next.apply(step) or next.quotes.any(it => it.jobs.is_empty()) { return none }
  if not next.has_valid_markups() { return none }

  if step is :rename
      or next.work() != @work()
      or next.chosen() != @chosen()
      or next.markups != @markups {
    next.is_screen_current = false
    if @signing is :signed { next.signing = :canceled }
  }

  if step is :rename | :postpone | :note or (step is not :look and next != self) {
    kind = if step is :note { "note" } else { kind_of(@signing, next.signing) }
    next.history.push((kind, next.total_cents()))
  }

  next
}

table kind_of(was: Signing, now: Signing) -> Text {
  :signed | :canceled  => "cancellation"
  :signed | :withdrawn => "withdrawal"
  :signed | _          => "change"
  _       | :signed    => "signature"
  _       | _          => "change"
}

fn Model.apply(edit self, step: Step) -> Bool {
  match step {
    :list(job) if @items.all(it => it.job != job) => @place(Item { job })
    :unlist(job) => {
      for company in @quotes.filter(it => it.jobs.has(job)).map(it => it.company) {
        @lapse(company)
      }

      @items.retain(it => it.job != job)
      for edit quote in @quotes { quote.jobs.retain(it => it != job) }
    }
    :relabel(was, now) if was == now or @items.all(it => it.job != now) => {
      @item(was).job = now
      for edit quote in @quotes {
        quote.jobs = Job.all.filter(it => if it == now {
          quote.jobs.has(was)
        } else {
          it != was and quote.jobs.has(it)
        })
      }
    }
    :transfer(job, trade) => if @item(job).trade != trade {
      moved = Item { ..@item(job), trade }
      @items.retain(it => it.job != job)
      @place(moved)
    }
    :enter(company, job) => @quotes.push(Quote {
      company,
      serial: @history.size,
      price: 100,
      jobs: [job],
      is_chosen: false,
    })
    :toggle(company, job) => {
      jobs = Job.all.filter(it => @quote(company).jobs.has(it) != (it == job))
      @quote(company).jobs = jobs
      @lapse(company)
    }
    :reprice(company, amount) => @quote(company).price = amount * 100
    :annotate(company) => @quote(company).notes += 1
    :discard(company) => @quotes.retain(it => it.company != company)
    :choose(company) => @quote(company).is_chosen = true
    :set_aside(company) => @quote(company).is_chosen = false
    :swap(company) => return @swap_in(company)
    :allow(job, amount) if @coverage(@item(job)) == "gap" => @item(job).allowance = amount
    :reguess(job, amount) if @item(job).allowance > 0 => @item(job).allowance = amount
    :remove_allowance(job) if @item(job).allowance > 0 => @item(job).allowance = 0
    :acknowledge(job) if @coverage(@item(job)) == "overlap" => {
      charges = @charges(@item(job))
      @item(job).acknowledged = charges
      @item(job).has_lapsed = false
    }
    :acknowledge_from_old_screen(job) => {
      item = copy @item(job)
      return item.shown_as == (job, item.trade)
        and item.shown_open == @charges(item)
        and @apply(:acknowledge(job))
    }
    :reopen(job) if @coverage(@item(job)) == "acknowledged" => @item(job).acknowledged = []
    :mark_up(heading, charge) => @markups = by_kind(@markups + [Markup { heading, charge }])
    :recharge(heading, charge) => {
      at = @line_of(heading)
      if (charge is :of_total(_)) != (@markups[at].charge is :of_total(_)) {
        return @apply(:remove_markup(heading)) and @apply(:mark_up(heading, charge))
      }

      @markups[at].charge = charge
    }
    :retitle(was, now) => @markups[@line_of(was)].heading = now
    :move_above(heading, none) => {
      moved = @markups.remove(@line_of(heading))
      return @apply(:mark_up(heading, moved.charge))
    }
    :move_above(heading, some(other)) => if other != heading {
      moved = @markups.remove(@line_of(heading))
      @markups.insert(@line_of(other), moved)
    }
    :remove_markup(heading) => @markups.retain(it => it.heading != heading)
    :archive => @is_archived = true
    :restore => @is_archived = false
    :look => {
      @is_screen_current = true
      @items = @items.map(it => Item {
        ..it,
        shown_as: (it.job, it.trade),
        shown_open: if @coverage(it) == "overlap" { @charges(it) } else { [] },
      })
    }
    :sign_from_old_screen | :withdraw_from_old_screen if not @is_screen_current => return false
    :sign | :sign_from_old_screen if @is_ready() and @signing is not :signed => @signing = :signed
    :withdraw | :withdraw_from_old_screen if @signing is :signed => {
      @signing = :withdrawn
      @is_screen_current = false
    }
    else => return step is :rename | :postpone | :note
  }

  true
}

// An item goes last in its trade, and a new trade goes last of all.
fn Model.place(edit self, item: Item) {
  items = @items + [copy item]
  @items = items.sorted_by(it => items.find_where(first => first.trade == it.trade) else 0)
}

// This company's quote has gained or lost an item, whether or not it's chosen.
fn Model.lapse(edit self, company: Company) {
  serial = @quote(company).serial
  for edit item in @items {
    if item.acknowledged.any(it => it.0 == serial) { item.has_lapsed = true }
    if item.shown_open.any(it => it.0 == serial) { item.shown_open = [] }
  }
}

// Returns false if the quote is chosen already, or would replace nothing.
fn Model.swap_in(edit self, company: Company) -> Bool {
  (newcomer, cost) = (copy @quote(company), @cost())
  for edit quote in @quotes {
    if quote.jobs.all(job => newcomer.jobs.has(job)) { quote.is_chosen = false }
  }

  for job in newcomer.jobs { @item(job).allowance = 0 }
  if newcomer.is_chosen or @cost() == cost { return false }
  @quote(company).is_chosen = true
  true
}
