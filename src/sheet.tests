// Runs generated bid days against the real server, and against a plain model of the brief.
import calls { Seen }
import server/scenarios
import ../share/money { Money }
import ./allowances
import ./main { play }
import ./workbench { Workbench, empty_bid }

// There are few of each, so that random steps often meet.
type Company = acme | brook | crest
type Job = slab | membrane
type Amount = Int where 1 <= it <= 2

type Step =
  | choose(Company)
  | set_aside(Company)
  | reprice(Company, Amount)
  | allow(Job, Amount)
  | remove_allowance(Job)
  | acknowledge(Job)
  | sign

table includes(company: Company, job: Job) -> Bool {
  :acme  | :membrane => false
  :crest | :slab     => false
  _      | _         => true
}

// Prices and allowances are in the order of their cases. 0 stands for no allowance.
data Model {
  prices: List<Int> = [100, 100, 100],
  chosen: List<Bool> = [false, false, false],
  allowances: List<Int> = [0, 0],
  acknowledged: List<List<Int>> = [[], []],
  is_signed: Bool = false,
}

// What each company, and then the allowance, charges in a price that includes this job.
fn Model.charges(self, job: Job) -> List<Int> {
  Company.all.map(it => if @chosen[Int(it)] and includes(it, job) { @prices[Int(it)] } else { 0 })
    + [@allowances[Int(job)]]
}

fn Model.times_priced(self, job: Job) -> Int { @charges(job).count(price => price > 0) }

fn Model.is_open_overlap(self, job: Job) -> Bool {
  @times_priced(job) > 1 and @acknowledged[Int(job)] != @charges(job)
}

fn Model.total(self) -> Int {
  Company.all.sum(it => if @chosen[Int(it)] { @prices[Int(it)] } else { 0 }) + @allowances.sum()
}

// Returns whether the step is allowed.
fn Model.apply(edit self, step: Step) -> Bool {
  was = Job.all.map(job => @charges(job))
  match step {
    :choose(company) => @chosen[Int(company)] = true
    :set_aside(company) => @chosen[Int(company)] = false
    :reprice(company, amount) => @prices[Int(company)] = amount * 100
    :allow(job, amount) if @times_priced(job) == 0 => @allowances[Int(job)] = amount
    :remove_allowance(job) if @allowances[Int(job)] > 0 => @allowances[Int(job)] = 0
    :acknowledge(job) if @is_open_overlap(job) => @acknowledged[Int(job)] = @charges(job)
    :sign
      if not @is_signed
        and Job.all.all(job => @times_priced(job) > 0 and not @is_open_overlap(job)) =>
          @is_signed = true
    else => return false
  }

  if Job.all.map(job => @charges(job)) != was { @is_signed = false }
  true
}

fn send(step: Step, ann: Workbench, eve: Workbench) {
  match step {
    :choose(company) => ann.choose(company.name)
    :set_aside(company) => ann.choose(company.name, is_chosen: false)
    :reprice(company, amount) => ann.reprice(company.name, Money(amount * 100))
    :allow(job, amount) => ann.allow(job.name, Money(amount))
    :remove_allowance(job) =>
      ann.client.send(Server.allowances.remove(ann.id, Seen.of(ann.item(job.name))))
    :acknowledge(job) => ann.acknowledge(job.name)
    :sign => eve.sign()
  }
}

// The executive tries to sign after each step too, so that most changes meet a signature.
test "any bid day goes as the brief says" (steps: List<Step>) with scenarios {
  set_time_limit(3m)
  play(() => {
    ann = empty_bid()
    eve = ann.colleague("eve", :executive)
    ann.add_items("Everything", "slab\nmembrane")
    for company in Company.all {
      ann.add_quote(
        company.name,
        100,
        Job.all.filter(job => includes(company, job)).map(job => job.name),
      )
    }

    var model = Model {}
    for step in steps.flat_map(it => [copy it, Step.sign]) {
      expect model.apply(step) != (send(step, ann, eve) fails _)
      summary = ann.review().summary
      expect summary.total == Money(model.total())
        and summary.guesswork == Money(model.allowances.sum())
      expect summary.gaps == Job.all.count(job => model.times_priced(job) == 0)
      expect summary.overlaps == Job.all.count(job => model.is_open_overlap(job))
      expect (summary.status is :signed) == model.is_signed
    }
  })
}
