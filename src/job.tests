// Random jobs are run beside a plain model, which is written from SPEC.md and NOTES.md and calls
// none of the code. It keeps a ticket for each time that a step is sold, with the repairs on it.
import random
import ./board
import ./lines { StepKind }
import ./requests { NewPart }

// ## The model

// Once it's worked, and one of these repairs may start, only the shop may tear it up.
data Ticket { repairs: List<Int>, is_worked: Bool }

data ModelStep {
  kind: StepKind,
  cents: Int,
  is_in_effect: Bool = false,  // For a finishing step, that it's still to come.
  times_done: Int = 0,
  tickets: List<Ticket> = [],
}

data ModelRepair {
  steps: List<Int>,
  needs: List<Int>,
  part_cents: Int,
  is_part_here: Bool,
  status: Status,
  return_fee: Int,
  is_ordered: Bool = false,
  is_fitted: Bool = false,
  sunk_cents: Int = 0,  // What the shop has put into the part, and would ask for on a stop.
}

data Model {
  steps: Map<Int, ModelStep> = Map(),
  repairs: Map<Int, ModelRepair> = Map(),
  ceiling: Int? = none,
  accepted_total: Int = 0,
}

// Whether a repair that this one depends on, however indirectly, has one of these statuses.
fn Model.needs_any(self, number: Int, statuses: [Status]) -> Bool {
  @repairs[number].needs.any(other => {
    statuses.has(@repairs[other].status) or @needs_any(other, statuses)
  })
}

fn Model.needs(self, number: Int, other: Int) -> Bool {
  @repairs[number].needs.any(each => each == other or @needs(each, other))
}

// Whether this repair, and so any that depends on it, will never be done.
fn Model.will_never_be_done(self, number: Int) -> Bool {
  @repairs[number].status is :withdrawn | :stopped or @needs_any(number, [:withdrawn, :stopped])
}

fn Model.is_blocked(self, number: Int) -> Bool {
  @needs_any(number, [:declined, :withdrawn, :stopped])
}

fn Model.may_start(self, number: Int) -> Bool {
  @repairs[number].status == :approved and not @needs_any(number, [:proposed])
}

fn Model.awaiting_consent(self) -> List<Int> {
  @repairs.keys().filter(number => @repairs[number].status == :proposed and not @is_blocked(number))
}

fn Model.is_consistent(self) -> Bool {
  @repairs.all((number, repair) => {
    repair.status is not :approved | :finished or not @is_blocked(number)
  })
}

fn Model.is_waiting_for(self, step: Int) -> Bool {
  @repairs.any((_, repair) => repair.status == :approved and repair.steps.has(step))
}

// The worked tickets that the shop could bill if the customer were never heard from again.
fn Model.safe_tickets(self, step: Int) -> Int {
  @steps[step].tickets.count(ticket => {
    ticket.is_worked and ticket.repairs.any(repair => not @needs_any(repair, [:proposed]))
  })
}

fn Model.total(self) -> Int {
  var total = 0
  for _, step in @steps { total += step.cents * step.tickets.size }
  for _, repair in @repairs {
    if repair.status is :approved | :finished { total += repair.part_cents }
    if repair.status == :stopped { total += repair.sunk_cents }
  }

  total
}

fn Model.drop(edit self, number: Int, status: Status) {
  @repairs[number].status = status
  for step in copy @repairs[number].steps {
    for edit ticket in @steps[step].tickets { ticket.repairs.retain(each => each != number) }
    @steps[step].tickets.retain(ticket => not ticket.repairs.is_empty())
  }
}

// A repair that may start stays on its worked tickets for good, and comes off the rest.
fn Model.stop(edit self, number: Int, may_start: Bool) {
  @repairs[number].status = :stopped
  if not may_start { @repairs[number].sunk_cents = 0 }
  for step in copy @repairs[number].steps {
    for edit ticket in @steps[step].tickets {
      if not (may_start and ticket.is_worked) { ticket.repairs.retain(each => each != number) }
    }

    @steps[step].tickets.retain(ticket => not ticket.repairs.is_empty())
  }
}

// Returns the model after a choice, or none if the rules refuse it.
fn Model.after_choice(self, choice: Choice) -> Model? {
  Choice { approve, decline, stop } = choice
  if approve.any(number => decline.has(number)) { return none }
  if (approve + decline).any(
    number => @repairs[number].status is :finished | :withdrawn | :stopped
  ) {
    return none
  }

  if stop.any(number => (approve + decline).has(number) or @repairs[number].status != :approved) {
    return none
  }

  if decline.any(number => @repairs[number].sunk_cents > 0) { return none }

  var next = copy self
  newly_approved = Set.of(approve).keys().filter(number => @repairs[number].status != :approved)
  for number, step in @steps {
    newcomers = newly_approved.filter(repair => @repairs[repair].steps.has(number))
    if newcomers.is_empty() { continue }

    edit tickets = next.steps[number].tickets
    can_join = not tickets.is_empty() and (step.is_in_effect or @is_waiting_for(number))
    if can_join {
      tickets[tickets.size - 1].repairs.extend(newcomers)
    } else {
      tickets.push(Ticket { repairs: newcomers, is_worked: step.is_in_effect })
    }
  }

  for number in newly_approved { next.repairs[number].status = :approved }
  for number in decline { next.drop(number, :declined) }
  for number in stop { next.stop(number, @may_start(number)) }

  strands_work = @steps.any((number, _) => next.safe_tickets(number) < @safe_tickets(number))
  if strands_work or not next.is_consistent() { none } else { next }
}

fn Model.do_step(edit self, number: Int) -> Bool {
  step = copy @steps[number]
  is_allowed = if step.kind == :finishing {
    step.is_in_effect
  } else {
    not step.is_in_effect and @repairs.any((each, repair) => {
      repair.status == :approved and repair.steps.has(number) and not @needs_any(each, [:proposed])
    })
  }

  if is_allowed {
    @steps[number].is_in_effect = step.kind != :finishing
    @steps[number].times_done += 1

    // A finishing step is done only for the repairs that are finished, and holds no other.
    for edit ticket in @steps[number].tickets { ticket.is_worked = step.kind != :finishing }
  }

  is_allowed
}

fn Model.close_step(edit self, number: Int) -> Bool {
  edit step = @steps[number]
  if step.kind != :access or not step.is_in_effect { return false }
  step.is_in_effect = false
  true
}

fn Model.order_part(edit self, number: Int) -> Bool {
  if not @may_start(number) { return false }
  edit repair = @repairs[number]
  if repair.is_part_here or repair.is_ordered { return false }
  repair.is_ordered = true
  repair.sunk_cents = repair.return_fee
  true
}

fn Model.fit_part(edit self, number: Int) -> Bool {
  if not @may_start(number) { return false }
  edit repair = @repairs[number]
  if not repair.is_part_here or repair.is_fitted { return false }
  repair.is_fitted = true
  repair.sunk_cents = repair.part_cents
  true
}

fn Model.finish(edit self, number: Int) -> Bool {
  repair = copy @repairs[number]
  if repair.status != :approved or not repair.is_part_here { return false }
  if @needs_any(number, [:proposed, :approved]) { return false }
  if repair.steps.any(step => @steps[step].kind != :finishing and not @steps[step].is_in_effect) {
    return false
  }

  @repairs[number].status = :finished
  for step in repair.steps { @steps[step].is_in_effect = true }
  true
}

// Whether a technician who's left alone with the laptop could finish a repair, or has to wrap up.
fn Model.awaits_work(self) -> Bool {
  has_to_wrap_up = @steps.any((number, step) => {
    step.is_in_effect
      and (step.kind == :finishing or (step.kind == :access and not @is_waiting_for(number)))
  })

  var trial = copy self
  for number in @steps.keys() { _ = trial.do_step(number) }
  for number in @repairs.keys() {
    if trial.finish(number) { return true }
  }

  has_to_wrap_up
}

fn Model.withdraw(edit self, number: Int, is_manager: Bool) -> Bool {
  status = @repairs[number].status
  if status is :withdrawn | :stopped or (status == :finished and not is_manager) { return false }
  var next = copy self
  next.drop(number, :withdrawn)
  if not next.is_consistent() { return false }
  if @repairs.any((other, repair) => repair.status == :proposed and @needs(other, number)) {
    return false
  }

  for step in @repairs[number].steps {
    is_needed = next.repairs.any((_, other) => other.status == :finished and other.steps.has(step))
    if @steps[step].kind == :finishing and not is_needed { next.steps[step].is_in_effect = false }
  }

  self = next
  true
}

// ## Making each change to both the job and the model

type Run { rng: random.Rng, job: Job = Job(), model: Model = Model {} }

pub fn succeeded(action: fn() fails error.Error) -> Bool {
  action() catch _ { return false }
  true
}

// Up to `most` numbers from 1 to `count`, which may repeat.
fn Run.some_of(edit self, count: Int, most: Int) -> List<Int> {
  var numbers = List<Int>()
  if count == 0 { return numbers }
  for _ in 0..@rng.below(most + 1) { numbers.push(@rng.below(count) + 1) }
  numbers
}

fn Run.add_step(edit self) {
  (number, kind, cents) = (@model.steps.size + 1, StepKind.all[@rng.below(3)], @rng.below(1000))
  @job.add_step(NewStep { name: "step {number}", kind, cents })
  @model.steps[number] = ModelStep { kind, cents }
}

fn Run.add_repair(edit self, also_needs: [Int] = []) {
  steps = @some_of(@model.steps.size, 2) + [@rng.below(@model.steps.size) + 1]
  wanted = also_needs + if @rng.below(3) == 0 { @some_of(@model.repairs.size, 2) } else { [] }
  (part_cents, is_part_here) = (@rng.below(1000), @rng.below(2) == 0)
  return_fee = [0, part_cents / 3, part_cents][part_cents % 3]
  part = NewPart {
    name: "part",
    cents: part_cents,
    return_fee_cents: return_fee,
    is_in_stock: is_part_here,
  }

  // If it's refused, it's listed without the prerequisites that are in the way.
  needs = wanted.filter(number => not @model.will_never_be_done(number))
  if needs != wanted {
    expect not succeeded(() => @job.add_repair(NewRepair {
      title: "repair",
      steps,
      depends_on: wanted,
      part,
    }))
  }

  @job.add_repair(NewRepair { title: "repair", steps, depends_on: needs, part })

  repair = ModelRepair { steps, needs, part_cents, is_part_here, status: :proposed, return_fee }
  @model.repairs[@model.repairs.size + 1] = repair
}

fn Run.decide(edit self, choice: Choice, new_ceiling: Int? = none) {
  var next = @model.after_choice(choice) else {
    expect not succeeded(() => _ = @job.quote(choice))
    return
  }

  next.accepted_total = next.total()
  next.ceiling = new_ceiling else next.ceiling
  is_allowed = next.total() <= (next.ceiling else Int.max_value())
  expect succeeded(() => @job.decide(choice, next.total(), new_ceiling)) == is_allowed
  if not is_allowed { return }

  if choice.approve.is_empty() { expect next.total() <= @model.total() }
  @model = next
}

// Whatever the model says, closing a step makes no approval easier or harder to take back, and a
// stop no cheaper or dearer.
fn Run.close_step(edit self, number: Int) {
  (before, to_stop) = (declinable(@job), price_to_stop_all(@job))
  expect succeeded(() => @job.close_step(number)) == @model.close_step(number)
  expect declinable(@job) == before and price_to_stop_all(@job) == to_stop
}

fn Run.withdraw(edit self, number: Int, is_manager: Bool = false) {
  before = @model.total()
  expect succeeded(() => @job.withdraw_repair(number, is_manager))
    == @model.withdraw(number, is_manager)
  expect pricing.total(@job.steps, @job.repairs) == @model.total() and @model.total() <= before
}

fn Run.do_step(edit self, number: Int) {
  expect succeeded(() => @job.do_step(number)) == @model.do_step(number)
}

fn Run.do_every_step(edit self) {
  for step in 1..=@model.steps.size { @do_step(step) }
}

fn Run.order_part(edit self, number: Int) {
  expect succeeded(() => @job.order_part(number)) == @model.order_part(number)
}

fn Run.receive_part(edit self, number: Int) {
  @job.receive_part(number)
  @model.repairs[number].is_part_here = true
}

fn Run.fit_part(edit self, number: Int) {
  expect succeeded(() => @job.fit_part(number)) == @model.fit_part(number)
}

fn Run.finish(edit self, number: Int) {
  expect succeeded(() => @job.finish_repair(number)) == @model.finish(number)
}

fn Run.receive_and_finish(edit self, number: Int) {
  @receive_part(number)
  @finish(number)
}

// Finishes every repair that can be, and closes up, so that the next approval is a late one.
fn Run.catch_up(edit self) {
  for number in 1..=@model.repairs.size {
    @do_every_step()
    @receive_and_finish(number)
  }

  @do_every_step()
  for step in 1..=@model.steps.size { @close_step(step) }
}

// From any state, the shop can drop what's unanswered, finish the rest and close up.
fn Run.wrap_up(edit self) {
  for number in reverse 1..@model.repairs.size + 1 {
    if @model.repairs[number].status == :proposed or @model.needs_any(number, [:proposed]) {
      @withdraw(number)
    }
  }

  @catch_up()
}

// ## Choosing what happens next

// Returns one of these actions, each as often as its weight says.
fn Run.pick<T: Plain>(edit self, actions: [T], weight: fn(T) -> Size) -> T {
  lots = actions.flat_map(action => List.filled(weight(action), action))
  lots[@rng.below(lots.size)]
}

table Action   | weight: Size {
  list_repair  | 2
  decide       | 4
  set_ceiling  | 1
  receive_part | 4
  do_step      | 12
  close_step   | 5
  finish       | 10
  catch_up     | 1
  withdraw     | 1
}

fn Run.act(edit self) {
  count = @model.repairs.size
  (step, repair) = (@rng.below(@model.steps.size) + 1, @rng.below(count) + 1)
  match @pick(Action.all, action => action.weight) {
    :list_repair => @add_repair()
    :decide => @decide(Choice { approve: @some_of(count, 2), decline: @some_of(count, 1) })
    :set_ceiling => @decide(Choice {}, new_ceiling: @rng.below(12_000))
    :receive_part => @receive_part(repair)
    :do_step => @do_step(step)
    :close_step => @close_step(step)
    :finish => @finish(repair)
    :catch_up => @catch_up()
    :withdraw => @withdraw(repair)
  }
}

// What a run may add to those actions, and in one turn of how many. These have runs of their own,
// since they leave few repairs to be approved late.
table Theme  | one_in: Int {
  write_offs | 20
  mistakes   | 3
  stops      | 3
}

// The first of these themes that's drawn gets the turn.
fn Run.take_turn(edit self, themes: [Theme]) {
  for theme in themes {
    if @rng.below(theme.one_in) > 0 { continue }
    return match theme {
      :write_offs => @write_off()
      :mistakes => @act_around_mistakes()
      :stops => @act_around_stops()
    }
  }

  @act()
}

// Approves a new repair that needs another, does every step, and withdraws whatever may start.
fn Run.write_off(edit self) {
  @add_repair([@rng.below(@model.repairs.size) + 1])
  @decide(Choice { approve: [@model.repairs.size] })
  @do_every_step()
  for number in reverse 1..@model.repairs.size + 1 {
    if @model.repairs[number].status == :approved and not @model.needs_any(number, [:proposed]) {
      @withdraw(number)
    }
  }
}

table MistakeAction  | weight: Size {
  approve_new_repair | 1
  finish_most        | 1
  withdraw           | 1
}

fn Run.act_around_mistakes(edit self) {
  count = @model.repairs.size
  match @pick(MistakeAction.all, action => action.weight) {
    :approve_new_repair => {
      @add_repair()
      @decide(Choice { approve: [count + 1] })
    }
    :finish_most => {
      @do_every_step()
      for number in approved(@job) {
        if @rng.below(3) > 0 { @receive_and_finish(number) }
      }
    }
    :withdraw => {
      // It's mostly a finished repair, and mostly a manager who asks.
      finished = @model.repairs.keys().filter(number => @model.repairs[number].status == :finished)
      choices = finished + [@rng.below(count) + 1]
      @withdraw(choices[@rng.below(choices.size)], is_manager: @rng.below(8) > 0)
    }
  }
}

table StopAction     | weight: Size {
  order_part         | 3
  fit_part           | 3
  approve_new_repair | 2
  do_every_step      | 1
  stop_any           | 1
  stop_approved      | 2
}

fn Run.act_around_stops(edit self) {
  (count, candidates) = (@model.repairs.size, approved(@job))

  // It's mostly an approved repair, since few others would be accepted.
  choices = candidates + [@rng.below(count) + 1]
  repair = choices[@rng.below(choices.size)]
  match @pick(StopAction.all, action => action.weight) {
    :order_part => @order_part(repair)
    :fit_part => @fit_part(repair)
    :approve_new_repair => {
      @add_repair()
      @decide(Choice { approve: [count + 1] })
      if @rng.below(2) == 0 { @order_part(count + 1) }
    }
    :do_every_step => @do_every_step()
    :stop_any => @stop(@some_of(count, 2))
    :stop_approved => @stop(@some_of(candidates.size, 1).map(at => candidates[at - 1]) + [repair])
  }
}

// Stops these repairs, often while deciding on others.
fn Run.stop(edit self, stop: [Int]) {
  count = @model.repairs.size
  @decide(Choice { approve: @some_of(count, 1), decline: @some_of(count, 1), stop })
}

// ## What's checked after each turn

fn Run.check(self) {
  @compare_prices()
  @compare_board()
  @compare_declines()
  @compare_stops()
  @check_no_is_an_answer()
  @check_parts_list()
  @check_invoice_list()
}

fn approved(job: Job) -> List<Int> {
  job.repairs.filter(repair => repair.status == :approved).map(repair => repair.number)
}

// This fails the test if the stop is refused.
fn price_to_stop_all(job: Job) -> Int {
  quote = job.quote(Choice { stop: approved(job) })
  pricing.total(quote.steps, quote.repairs)
}

fn declinable(job: Job) -> List<Int> {
  job.repairs
    .map(repair => repair.number)
    .filter(number => succeeded(() => _ = job.quote(Choice { decline: [number] })))
}

fn Run.compare_prices(self) {
  expect pricing.total(@job.steps, @job.repairs) == @model.total()
  for repair in @job.repairs {
    if repair.status is :proposed | :declined
        and @model.after_choice(Choice { approve: [repair.number] }) is some(next) {
      expect pricing.added_by(repair, @job.steps, @job.repairs) == next.total() - @model.total()
    }
  }

  approve_all = Choice { approve: @model.awaiting_consent() }
  expect @model.after_choice(approve_all).map(next => next.total()) == some(@job.estimate())
}

fn Run.compare_board(self) {
  awaited = board.awaited_by(@job)
  expect awaited.has(:consent) == not @model.awaiting_consent().is_empty()
  expect awaited.has(:work) == @model.awaits_work()
}

fn Run.compare_declines(self) {
  expect declinable(@job) == @model.repairs.keys()
    .filter(number => @model.after_choice(Choice { decline: [number] }) is not none)
}

fn Run.compare_stops(self) {
  price = price_to_stop_all(@job)
  expect @model.after_choice(Choice { stop: approved(@job) }).map(next => next.total())
    == some(price)
  expect price <= pricing.total(@job.steps, @job.repairs)
}

// Whatever the model says, an undecided repair can be declined with the approvals that hang on it.
fn Run.check_no_is_an_answer(self) {
  for undecided in @job.repairs.filter(repair => repair.status == :proposed) {
    dependents = @job.repairs
      .filter(repair => repair.status == :approved and repair.depends_on.has(undecided.number))
      .map(repair => repair.number)
    expect succeeded(() => _ = @job.quote(Choice { decline: dependents + [undecided.number] }))
  }
}

// Whatever the model says, a job awaits parts just if the counter could record an order, or is
// waiting for one that it has recorded.
fn Run.check_parts_list(self) {
  has_to_get_part = @job.repairs.any(repair => {
    var trial = copy @job
    succeeded(() => trial.order_part(repair.number))
      or (repair.status == :approved and repair.is_part_ordered and repair.is_part_missing)
  })

  expect board.awaited_by(@job).has(:parts) == has_to_get_part
}

// Whatever the model says, a job can be invoiced just when that's all that it awaits.
fn Run.check_invoice_list(self) {
  var trial = copy @job
  expect succeeded(() => trial.issue_invoice()) == (board.awaited_by(@job) == [:invoice])
}

// ## The tests

// Returns the invoiced job.
fn run_job(seed: u64, themes: [Theme] = []) -> Job {
  var run = Run { rng: random.new(seed) }
  for _ in 0..4 { run.add_step() }
  run.check()
  for _ in 0..3 { run.add_repair() }
  for _ in 0..run.rng.below(150) {
    run.take_turn(themes)
    run.check()
  }

  run.wrap_up()
  run.job.issue_invoice()
  expect run.job.money.invoiced_cents == some(run.model.total())
  expect run.model.total() <= run.model.accepted_total

  // Nothing is billed more often than it was really done.
  for step in run.job.steps {
    expect step.billed_for.size <= run.model.steps[step.number].times_done
  }

  run.job
}

test "a job agrees with the model from estimate to invoice" (seed: u64) { _ = run_job(seed) }

test "those jobs often have to repeat a step" {
  var with_repeats = 0
  for seed in 0..200 {
    if run_job(u64(seed)).steps.any(step => step.billed_for.size > 1) { with_repeats += 1 }
  }

  expect with_repeats >= 20
}

test "a job whose work is often written off agrees with the model too" (seed: u64) {
  _ = run_job(seed, [:write_offs])
}

test "a job whose repairs are often stopped agrees with the model too" (
  seed: u64,
  has_write_offs: Bool,
) {
  _ = run_job(seed, if has_write_offs { [:write_offs, :stops] } else { [:stops] })
}

test "those jobs often bill a stopped repair for a step, a fitted part and a return fee" {
  var with_step = 0, with_part = 0, with_fee = 0
  for seed in 0..200 {
    job = run_job(u64(seed), [:stops])
    stopped = job.repairs.filter(repair => repair.status == :stopped)
    if stopped.any(repair => job.steps.any(step => step.billed_for.has(repair.number))) {
      with_step += 1
    }

    if stopped.any(repair => repair.is_part_fitted) { with_part += 1 }
    if stopped.any(repair => not repair.is_part_fitted and pricing.part_price(repair) > 0) {
      with_fee += 1
    }
  }

  expect with_step >= 20 and with_part >= 20 and with_fee >= 20
}

test "a job whose finished repairs are often withdrawn agrees with the model too" (
  seed: u64,
  has_stops: Bool,
) {
  _ = run_job(seed, if has_stops { [:mistakes, :stops] } else { [:mistakes] })
}
