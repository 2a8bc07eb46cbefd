// Compares the cart with a slow, plain model, which is written from SPEC.md and NOTES.md and calls
// none of the cart's code.
import random
import ./cart { Answer, Cart, Notice, Outcome, Snapshot }
import ./layout { Layout, Position }
import ./rack { Claim, Move, Part }

pub data Entry { wanted: Claim, slot: Position? = none }

// What the stations are told of a command.
pub data Told { answer: Answer, notices: List<Notice> = [] }

// `entries` has every claim, oldest first, whether or not it has a slot.
pub data Model { size: Int, reach: Int, entries: List<Entry> = [] }

// The slots that a station reaches, found by stepping outward. Some may be listed twice.
fn Model.around(self, station: Position) -> List<Position> {
  var slots = List<Position>()
  for step in 0..=@reach {
    pair = [(station - step).floor_mod(@size), (station + step).floor_mod(@size)]
    for slot in pair.sorted() { slots.push(slot) }
  }

  slots
}

fn Model.holder(self, slot: Position) -> Int? { @entries.find_where(entry => entry.slot == slot) }

fn Model.free_slot(self, station: Position) -> Position? {
  @around(station).first_where(slot => @holder(slot) is none)
}

// The station's claims that arrived before entry `at`, and are still waiting.
fn Model.ahead_of(self, at: Int) -> List<Entry> {
  station = @entries[at].wanted.station
  @entries[..at].filter(entry => entry.slot is none and entry.wanted.station == station)
}

fn Model.seat(edit self, at: Int, edit notices: List<Notice>) -> Position? {
  wanted = @entries[at].wanted
  if @free_slot(wanted.station) is some(slot) {
    @entries[at].slot = slot
    return slot
  }

  if not wanted.is_urgent { return none }
  for from in @around(wanted.station) {
    other = @holder(from) else panic("no slot in reach is free")
    held = @entries[other].wanted
    to = @free_slot(held.station) else continue
    @entries[other].slot = to
    @entries[at].slot = from
    notices.push(:moved(Move { held, from, to }))
    return from
  }

  none
}

// Whether this entry is next in its station's queue, and would get a slot if it were tried now.
fn Model.could_serve(self, at: Int) -> Bool {
  if @entries[at].slot is not none or not @ahead_of(at).is_empty() { return false }
  var trial = copy self, unsent = List<Notice>()
  trial.seat(at, edit unsent) is not none
}

// When more than one claim could be served, an urgent one goes first, and then the oldest.
fn Model.settle(edit self) -> List<Notice> {
  var notices = List<Notice>()
  loop {
    ready = List.filled_by(@entries.size, at => at).filter(at => @could_serve(at))
    next = ready.min_by(at => (not @entries[at].wanted.is_urgent, at)) else return notices
    slot = @seat(next, edit notices) else panic("it could be served")
    notices.push(:granted(@entries[next].wanted, slot))
  }
}

// Unlike the cart, this settles after a new claim too, which shows that there's never a need to.
fn Model.submit(edit self, wanted: Claim) -> Told {
  if @entries.find_where(entry => entry.wanted.part == wanted.part) is some(at) {
    if @entries[at].wanted.station != wanted.station { return Told { answer: :refused(:taken) } }
    if @entries[at].slot is some(slot) { return Told { answer: :slot(slot) } }

    if wanted.is_urgent { @entries[at].wanted.is_urgent = true }
    return Told { answer: :wait, notices: @settle() }
  }

  newest = @entries.size
  @entries.push(Entry { wanted })
  var notices = List<Notice>()
  may_pass = @ahead_of(newest).all(entry => wanted.is_urgent and not entry.wanted.is_urgent)
  if may_pass and @seat(newest, edit notices) is some(slot) {
    return Told { answer: :slot(slot), notices: notices + @settle() }
  }

  if @ahead_of(newest).size == 100 {
    _ = @entries.pop()
    return Told { answer: :refused(:full) }
  }

  Told { answer: :wait, notices: @settle() }
}

fn Model.release(edit self, station: Position, part: Part) -> Told {
  at = @entries.find_where(entry => entry.wanted.part == part)
    else return Told { answer: :refused(:unknown) }
  if @entries[at].wanted.station != station { return Told { answer: :refused(:taken) } }
  _ = @entries.remove(at)
  Told { answer: :released, notices: @settle() }
}

// The parts whose claims wouldn't fit a cart of this size and reach.
pub fn Model.misfits(self, size: Int, reach: Int) -> List<Part> {
  resized = Model { size, reach }
  @entries
    .filter(entry => {
      station = entry.wanted.station
      station >= size or (entry.slot is some(slot) and not resized.around(station).has(slot))
    })
    .map(entry => entry.wanted.part)
}

pub fn Model.resize(edit self, size: Int, reach: Int) -> List<Notice> {
  (@size, @reach) = (size, reach)
  @settle()
}

pub type Step = submit(Claim) | release(station: Position, part: Part)

pub fn Model.apply(edit self, step: Step) -> Told {
  match step {
    :submit(wanted) => @submit(wanted)
    :release(station, part) => @release(station, part)
  }
}

// Takes the step in both, and expects the same answer, notices and claims. The cart has something
// to save just when the model's claims have changed.
fn compare_step(edit cart: Cart, edit model: Model, step: Step) -> Outcome {
  actual = match step {
    :submit(wanted) => cart.submit(wanted)
    :release(station, part) => cart.release(station, part)
  }

  before = model.entries
  expect Told { answer: actual.answer, notices: actual.notices } == model.apply(step)
  expect actual.changes.is_empty() == (model.entries == before)
  expect_same_claims(cart, model)
  actual
}

fn expect_same_claims(cart: Cart, model: Model) {
  expect cart.waiting
    == model.entries.filter(entry => entry.slot is none).map(entry => entry.wanted)
  for slot, content in cart.rack.slots {
    expect content == model.holder(slot).map(at => model.entries[at].wanted)
  }
}

// There are twice as many parts as slots, so the cart is often nearly full.
pub fn Model.random_step(self, edit rng: random.Rng) -> Step {
  part: Part = "p{rng.below(2 * @size)}"
  owner = @entries.first_where(entry => entry.wanted.part == part)?.wanted.station
  station: Position = if owner is some(own) and rng.below(8) > 0 { own } else { rng.below(@size) }
  wanted = Claim { part, station, is_urgent: rng.below(3) == 0 }
  if rng.below(2) == 0 { :submit(wanted) } else { :release(station, part) }
}

// Takes 300 random steps in both, and returns the number of bumps.
fn compare(size: Int, reach: Int, seed: u64) -> Int {
  var cart = Cart(Layout { slot_count: size, reach }), model = Model { size, reach }
  var rng = random.new(seed), bumps = 0
  for _ in 0..300 {
    step = model.random_step(edit rng)
    bumps += compare_step(edit cart, edit model, step).notices.count(notice => notice is :moved(_))
  }

  bumps
}

type SmallSize = Int where 1 <= it <= 12
type SmallReach = Int where 0 <= it <= 3

test "the cart agrees with the model" (size: SmallSize, reach: SmallReach, seed: u64) {
  _ = compare(size, reach, seed)
}

test "the random steps lead to plenty of bumps" {
  var bumps = 0
  for seed in 0..20 { bumps += compare(8, 1, u64(seed)) }

  expect bumps >= 50
}

// How often a restart with another size or reach was refused, and what the others led to.
data Restarts { misfits: Int = 0, notices: List<Notice> = [] }

// Restarts both with a random size and reach after every few steps.
fn compare_restarts(seed: u64) -> Restarts {
  var cart = Cart(Layout { slot_count: 6, reach: 0 }), model = Model { size: 6, reach: 0 }
  var rng = random.new(seed), seen = Restarts {}
  for _ in 0..10 {
    for _ in 0..30 {
      step = model.random_step(edit rng)
      _ = compare_step(edit cart, edit model, step)
    }

    layout = Layout { slot_count: 5 + rng.below(4), reach: rng.below(3) }
    saved = Snapshot { slots: cart.rack.slots, waiting: cart.waiting }
    misfits = model.misfits(layout.slot_count, layout.reach)
    if not misfits.is_empty() {
      expect Cart.restore(layout, saved) fails :misfit(part) and misfits.has(part)
      seen.misfits += 1
      continue
    }

    (restored, notices) = Cart.restore(layout, saved)
    expect notices == model.resize(layout.slot_count, layout.reach)
    cart = restored
    expect_same_claims(cart, model)
    seen.notices.extend(notices)
  }

  seen
}

test "a restored cart agrees with the model, whatever its size and reach" (seed: u64) {
  _ = compare_restarts(seed)
}

test "the random restarts lead to refusals, grants and bumps" {
  runs = List.filled_by(100, seed => compare_restarts(u64(seed)))
  expect runs.sum(run => run.misfits) >= 5
  expect runs.sum(run => run.notices.count(notice => notice is :granted(_, _))) >= 5
  expect runs.sum(run => run.notices.count(notice => notice is :moved(_))) >= 5
}

// What became of station 0's urgent claims while it had 100 waiting.
data AtLimit { bumps: Int = 0, refusals: Int = 0 }

// Random steps alone never reach the limit, so here station 0 fills its queue before each of them.
fn compare_at_limit(seed: u64) -> AtLimit {
  var cart = Cart(Layout { slot_count: 6, reach: 1 }), model = Model { size: 6, reach: 1 }
  var rng = random.new(seed), seen = AtLimit {}, fillers = 0

  // Its neighbors get in first, so that it has parts to bump.
  for station in [1, 5] {
    _ = compare_step(edit cart, edit model, :submit(Claim { part: "p{station}", station }))
  }

  for n in 0..20 {
    loop {
      fillers += 1
      filler = Claim { part: "f{fillers}", station: 0 }
      if compare_step(edit cart, edit model, :submit(filler)).answer == :refused(:full) { break }
    }

    if rng.below(4) == 0 {
      urgent = Claim { part: "u{n}", station: 0, is_urgent: true }
      outcome = compare_step(edit cart, edit model, :submit(urgent))
      if outcome.answer == :refused(:full) { seen.refusals += 1 }
      seen.bumps += outcome.notices.size
    } else if rng.below(4) == 0 and rng.choice(model.entries) is some(entry) {
      wanted = Claim { ..entry.wanted, is_urgent: true }
      step: Step = if rng.below(2) == 0 {
        :submit(wanted)
      } else {
        :release(wanted.station, wanted.part)
      }

      _ = compare_step(edit cart, edit model, step)
    } else {
      step = model.random_step(edit rng)
      _ = compare_step(edit cart, edit model, step)
    }
  }

  seen
}

test "the cart agrees with the model when a station is at its limit" (seed: u64) {
  _ = compare_at_limit(seed)
}

test "the steps at the limit lead to both bumps and refusals" {
  runs = List.filled_by(10, seed => compare_at_limit(u64(seed)))
  expect runs.sum(run => run.bumps) >= 5
  expect runs.sum(run => run.refusals) >= 5
}
