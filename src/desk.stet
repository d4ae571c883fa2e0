// One day's planning: the player's plan, the flight that she has selected, and her changes to them.
import ./clearance { Cleared }
import ./day { Day, PartyId }
import ./hold { Hold }
import ./islands { Island }
import ./plan { Leg, Plan, Wait, wait_step }
import ./planes { Plane }
import ./puzzle { Puzzle }
import ./score { Stars }
import ./timetable { Flight, Timetable }

// What u brings back: the plan, the selected plane, and each plane's own `selected_leg`.
data Draft {
  plan: Plan = Plan {},
  plane: Plane = :pelican,
  selected_legs: [Size?; 2] = [none, none],
}

// The most points that she has flown a day for, and the first plan that earned them.
pub data Best { points: Int, plan: Plan }

// The plan keeps every rule of flying, and scores just these points.
fn Best.is_earned(self, today: Day) -> Bool {
  clearance.clear(today, @plan) is some(cleared) and score.points(cleared) == @points
}

// What the logbook keeps of a day.
pub data Page { plan: Plan = Plan {}, best: Best? = none, has_seen_answer: Bool = false }

pub type Desk {
  pub readonly puzzle: Frozen<Puzzle>,
  // This counts only the plans that she flew before she saw the answer.
  pub readonly best: Best? = none,
  pub readonly has_seen_answer: Bool = false,
  draft: Draft = Draft {},
  past: List<Frozen<Draft>> = [],
}
  // A day's best is the score of its kept plan, which keeps every rule of flying.
  claim if @best is some(kept) {
    clearance.clear(@puzzle.day, kept.plan) is some(cleared)
      and score.points(cleared) == kept.points
  }

  // A day keeps its best score, and earns no more once its answer has been shown.
  claim every method { (@best?.points else 0) >= ((old @best)?.points else 0) }
  claim every method {
    if old @has_seen_answer { @has_seen_answer and @best == old @best }
  }

  // Only flying a plan earns points, and only showing the answer gives them up.
  claim every method except [dispatch] { @best == old @best }
  claim every method except [show_answer] { @has_seen_answer == old @has_seen_answer }

  // The board is only emptied if she asks. An answer has flights, since every day has travelers.
  claim every method except [remove_stop, start_over, undo, show_answer] {
    if (old @draft).plan.has_flights() { @draft.plan.has_flights() }
  }

pub fn Desk.new(take puzzle: Puzzle) -> Desk { Desk { puzzle: Frozen.of(puzzle) } }

// Returns none if the page seats a stranger, or has a best that its plan doesn't earn.
pub fn Desk.restore(take puzzle: Puzzle, page: Page) -> Desk? {
  claim if result is some(desk) { desk.page() == page and desk.day() == puzzle.day }
  claim (result is not none) == makes_sense(page, puzzle.day)

  if seats_a_stranger(puzzle.day, page.plan) { return none }
  if page.best is some(best)
      and (seats_a_stranger(puzzle.day, best.plan) or not best.is_earned(puzzle.day)) {
    return none
  }

  Desk {
    puzzle: Frozen.of(puzzle),
    best: page.best,
    has_seen_answer: page.has_seen_answer,
    draft: Draft { plan: page.plan },
  }
}

spec fn makes_sense(page: Page, today: Day) -> Bool {
  seats_only_travelers(page.plan, today)
    and if page.best is some(best) {
      seats_only_travelers(best.plan, today) and best.is_earned(today)
    }
}

spec fn seats_only_travelers(plan: Plan, today: Day) -> Bool {
  every leg in plan.pelican.legs + plan.tern.legs {
    every id in leg.riders { id < today.parties.size }
  }
}

fn seats_a_stranger(today: Day, plan: Plan) -> Bool {
  (plan.pelican.legs + plan.tern.legs).any(leg => leg.riders.any(id => id >= today.parties.size))
}

pub fn Desk.page(self) -> Page {
  Page { plan: @plan(), best: @best, has_seen_answer: @has_seen_answer }
}

pub fn Desk.day(self) -> read Day { @puzzle.day }

pub fn Desk.plan(self) -> read Plan { @draft.plan }

pub fn Desk.plane(self) -> Plane { @draft.plane }

// This is none until the day has been flown.
pub fn Desk.stars(self) -> Stars? { score.stars(try @best?.points, score.full_marks(@day())) }

pub fn Desk.can_earn_more(self) -> Bool { not @has_seen_answer and @stars() != 3 }

pub fn Desk.timetable(self) -> Timetable { Timetable(@day(), @plan()) }

// A position in the plane's legs, or none while its base is selected.
pub fn Desk.selected_leg(self, plane: Plane) -> Size? { @draft.selected_legs[Int(plane)] }

// The position after the selection, which is where a new stop goes.
fn Desk.next_leg(self) -> Size {
  if @selected_leg(@plane()) is some(at) { at + 1 } else { 0 }
}

pub fn Desk.selected_flight(self) -> Flight? {
  @timetable().flown_by(@plane())[try @selected_leg(@plane())]
}

fn Desk.base(self) -> Island { @day().base(@plane()) }

// The island that a new stop would be flown from.
pub fn Desk.selected_island(self) -> Island { @selected_flight()?.to else @base() }

fn Desk.leg_count(self) -> Size { @plan().route(@plane()).legs.size }

fn Desk.select(edit self, plane: Plane, leg: Size?) {
  require if leg is some(at) { at < @plan().route(plane).legs.size }

  @draft.plane = plane
  @draft.selected_legs[Int(plane)] = leg
}

pub fn Desk.select_plane(edit self, plane: Plane) { @draft.plane = plane }

pub fn Desk.select_earlier(edit self) {
  if @selected_leg(@plane()) is some(at) {
    @select(@plane(), if at == 0 { none } else { at - 1 })
  }
}

pub fn Desk.select_later(edit self) {
  if @next_leg() < @leg_count() { @select(@plane(), @next_leg()) }
}

// Adds a stop after the selected one, and selects the flight to it.
pub fn Desk.add_stop(edit self, island: Island) {
  at = @next_leg()
  @remember()
  @draft.plan.route(@plane()).insert_stop(at, island)
  @select_later()
}

pub fn Desk.remove_stop(edit self) {
  at = @selected_leg(@plane()) else return
  @remember()
  @draft.plan.route(@plane()).remove_stop(@base(), at)
  @select_earlier()
}

pub fn Desk.move_stop_earlier(edit self) {
  at = @selected_leg(@plane()) else return
  if at == 0 { return }
  @remember()
  @draft.plan.route(@plane()).swap_stops(@base(), at - 1)
  @select_earlier()
}

pub fn Desk.move_stop_later(edit self) {
  at = @selected_leg(@plane()) else return
  if at + 1 == @leg_count() { return }
  @remember()
  @draft.plan.route(@plane()).swap_stops(@base(), at)
  @select_later()
}

// Seats a party on the selected flight, or lets it off if it's already aboard.
pub fn Desk.toggle_party(edit self, id: PartyId) {
  party = @puzzle.day.parties.get(id) else return
  at = @selected_leg(@plane()) else return
  @remember()
  edit route = @draft.plan.route(@draft.plane)
  if route.legs[at].riders.has(id) {
    route.let_off(at, id)
  } else {
    route.board(at, id, party.home)
  }
}

fn Desk.wait(self, at: Size) -> Wait { @plan().route(@plane()).legs[at].wait }

fn Desk.set_wait(edit self, at: Size, wait: Wait) {
  if wait == @wait(at) { return }
  @remember()
  @draft.plan.route(@plane()).legs[at].wait = wait
}

pub fn Desk.wait_longer(edit self) {
  at = @selected_leg(@plane()) else return
  longer = Wait.of(@wait(at) + wait_step) else return
  @set_wait(at, longer)
}

pub fn Desk.wait_less(edit self) {
  at = @selected_leg(@plane()) else return
  @set_wait(at, max(@wait(at) - wait_step, 0))
}

pub fn Desk.selected_hold(self) -> Hold? {
  Hold { day: @day(), plan: @plan(), plane: @plane(), at: try @selected_leg(@plane()) }
}

pub fn Desk.wait_for_riders(edit self) {
  // Only the selected flight's wait changes.
  claim every plane: Plane {
    (before, after) = ((old @draft).plan.route(plane).legs, @plan().route(plane).legs)
    after.size == before.size and every i, leg in before {
      if plane == @plane() and @selected_leg(plane) == i {
        held = Hold { day: @day(), plan: (old @draft).plan, plane, at: i }
        after[i] == Leg { ..leg, wait: held.shortest_wait() }
      } else {
        after[i] == leg
      }
    }
  }

  // It's one change to undo, or none.
  claim @past.size == (old @past).size + if @draft == old @draft { 0 } else { 1 }

  held = @selected_hold() else return
  @set_wait(held.at, held.shortest_wait())
}

pub fn Desk.start_over(edit self) {
  if not @plan().has_flights() { return }
  @remember()
  @draft = Draft {}
}

pub fn Desk.show_answer(edit self) {
  claim @has_seen_answer and puzzle.wins(@day(), @plan())

  @remember()
  @draft = Draft { plan: @puzzle.answer }
  @has_seen_answer = true
}

pub fn Desk.bring_back_best(edit self) {
  claim if @best is some(kept) and kept.plan.has_flights() {
    @plan() == kept.plan
  } else {
    @draft == old @draft and @past.size == (old @past).size
  }

  kept = @best else return
  if not kept.plan.has_flights() or kept.plan == @plan() { return }
  @remember()
  @draft = Draft { plan: kept.plan }
}

fn Desk.remember(edit self) { @past.push(Frozen.of(@draft)) }

pub fn Desk.undo(edit self) {
  if @past.pop() is some(earlier) { @draft = earlier }
}

pub fn Desk.grounded_flights(self) -> List<Flight> {
  flights = @timetable().flights()
  flights.filter(flight => clearance.fault(@day(), flights, flight) is not none)
}

// Scores the plan, if it can be flown. If not, this selects the first flight that's grounded.
pub fn Desk.dispatch(edit self) -> Cleared? {
  claim result == clearance.clear(old @day(), old @plan()) and @plan() == old @plan()
  claim if result is some(cleared)
      and not @has_seen_answer
      and score.points(cleared) > ((old @best)?.points else -1) {
    @best is some(kept) and kept.points == score.points(cleared) and kept.plan == @plan()
  } else {
    @best == old @best
  }

  if clearance.clear(@day(), @plan()) is some(cleared) {
    points = score.points(cleared)
    is_matched = @best is some(kept) and kept.points >= points
    if not @has_seen_answer and not is_matched { @best = Best { points, plan: @plan() } }
    return cleared
  }

  first = @grounded_flights().min_by(flight => flight.leaves) else panic("the plan has a fault")
  leg = @timetable().flown_by(first.plane).find(first) else panic("the flight is in the plan")
  @select(first.plane, leg)
  none
}
