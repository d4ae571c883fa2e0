// The state of the game, and what the player can do to it. It knows nothing about the screen.
import ./calendar { DayNumber }
import ./clearance { Cleared }
import ./dates
import ./day { Time }
import ./desk { Desk, Page }
import ./logbook { Logbook, Refusal, Storage }

pub type Phase =
  | planning
  | help
  | year(selected: DayNumber)
  | flying(Frozen<Cleared>, Time)
  | results(Frozen<Cleared>)

pub type App {
  pub readonly number: DayNumber,
  pub readonly phase: Phase = :planning,
  pub desk: Desk,
  // The other days that she has opened, as she left them.
  shelved: Map<DayNumber, Frozen<Desk>> = Map(),
  // The logbook as of the latest save, even if that failed.
  recorded: Frozen<Logbook>,
  pub readonly last_save: Storage.save = :saved,
  pub shows_airfields: Bool = false,
  pub is_confirming_quit: Bool = false,
}

pub fn App.new(number: DayNumber) -> App {
  App { number, desk: Desk(calendar.puzzle_for(number)), recorded: Frozen.of(Logbook {}) }
}

pub fn App.restore(book: Logbook) -> App {
  claim if succeeds { is_kept_in(book, result) }

  var app = App(book.open_day)
  app.recorded = Frozen.of(book)
  for number in 1..calendar.last_day + 1 {
    invariant every other: DayNumber {
      app.page_for(other) == if other < number { book.page_for(other) } else { Page {} }
    }

    page = book.pages.get(number) else continue
    restored = Desk.restore(calendar.puzzle_for(number), page) else fail Refusal.damaged
    if number == app.number {
      app.desk = restored
    } else {
      app.shelved[number] = Frozen.of(restored)
    }
  }

  app
}

pub fn App.logbook(self) -> Logbook {
  claim is_kept_in(result, self)

  var book = Logbook { open_day: @number }
  for number in 1..calendar.last_day + 1 {
    invariant every other: DayNumber {
      book.page_for(other) == if other < number { @page_for(other) } else { Page {} }
    }

    page = @page_for(number)
    if page != Page {} { book.pages[number] = page }
  }

  book
}

fn App.page_for(self, number: DayNumber) -> Page { @desk_for(number)?.page() else Page {} }

// The logbook and the game agree on the open day, and on every day's plan, best and answer.
spec fn is_kept_in(book: Logbook, app: App) -> Bool {
  book.open_day == app.number
    and every number: DayNumber { book.page_for(number) == app.page_for(number) }
}

pub fn App.save(edit self) {
  @recorded = Frozen.of(@logbook())
  @last_save = Storage.save(@recorded)
}

pub fn App.is_saved(self) -> Bool { @last_save is :saved }

// Call this after every key, since it looks only at the open day.
pub fn App.save_if_changed(edit self) {
  if @recorded.open_day != @number or @recorded.page_for(@number) != @desk.page() { @save() }
}

// This is none for a day that she hasn't opened.
pub fn App.desk_for(self, number: DayNumber) -> read Desk? {
  if number == @number { return @desk }
  try @shelved.get(number)
}

// Goes forward or back through the year, which wraps around.
pub fn App.turn_to_day(edit self, days_later: Int) {
  @open_day(dates.days_after(@number, days_later))
}

pub fn App.open_day(edit self, number: DayNumber) {
  claim @number == number
  claim every other: DayNumber { @page_for(other) == (old self).page_for(other) }

  @shelved[@number] = Frozen.of(@desk)
  @number = number
  @desk = if @shelved.swap_remove(@number) is some(kept) {
    kept
  } else {
    Desk(calendar.puzzle_for(@number))
  }

  @phase = :planning
}

pub fn App.fly(edit self) {
  if @desk.dispatch() is some(cleared) { @phase = :flying(Frozen.of(cleared), @desk.day().opens) }
}

// How long the chart stays up after the last landing, in the day's minutes.
const pause_at_the_end = 12

pub fn App.pass_a_minute(edit self) {
  :flying(flown, now) = copy @phase else return
  if flown.timetable.flights().any(flight => now < flight.lands + pause_at_the_end) {
    @phase = :flying(flown, now + 1)
  } else {
    @skip_to_results()
  }
}

pub fn App.skip_to_results(edit self) {
  if copy @phase is :flying(flown, _) { @phase = :results(flown) }
}

pub fn App.show_answer(edit self) {
  @desk.show_answer()
  @back_to_planning()
}

pub fn App.show_help(edit self) { @phase = :help }

pub fn App.show_year(edit self, selected: DayNumber) { @phase = :year(selected) }

pub fn App.back_to_planning(edit self) { @phase = :planning }
