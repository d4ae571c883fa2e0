import ./clearance { Fault }
import ./planes { Plane }
import ./timetable { Timetable }

fn faults(today: Day, draft: Plan) -> List<Fault> {
  flights = Timetable(today, draft).flights()
  flights.filter_map(flight => clearance.fault(today, flights, flight))
}

test "each lesson is won by its answer, and not by staying on the ground" {
  for lesson in [first_rounds(), fuel_for_later(), change_of_plane()] {
    expect puzzle.wins(lesson.day, lesson.answer) and not puzzle.wins(lesson.day, Plan {})
  }
}

test "in the fuel lesson, the other order of stops is overweight" {
  lesson = fuel_for_later()
  var draft = copy lesson.answer
  plane = each(Plane.all)
  draft.route(plane).swap_stops(lesson.day.base(plane), 0)
  expect faults(lesson.day, draft)[0] is :overweight(_)
}

test "in the connection lesson, both planes have to wait" {
  lesson = change_of_plane()
  var draft = copy lesson.answer
  draft.pelican.legs[2].wait = 0
  draft.tern.legs[1].wait = 15
  expect faults(lesson.day, draft)
    == [:missed(3, :not_ready(at(17, 10))), :missed(0, :in_the_air(at(16, 56)))]
}
