import ./fixtures { faults }
import ./planes { Plane }

test "each lesson is won by its answer, and not by staying on the ground" {
  for lesson in [first_rounds(), fuel_for_later(), change_of_plane()] {
    expect puzzle.wins(lesson.day, lesson.answer) and not puzzle.wins(lesson.day, Plan {})
  }
}

test "in the fuel lesson, the other order of stops is overweight" {
  lesson = fuel_for_later()
  var plan = copy lesson.answer
  plane = each(Plane.all)
  plan.route(plane).swap_stops(lesson.day.base(plane), 0)
  expect faults(lesson.day, plan).filter_map(found => found)[0] is :overweight(_)
}

test "in the connection lesson, both planes have to wait" {
  lesson = change_of_plane()
  var plan = copy lesson.answer
  plan.pelican.legs[2].wait = 0
  plan.tern.legs[1].wait = 15
  expect faults(lesson.day, plan)
    == [none, none, :missed(3, :not_ready(at(17, 10))), none, :missed(0, :in_the_air(at(16, 56)))]
}
