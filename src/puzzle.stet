// A day as it's set for the player, with a plan that shows it can be won.
import ./clearance
import ./day { Day }
import ./plan { Plan }
import ./score

pub fn wins(day: Day, plan: Plan) -> Bool {
  claim result
    == (clearance.clear(day, plan) is some(cleared)
      and score.everyone_gets_home(day, cleared.timetable.pelican + cleared.timetable.tern))

  clearance.clear(day, plan) is some(cleared) and score.points(cleared) == score.full_marks(day)
}

// A party is seated by its digit key.
pub const max_parties = 9

pub data Puzzle { title: Text, brief: Text, day: Day, answer: Plan }
  where day.parties.size <= max_parties and wins(day, answer)
