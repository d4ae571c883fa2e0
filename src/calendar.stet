// The year's days: three lessons, and then days that are made up from their number, so that day 40
// is the same for everyone.
import random
import ./day { Time, at }
import ./generator { Recipe }
import ./lessons
import ./puzzle { Puzzle, max_parties }

pub const last_day = 365

pub type DayNumber = Int where 1 <= it <= last_day, "the days are 1 to 365"

const titles: List<Text> = [
  "Market day", "Regatta week", "The ferry is out", "Wedding guests", "End of term",
  "Carnival's over", "Cricket final", "Clinic day", "Mango season",
]

pub fn puzzle_for(number: DayNumber) -> Puzzle {
  match number {
    1 => lessons.first_rounds()
    2 => lessons.fuel_for_later()
    3 => lessons.change_of_plane()
    else => made_up(number)
  }
}

// The days get longer and busier until the tenth.
fn made_up(number: DayNumber) -> Puzzle {
  var rng = random.new(number)
  sunset = sunset_on(number)
  (today, answer) = generator.generate(edit rng, Recipe {
    opens: sunset - min(70 + 10 * number, 170),
    sunset,
    parties: min(number + 1, max_parties),
    connections: if number < 10 { 1 } else { 2 },
  })

  Puzzle {
    title: titles[number % titles.size],
    brief: "Everyone can get home today, but there isn't much to spare. "
      + "Fly out of the short strips toward a pump, and look for changes of plane.",
    day: today,
    answer,
  }
}

// From 17:50 at the turn of the year to 18:35 at midsummer.
fn sunset_on(number: DayNumber) -> Time { at(17, 50) + min(number, last_day - number) / 20 * 5 }
