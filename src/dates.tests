import time

// The library's date for a day of 1970, which had no leap day.
fn reference(number: DayNumber) -> time.Date { time.date(Moment.epoch() + 24h * (number - 1)) }

test "every day has the date that the library gives it" {
  for number in 1..=last_day {
    (date, expected) = (date_of(number), reference(number))
    expect Int(date.month) + 1 == expected.month and date.day == expected.day
    expect date.number() == number
  }
}

test "a month away is the same date, or the last of a shorter month" {
  step = each(-1, 1)
  for number in 1..=last_day {
    moved = months_after(number, step)
    (from, to) = (reference(number), reference(moved))
    expect to.month == (from.month + 11 + step) % 12 + 1
    expect to.day == from.day or (to.day < from.day and reference(days_after(moved, 1)).day == 1)
  }
}

expect days_after(1, -1) == 365 and days_after(365, 1) == 1 and days_after(59, 1) == 60
expect Month.all.all(month => month.title.lower_ascii() == month.name)
