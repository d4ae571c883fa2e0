// The days' dates, and steps around the year. Day 1 is 1 January, and there's no leap day.
import ./calendar { DayNumber, last_day }

pub table Month | title: Str  | days: Int {
  january       | "January"   | 31
  february      | "February"  | 28
  march         | "March"     | 31
  april         | "April"     | 30
  may           | "May"       | 31
  june          | "June"      | 30
  july          | "July"      | 31
  august        | "August"    | 31
  september     | "September" | 30
  october       | "October"   | 31
  november      | "November"  | 30
  december      | "December"  | 31
}

pub data Date { month: Month, day: Int } where 1 <= day <= month.days

fn Month.days_before(self) -> Int { Month.all[..Int(self)].sum(month => month.days) }

pub fn Date.number(self) -> DayNumber { @month.days_before() + @day }

pub fn date_of(number: DayNumber) -> Date {
  month =
    Month.all.last_where(each => each.days_before() < number) else panic("no day is before January")
  Date { month, day: number - month.days_before() }
}

pub fn days_after(number: DayNumber, days: Int) -> DayNumber {
  (number - 1 + days).floor_mod(last_day) + 1
}

// The same date in another month, or that month's last if it's shorter.
pub fn months_after(number: DayNumber, months: Int) -> DayNumber {
  date = date_of(number)
  month = Month.all[(Int(date.month) + months).floor_mod(Month.all.size)]
  Date { month, day: min(date.day, month.days) }.number()
}
