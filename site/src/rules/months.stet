import time { Date, YearMonth }

pub fn dates_of(month: YearMonth) -> List<Date> {
  claim result.size == time.days_in_month(month.year, month.month)
  claim every at, date in result {
    date.year == month.year and date.month == month.month and date.day == at + 1
  }

  var dates = List<Date>()
  for day in 1..=time.days_in_month(month.year, month.month) {
    dates.push(Date { year: month.year, month: month.month, day })
  }

  dates
}

expect dates_of(YearMonth { year: 2028, month: 2 }).size == 29
