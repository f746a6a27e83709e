import ./samples { day, march }

fn waiting(waiting_days: Size, counting: Counting, holidays: [Str] = []) -> Policy {
  Policy { waiting_days, counting, holidays: holidays.map(text => day(text)), strike_limit: 3 }
}

test "the file returns the day after the last day of the wait" {
  expect waiting(10, :calendar_days).return_day(day("2026-03-02")) == day("2026-03-13")
  expect waiting(1, :calendar_days).return_day(day("2028-02-28")) == day("2028-03-01")
  expect waiting(0, :calendar_days).return_day(day("2026-03-02")) == day("2026-03-03")
}

test "business days leave out weekends" {
  monday = day("2026-03-02")
  expect waiting(10, :business_days).return_day(monday) == day("2026-03-17")
  expect waiting(4, :business_days).return_day(monday) == day("2026-03-07")

  friday_to_sunday = day(each("2026-03-06", "2026-03-07", "2026-03-08"))
  expect waiting(1, :business_days).return_day(friday_to_sunday) == day("2026-03-10")
}

test "a holiday adds a day only if it would have been a business day of the wait" {
  monday = day("2026-03-02")
  expect waiting(10, :business_days, ["2026-03-04"]).return_day(monday) == day("2026-03-18")
  expect waiting(10, :calendar_days, ["2026-03-04"]).return_day(monday) == day("2026-03-13")

  outside = ["2026-03-02", "2026-03-07", "2026-03-17"]
  expect waiting(10, :business_days, outside).return_day(monday) == day("2026-03-17")
}

type DayInMarch = Int where 1 <= it <= 31

test "any list of holidays is read, and takes just its own days off" (listed: List<DayInMarch>) {
  holidays = json.encode(listed.map(number => "{march(number)}"))
  policy = json.decode_strict<Policy>(
    `{"waiting_days":1,"counting":"business_days","strike_limit":1,"holidays":` + holidays + "}"
  )
  for number in 1..=31 {
    expect policy.counts(march(number)) == (number % 7 >= 2 and not listed.has(number))
  }
}

test "a wait that outlasts the calendar has no return day" {
  expect waiting(1, :calendar_days).return_day(day("9999-12-29")) == day("9999-12-31")
  expect waiting(1, :calendar_days).return_day(day("9999-12-30")) is none
  expect waiting(1 << 56, :business_days).return_day(day("9990-01-01")) is none
}
