import ./samples { day }

test "a countered claim is open until its return day" {
  stage = Stage.countered(day("2026-03-17"))
  expect stage.is_open(day("2026-03-16"))
  expect not stage.is_open(day("2026-03-17"))
}

test "a claim with no reply, or one before a court, never ends by itself" {
  expect each(Stage.noticed, Stage.in_court, Stage.upheld).is_open(day("9999-12-31"))
}

test "a second counter notice doesn't move the date" {
  (first, second) = (day("2026-03-17"), day("2026-03-20"))
  expect Stage.noticed.after(:counter_notice, first, is_listed: true) == Stage.countered(first)
  expect Stage.countered(first).after(:counter_notice, second, is_listed: true) is none
}

test "a suit holds the claim, even one that has ended without a withdrawal" {
  (earlier, today) = (day("2026-03-17"), day("2026-04-01"))
  stage = each(Stage.noticed, Stage.countered(earlier), Stage.dismissed(earlier))
  is_listed = each(true, false)
  expect stage.after(:suit, today, is_listed) == Stage.in_court
  expect stage.after(:judgment, today, is_listed) == Stage.upheld
  expect stage.after(:dismissal, today, is_listed) is none
}

test "a judgment stands until it's overturned or the claim is withdrawn" {
  (today, is_listed) = (day("2026-04-01"), each(true, false))
  expect Stage.in_court.after(:judgment, today, is_listed) == Stage.upheld
  expect Stage.upheld.after(
    each(Reply.suit, Reply.judgment, Reply.counter_notice),
    today,
    is_listed,
  ) is none
  expect Stage.upheld.after(:dismissal, today, is_listed: true) == Stage.dismissed(today)
  expect Stage.upheld.after(:dismissal, today, is_listed: false) is none
  expect Stage.upheld.after(:withdrawal, today, is_listed) == Stage.withdrawn(today)
}
