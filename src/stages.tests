import ./samples { day }

test "a countered claim is open until its return day" {
  stage = Stage.countered(day("2026-03-17"))
  expect stage.is_open(day("2026-03-16"))
  expect not stage.is_open(day("2026-03-17"))
}

test "a claim with no reply, or one before a court, never ends by itself" {
  expect each(Stage.noticed, Stage.in_court, Stage.upheld).is_open(day("9999-12-31"))
}

test "a second counter notice doesn't move the date" {
  (first, second) = (day("2026-03-17"), day("2026-03-20"))
  expect Stage.noticed.after(:counter_notice, first) == Stage.countered(first)
  expect Stage.countered(first).after(:counter_notice, second) is none
}

test "a suit holds the claim, even one that has ended without a withdrawal" {
  (earlier, today) = (day("2026-03-17"), day("2026-04-01"))
  stage = each(Stage.noticed, Stage.countered(earlier), Stage.dismissed(earlier))
  expect stage.after(:suit, today) == Stage.in_court
  expect stage.after(:judgment, today) == Stage.upheld
  expect stage.after(:dismissal, today) is none
}

test "a judgment stands until it's overturned or the claim is withdrawn" {
  today = day("2026-04-01")
  expect Stage.in_court.after(:judgment, today) == Stage.upheld
  expect Stage.upheld.after(each(Reply.suit, Reply.judgment, Reply.counter_notice), today) is none
  expect Stage.upheld.after(:dismissal, today) == Stage.dismissed(today)
  expect Stage.upheld.after(:withdrawal, today) == Stage.withdrawn(today)
}
