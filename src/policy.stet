// The archive's complaint policy, and the waiting period that it sets.
import json { Json }
import time { Date }

pub type Counting = business_days | calendar_days
pub type StrikeLimit = Int where it >= 1

pub data Policy {
  waiting_days: Size,  // How long a claimant has to go to court after a counter notice.
  counting: Counting,
  holidays: List<Date> = [],  // These aren't business days. Calendar days include them.
  strike_limit: StrikeLimit,  // An uploader with this many strikes is suspended.
  restoration_removes_strike: Bool = false,  // Whether a finished wait or a dismissal does.
}

pub Policy is Json

fn Policy.counts(self, day: Date) -> Bool {
  claim result == @is_counted(day.day_number())

  match @counting {
    :calendar_days => true
    :business_days => day.weekday() <= 5 and not @holidays.has(day)
  }
}

// The day number of December 31, 9999.
const last_day_number = 2_932_896

// Says whether the day with this number counts toward a wait. Day 4 was a Monday.
spec fn Policy.is_counted(self, number: Int) -> Bool {
  valid = time.DayNumber.of(number) else return false
  @counting is :calendar_days
    or ((number - 4).floor_mod(7) < 5 and not @holidays.has(Date.from_day_number(valid)))
}

// The number of days after `from`, up to and including `through`, that count toward a wait.
spec fn Policy.days_counted(self, from: Int, through: Int) -> Int {
  range_list(from + 1, through + 1).count(number => @is_counted(number))
}

// Returns the day on which a counter notice ends its claim, or none if that's after the year 9999.
// The wait starts the day after the counter notice, and the claimant has the whole of its last day.
pub fn Policy.return_day(self, countered: Date) -> Date? {
  // Exactly the policy's number of days lie between the two dates.
  claim if result is some(end) {
    @days_counted(countered.day_number(), end.day_number() - 1) == @waiting_days
  }

  // The file isn't kept a day longer, even over a weekend: on any earlier day, some wait was left.
  claim if result is some(end) {
    every earlier in countered.day_number() + 1..end.day_number() {
      @days_counted(countered.day_number(), earlier - 1) < @waiting_days
    }
  }

  // There's a return day unless the calendar runs out first.
  claim (result is none)
    == (countered.day_number() == last_day_number
      or @days_counted(countered.day_number(), last_day_number - 1) < @waiting_days)

  // However days are counted, the claimant never gets fewer.
  claim if result is some(end) { end.day_number() > countered.day_number() + @waiting_days }

  claim if result is some(end) { countered < end }
  claim never panics
  claim terminates

  var last_day = countered, days_counted = 0
  while days_counted < @waiting_days {
    invariant days_counted == @days_counted(countered.day_number(), last_day.day_number())
    invariant last_day.day_number() >= countered.day_number() + days_counted
    invariant every through in countered.day_number()..last_day.day_number() {
      @days_counted(countered.day_number(), through) < @waiting_days
    }

    decreases last_day_number - last_day.day_number()

    last_day = try last_day.plus_days(1)
    if @counts(last_day) { days_counted += 1 }
  }

  last_day.plus_days(1)
}
