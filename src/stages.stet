// The life of one claim, which is one notice's complaint about one file.
import time { Date }

pub type Stage =
  | noticed                      // Nobody has replied.
  | countered(return_day: Date)  // The claim ends by itself on this day.
  | in_court
  | upheld  // A court has ruled for the claimant.
  | dismissed(on: Date)
  | withdrawn(on: Date)

// What can happen to a claim after its notice.
pub type Reply = counter_notice | suit | judgment | dismissal | withdrawal

pub fn Reply.is_filing(self) -> Bool { self is :suit | :judgment | :dismissal }

// Returns the first day on which the claim no longer hides its file, if there is one yet.
pub fn Stage.end_day(self) -> Date? {
  match self {
    :noticed | :in_court | :upheld => none
    :countered(day) | :dismissed(day) | :withdrawn(day) => day
  }
}

pub fn Stage.is_open(self, day: Date) -> Bool {
  claim if self is :noticed | :in_court | :upheld { result }
  claim if self is :countered(end) | :dismissed(end) | :withdrawn(end) { result == (day < end) }

  end = @end_day() else return true
  day < end
}

// Returns the claim's next stage, or none if the reply has no effect at this one. `effective`
// is the reply's own date, except that a counter notice takes effect on its return day.
// `is_listed` is false for a reply without `files`, which covers its whole notice.
pub fn Stage.after(self, reply: Reply, effective: Date, is_listed: Bool) -> Stage? {
  // Only the first counter notice starts a wait, so nobody can move the date or leave court by one.
  claim if reply is :counter_notice {
    result == if self is :noticed { some(Stage.countered(effective)) } else { none }
  }

  // A withdrawal always works, and is final.
  claim if self is :withdrawn(_) {
    result is none
  } else if reply is :withdrawal {
    result == Stage.withdrawn(effective)
  }

  // Going to court keeps the file hidden, with no end in sight.
  claim if reply is :suit | :judgment and self is not :withdrawn(_) {
    (result else self).end_day() is none
  }

  // A suit never undoes a judgment, and a repeated filing has no effect.
  claim if reply is :suit {
    result == if self is :in_court | :upheld | :withdrawn(_) { none } else { some(Stage.in_court) }
  }

  claim if reply is :judgment {
    result == if self is :upheld | :withdrawn(_) { none } else { some(Stage.upheld) }
  }

  // A dismissal ends just the claims that are in court, and the upheld ones whose files it lists.
  claim if reply is :dismissal {
    result
      == if self is :in_court or (self is :upheld and is_listed) {
        some(Stage.dismissed(effective))
      } else {
        none
      }
  }

  match (self, reply) {
    (:withdrawn(_), _) => none
    (_, :withdrawal) => :withdrawn(effective)
    (:noticed, :counter_notice) => :countered(effective)
    (_, :counter_notice) => none
    (:in_court | :upheld, :suit) => none
    (_, :suit) => :in_court
    (:upheld, :judgment) => none
    (_, :judgment) => :upheld
    (:in_court, :dismissal) => :dismissed(effective)
    (:upheld, :dismissal) if is_listed => :dismissed(effective)
    (_, :dismissal) => none
  }
}
