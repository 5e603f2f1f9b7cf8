// One spot that an advertiser is owed, and each attempt to air it. No other module can change a
// Spot.
import server/store
import ./airtime { Span }
import ./names { Length, Name }
import ./refusal { Refusal }

// How long playback has to report on a spot, from the end of its break.
const time_to_report = 15m

// A spot that's clipped this often is probably too short, and would be clipped in any break.
const max_clips = 3

pub type AiredSeconds = Int where 0 <= it <= names.max_length

pub type Witness = playback | reviewer(name: Text)

pub data Outcome { seconds: AiredSeconds, witness: Witness }

// One sending of a spot to a break.
pub data Attempt { break_name: Name, span: Span, outcome: Outcome? = none }

// The first attempt is the original, and the rest are make-goods.
pub type Spot { pub readonly length: Length, pub readonly attempts: List<Attempt> = [] }
  // A spot is only replaced once it's known to have fallen short.
  claim every i in 1..@attempts.size {
    @attempts[i - 1].outcome is some(outcome) and outcome.seconds < @length
  }

// Data that's already saved has the field under this name.
pub Spot is store.Row { attempts as "placements" }

// Each Span is that of the spot's latest break.
pub type Stage = unsent | unreported(Span) | fell_short(Span) | aired

pub type Verdict = aired | clipped | missed

pub fn Spot.new(length: Length) -> Spot { Spot { length } }

pub fn Spot.verdict(self, outcome: Outcome) -> Verdict {
  if outcome.seconds == 0 { :missed } else if outcome.seconds < @length { :clipped } else { :aired }
}

pub fn Spot.stage(self) -> Stage {
  latest = @attempts.last() else return :unsent
  outcome = latest.outcome else return :unreported(latest.span)
  if @verdict(outcome) is :aired { :aired } else { :fell_short(latest.span) }
}

pub fn Spot.is_owed(self) -> Bool {
  // A spot that's been sent is owed again just when it's known to have been missed or clipped.
  claim if @attempts.last() is some(latest) {
    result == (latest.outcome is some(outcome) and outcome.seconds < @length)
  }

  @stage() is :unsent | :fell_short(_)
}

// Such a spot is still owed, but it isn't sent again.
pub fn Spot.is_clipped_too_often(self) -> Bool {
  claim result == (@times_clipped() >= 3)

  @attempts.count(it => it.outcome is some(outcome) and @verdict(outcome) is :clipped) >= max_clips
}

pub spec fn Spot.times_clipped(self) -> Int {
  @attempts.count(it => it.outcome is some(outcome) and 0 < outcome.seconds < @length)
}

pub fn Spot.is_held(self, now: Moment) -> Bool {
  claim result
    == (@attempts.last() is some(latest)
      and latest.outcome is none
      and now >= latest.span.end() + 15m)

  @stage() is :unreported(span) and now >= span.end() + time_to_report
}

// Viewers may have seen some of it, unless someone has said that none of it aired.
pub fn Attempt.may_have_aired(self) -> Bool { @outcome?.seconds != 0 }

// Whether a new list, or the one that's moving, has to allow for this attempt.
pub fn Attempt.counts_against(self, moving: Name?) -> Bool {
  @may_have_aired() and @break_name != moving
}

// Whether this is the earlier spot with all of its attempts, and each outcome that they had.
pub fn Spot.continues(self, earlier: Spot) -> Bool {
  @length == earlier.length
    and @attempts.size >= earlier.attempts.size
    and every i, attempt in earlier.attempts {
      @attempts[i].break_name == attempt.break_name
        and @attempts[i].span == attempt.span
        and (attempt.outcome is none or @attempts[i].outcome == attempt.outcome)
    }
}

pub fn Spot.send(edit self, break_name: Name, span: Span) {
  require @is_owed()

  // The earlier attempts stay on record.
  claim @attempts == old @attempts + [Attempt { break_name, span }]
  claim @continues(old self)

  @attempts.push(Attempt { break_name, span })
}

// Gives the attempt that's still to come a new time.
pub fn Spot.move_to(edit self, span: Span, now: Moment) {
  require @stage() is :unreported(present) and present.start >= now

  claim @is_moved(old self, span)

  @attempts[@attempts.size - 1].span = span
}

// Whether this is the earlier spot, changed only in the time of an attempt that has no outcome.
pub fn Spot.is_moved(self, earlier: Spot, span: Span) -> Bool {
  latest = earlier.attempts.last() else return false
  @length == earlier.length
    and @attempts.size == earlier.attempts.size
    and latest.outcome is none
    and @attempts.last() == Attempt { ..latest, span }
    and every i in 0..@attempts.size - 1 { @attempts[i] == earlier.attempts[i] }
}

// Records how much of the spot aired in a break. Saying the same again changes nothing.
pub fn Spot.settle(edit self, break_name: Name, outcome: Outcome, now: Moment) {
  claim @attempts.size == old @attempts.size and @continues(old self)

  claim if succeeds { @has_outcome(break_name, outcome.seconds) }

  // An outcome is final, and one for an earlier break is never taken for the make-good's.
  claim every i, attempt in old @attempts {
    if attempt.outcome is not none or attempt.break_name != break_name { @attempts[i] == attempt }
  }

  // A review can't get ahead of a report that isn't overdue.
  claim if outcome.witness is :reviewer(_) and not (old self).is_held(now) { self == old self }

  index = @attempts.find_where(each => each.break_name == break_name) else fail Refusal.not_in_break
  attempt = @attempts[index]
  if attempt.outcome is some(earlier) {
    if earlier.seconds != outcome.seconds { fail Refusal.settled }
    return
  }

  if outcome.witness is :reviewer(_) and not @is_held(now) { fail Refusal.not_held }
  if outcome.seconds > @length { fail Refusal.bad_seconds }
  if outcome.seconds > 0 and now < attempt.span.start { fail Refusal.early }
  @attempts[index].outcome = outcome
}

pub spec fn Spot.has_outcome(self, break_name: Name, seconds: AiredSeconds) -> Bool {
  any it in @attempts {
    it.break_name == break_name and it.outcome?.seconds == seconds
  }
}
