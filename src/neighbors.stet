// Measures how near a time is to the saved breaks, and finds the rivals in those that are close.
// Below, `moving` names a saved break whose old time doesn't count, and is none for a new one.
import ./airtime { Span, longest_break }
import ./lineups { Entry }
import ./lookups
import ./names { Name, SpotId }
import ./state { Break, State }

// Lengths are in whole seconds, so breaks that seem any closer than this may really be touching.
const least_gap = 1s

// Breaks that are less than this far apart are close. To viewers, their spots are side by side.
const rival_gap = 30s

// Two lists that overlap or touch would play as one, with nothing to keep rivals apart.
pub fn runs_into_another_break(state: State, span: Span, moving: Name?) -> Bool {
  claim result == not stands_apart(state, span, moving)

  not breaks_within(state, least_gap, span, moving).is_empty()
}

// What viewers may have seen, or may yet see, in the breaks that are close to the span.
pub fn close_entries(state: State, span: Span, moving: Name?) -> List<Entry> {
  claim every entry: Entry {
    result.any(it => lineups.is_rival(it, entry)) == has_close_rival(state, span, entry, moving)
  }

  close = breaks_within(state, rival_gap, span, moving)
  var entries = List<Entry>()
  for done, (name, other) in close {
    invariant every entry: Entry {
      entries.has(entry) == any (earlier, sent) in close[..done] {
        sent.lineup.entries.has(entry) and not was_wholly_missed(state, earlier, entry.spot)
      }
    }

    entries.append(other.lineup.entries.filter(it => state.attempt(name, it.spot).may_have_aired()))
  }

  entries
}

fn breaks_within(state: State, gap: Duration, span: Span, moving: Name?) -> List<(Name, Break)> {
  claim every (name, other) in result {
    name != moving and state.breaks.row(name) == other and comes_within(state, name, gap, span)
  }

  claim every name: Name {
    if name != moving
        and state.breaks.row(name) is some(other)
        and comes_within(state, name, gap, span) {
      result.has((name, other))
    }
  }

  first = span.start - gap - longest_break
  last = span.end() + gap
  lookups.breaks_starting(state, first, last).filter(((name, other)) => {
    if name == moving { return false }
    end = on_air_until(state, name, other) else return false
    span.start - end < gap and other.span.start - span.end() < gap
  })
}

// A list with these entries neither runs into another break, nor has a rival in a close one.
pub spec fn keeps_clear(state: State, span: Span, entries: [Entry], moving: Name?) -> Bool {
  stands_apart(state, span, moving)
    and every entry in entries { not has_close_rival(state, span, entry, moving) }
}

// Viewers get a second or more of something else between this break and any other's spots.
pub spec fn stands_apart(state: State, span: Span, moving: Name?) -> Bool {
  every name: Name { name == moving or not comes_within(state, name, 1s, span) }
}

// A break that's less than 30 seconds away has a rival of this entry, which wasn't wholly missed.
pub spec fn has_close_rival(state: State, span: Span, entry: Entry, moving: Name?) -> Bool {
  any name: Name {
    name != moving
      and comes_within(state, name, 30s, span)
      and state.breaks.row(name) is some(other)
      and any rival in other.lineup.entries {
        lineups.is_rival(rival, entry) and not was_wholly_missed(state, name, rival.spot)
      }
  }
}

spec fn was_wholly_missed(state: State, break_name: Name, id: SpotId) -> Bool {
  spot = state.spots.row(id) else return false
  spot.attempts.first_where(it => it.break_name == break_name)?.outcome?.seconds == 0
}

// The span is less than `gap` from a saved break, which lasts until its spots have left the air.
spec fn comes_within(state: State, name: Name, gap: Duration, span: Span) -> Bool {
  other = state.breaks.row(name) else return false
  other.span.start - span.end() < gap and any i in 0..other.lineup.entries.size {
    latest_end(state, name, other, i) is some(end) and span.start - end < gap
  }
}

// One of the break's spots was, or may have been, still on the air or to come at this time.
spec fn may_be_playing(state: State, name: Name, sent: Break, at: Moment) -> Bool {
  any i in 0..sent.lineup.entries.size {
    latest_end(state, name, sent, i) is some(end) and at <= end
  }
}

// The latest time at which the list's entry `i` can have left the air, or none if it was missed.
spec fn latest_end(state: State, name: Name, sent: Break, i: Int) -> Moment? {
  claim if result is some(end) { end <= sent.span.end() }

  entries = sent.lineup.entries
  entry = try entries.get(i)
  attempt = try state.spots.row(entry.spot)?.attempts.first_where(it => it.break_name == name)
  outcome = attempt.outcome else return sent.span.end()
  if outcome.seconds == 0 { return none }
  prove entries[..i].sum(it => it.length) + entry.length <= entries.sum(it => it.length)
  sent.span.start + 1s * (entries[..i].sum(it => it.length) + min(outcome.seconds, entry.length))
}

// A break that's known to have been cut short or dropped frees the rest of its time, so that
// playback can try again straight away.
fn on_air_until(state: State, name: Name, sent: Break) -> Moment? {
  claim if result is some(last) {
    last <= sent.span.end() and may_be_playing(state, name, sent, last)
  }

  claim every i in 0..sent.lineup.entries.size {
    if latest_end(state, name, sent, i) is some(its_end) {
      result is some(last) and its_end <= last
    }
  }

  var cue = sent.span.start, end: Moment? = none
  for done, entry in sent.lineup.entries {
    invariant cue == sent.span.start + 1s * sent.lineup.entries[..done].sum(it => it.length)
    invariant if end is some(last) { last <= cue and may_be_playing(state, name, sent, last) }

    outcome = state.attempt(name, entry.spot).outcome else return sent.span.end()
    if outcome.seconds > entry.length { panic("a report of more than a spot's length is refused") }
    if outcome.seconds > 0 { end = cue + Duration.from_seconds(outcome.seconds) }
    cue += Duration.from_seconds(entry.length)
  }

  end
}
