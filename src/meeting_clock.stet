// The clock that gives new entries their time. It's the computer's, unless the secretary holds it.
import time { Date }
import zone { LocalTime }
import ./meeting_time { Minute }

pub type MeetingClock {
  // There are no ports here, so the caller keeps this up to date.
  pub now: LocalTime,
  pub readonly held_at: Minute? = none,
}

pub fn MeetingClock.new(now: LocalTime) -> MeetingClock { MeetingClock { now } }

// The time that a new entry gets, if there's any way to know it.
pub fn MeetingClock.time(self, meets_on: Date) -> Minute? {
  @held_at else meeting_time.from_clock(@now, meets_on)
}

// With none, it follows the computer's clock again.
pub fn MeetingClock.hold(edit self, at: Minute?) { @held_at = at }

// What a change to the record does to the clock.
pub type ClockEffect = leave_alone | catch_up(Minute) | hold(Minute)

// Where the clock was held on each side of a change.
pub type ClockMove { before: Minute?, after: Minute? }

pub fn MeetingClock.apply(edit self, effect: ClockEffect) -> ClockMove {
  before = @held_at
  match effect {
    :leave_alone => {}
    // A held clock moves up to a later entry. Otherwise the screen would leave that entry out, and
    // the next one would go before it.
    :catch_up(entry_time) => @held_at = before.map(held => max(held, entry_time))
    :hold(at) => @held_at = at
  }

  ClockMove { before, after: @held_at }
}

// If the secretary has since set it to another minute, that one stays.
pub fn MeetingClock.undo(edit self, move: ClockMove) {
  if @held_at == move.after { @held_at = move.before }
}
