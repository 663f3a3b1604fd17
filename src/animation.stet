// How far the robots' slide and a finish's celebration have got. Both begin with the last move.
import ./app { App }

pub const slide_time = 100ms
pub const celebration_time = 2s
pub const frame_time = 20ms

pub fn slide_percent(state: App, now: Duration) -> Int? { percent_of(slide_time, state, now) }

pub fn celebration_percent(state: App, now: Duration) -> Int? {
  if state.game.outcome() is none { none } else { percent_of(celebration_time, state, now) }
}

pub fn is_running(state: App, now: Duration) -> Bool {
  slide_percent(state, now) is not none or celebration_percent(state, now) is not none
}

// Returns a time by which nothing is moving.
pub fn time_at_rest(state: App) -> Duration { (state.motion?.at else 0s) + celebration_time }

// Returns how far an animation has got, or none once it's over.
fn percent_of(length: Duration, state: App, now: Duration) -> Int? {
  passed = now - (try state.motion).at
  if passed < length { 100 * passed.ms() / length.ms() } else { none }
}
