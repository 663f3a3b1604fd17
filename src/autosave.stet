// When the game is saved, what waits for that, and when the player is told that it isn't.
//
// Saving has a task of its own, so that keys don't wait for the disk. The screen's task offers it
// each change, and the two share a Backlog.
import tasks
import extra/term_ui as ui
import ./app { App }
import ./keeper { Keeper }
import ./save_file { Trouble }
import ./save_format

// How long a change may wait to be saved before the player sees "Not saved".
const time_to_warn = 1s

// How long after a save has failed it's tried again.
const retry_interval = 500ms

// How long the first screen waits for the first save.
const pause_at_start = 250ms

// Once saving is more than `lag_that_slows_keys` behind, each key waits up to `pause_per_key`.
const lag_that_slows_keys = 250ms
const pause_per_key = 100ms

// How long Ctrl-Z waits for a save.
const pause_at_suspend = 1s

// How long the last save may take after a signal such as SIGTERM.
pub const time_to_stop = 30s

// The saving task

// Saves each change at once, until play has ended, and returns how the last save went. Changes that
// come during a save share the next.
pub fn keep_saving(edit kept: Keeper) -> Trouble? {
  // A signal mustn't stop a save halfway, or prevent the last one.
  outcome = tasks.uncanceled(forever, () => save_until_play_ends(edit kept))
  Autosave.finish()
  outcome
}

fn save_until_play_ends(edit kept: Keeper) -> Trouble? {
  var unsaved = save_latest(edit kept)

  // Another game may have taken the file since it was found to be missing.
  if unsaved is some(trouble) and trouble.is_taken { return trouble }

  while Autosave.is_playing() or Autosave.is_behind() {
    patience = if unsaved is none { forever } else { retry_interval }
    _ = backlog_changed.wait_until(patience, () => Autosave.is_behind())
    unsaved = save_latest(edit kept)
  }

  Trouble { message: "your game wasn't saved: {(try unsaved).message}" }
}

fn save_latest(edit kept: Keeper) -> Trouble? {
  unsaved = kept.save(Autosave.begin_save())
  Autosave.end_save(unsaved is not none)
  unsaved
}

// What the screen's task calls, in the order of a run

// The first save may yet find that the file is another game's, which ends the program.
pub fn wait_for_first_save() { catch_up(pause_at_start) }

// Has the view's keys wait for the saving where they need to. It takes none of them.
pub fn pace_keys() {
  ui.intercept_keys(event => {
    Autosave.note_key(Clock.monotonic())
    if event is :key(:char('z'), :ctrl) { save_before_suspending() }
    hold_back_flood()
    false
  })
}

// Ctrl-Z stops the saving too, and a game that's suspended may never run again.
fn save_before_suspending() {
  catch_up(pause_at_suspend)
  if not Autosave.is_saved() { Log.line("gather: Not saved. Resume the game to save it.") }
}

// A flood of keys that each make a maze would leave the saving too little time. But nothing is
// drawn during this wait, so it mustn't hold up the warning.
fn hold_back_flood() {
  if Autosave.lag(Clock.monotonic()) > lag_that_slows_keys {
    catch_up(min(pause_per_key, time_until_warning()))
  }
}

pub fn is_warning_due() -> Bool { time_until_warning() == 0s }

// Has the game saved if it has changed.
pub fn offer(state: App) { Autosave.offer(save_format.encode(state)) }

// Makes the view run again when the warning is due, without a key.
pub fn set_warning_timer() {
  if not Autosave.is_saved() { _ = ui.every("warning", time_until_warning()) }
}

// Asks for the last save. Returns whether that was over before the warning was due.
pub fn end_play(last: App) -> Bool {
  Autosave.end_play(save_format.encode(last), Clock.monotonic())
  backlog_changed.wait_until(time_until_warning(), () => Autosave.is_finished())
}

pub fn wait_for_last_save() {
  _ = backlog_changed.wait_until(forever, () => Autosave.is_finished())
}

// Gives the saving task a moment to try the latest change.
fn catch_up(patience: Duration) {
  _ = backlog_changed.wait_until(patience, () => not Autosave.is_behind())
}

// A failure is told at once, and a slow save once its oldest change has waited long enough.
fn time_until_warning() -> Duration {
  if Autosave.has_failed() { return 0s }
  max(time_to_warn - Autosave.lag(Clock.monotonic()), 0s)
}

// What the two tasks share

pub const backlog_changed = tasks.Notify.new()

pub shared port Autosave = Backlog {
  note_key,
  offer,
  end_play,
  begin_save,
  end_save,
  finish,
  is_playing,
  is_finished,
  is_behind,
  has_failed,
  is_saved,
  lag,
}

type Stage = playing | saving_last | finished

// Each `since` is the time of the oldest change: among those that wait for a save, or in the one
// under way.
pub type Backlog {
  latest: List<u8>,
  last_key_at: MonotonicTime,
  waiting_since: MonotonicTime?,
  saving_since: MonotonicTime? = none,
  last_save_failed: Bool = false,
  stage: Stage = :playing,
}

// It begins with the first game waiting to be saved.
pub fn Backlog.new(first: App, now: MonotonicTime) -> Backlog {
  Backlog { latest: save_format.encode(first), last_key_at: now, waiting_since: now }
}

// A change is as old as the key that made it, which may have had to wait.
fn Backlog.note_key(edit self, now: MonotonicTime) { @last_key_at = now }

fn Backlog.offer(edit self, contents: [u8]) {
  if contents == @latest { return }
  @latest = contents
  @ask_for_save(@last_key_at)
}

// Asks for one more save even if nothing has changed, since the file may have been removed.
fn Backlog.end_play(edit self, contents: [u8], now: MonotonicTime) {
  if not @is_playing() { return }
  (@latest, @stage) = (contents, :saving_last)
  @ask_for_save(now)
}

fn Backlog.ask_for_save(edit self, now: MonotonicTime) {
  @waiting_since = @waiting_since else now
  backlog_changed.wake_all()
}

fn Backlog.begin_save(edit self) -> List<u8> {
  @saving_since = @waiting_since.take()
  @latest
}

fn Backlog.end_save(edit self, has_failed: Bool) {
  (@saving_since, @last_save_failed) = (none, has_failed)
  backlog_changed.wake_all()
}

fn Backlog.finish(edit self) {
  @stage = :finished
  backlog_changed.wake_all()
}

fn Backlog.is_playing(self) -> Bool { @stage is :playing }

fn Backlog.is_finished(self) -> Bool { @stage is :finished }

// Whether a change waits for a save, or is in one. A change whose save has failed does neither.
fn Backlog.is_behind(self) -> Bool { @saving_since is not none or @waiting_since is not none }

fn Backlog.has_failed(self) -> Bool { @last_save_failed }

fn Backlog.is_saved(self) -> Bool { not @is_behind() and not @has_failed() }

// How long the oldest change has waited to be saved.
fn Backlog.lag(self, now: MonotonicTime) -> Duration {
  now - (@saving_since else @waiting_since else now)
}
