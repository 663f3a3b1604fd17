// Where this run's game is kept, if anywhere, and the task that saves it as it changes.
import tasks
import ./app { App }
import ./save_file { SaveFile, Trouble }

pub type Keeper = practice | nowhere | file(SaveFile)

// Returns the saved game, if there is one.
pub fn Keeper.open(edit self) -> App? {
  if edit self is :file(file) { file.open() } else { none }
}

// Returns why the game isn't saved, or none if all is well.
pub fn Keeper.save(edit self, contents: [u8]) -> Trouble? {
  match edit self {
    :practice => none
    :nowhere => Trouble { message: "neither XDG_STATE_HOME nor HOME is set" }
    :file(file) => {
      file.save(contents) catch trouble { return trouble }
      none
    }
  }
}

// Saves each change at once, until the game is closed, and returns how the last save went. Changes
// that come during a save share the next. It has a task of its own, so keys don't wait for the
// disk.
pub fn Keeper.keep_saving(edit self) -> Trouble? {
  // A signal mustn't stop a save halfway, or prevent the last one.
  outcome = tasks.uncanceled(forever, () => @save_until_closed())
  Autosave.finish()
  outcome
}

fn Keeper.save_until_closed(edit self) -> Trouble? {
  var unsaved = @save_latest()

  // Another game may have taken the file since it was found to be missing.
  if unsaved is some(trouble) and trouble.is_taken { return trouble }

  while Autosave.is_open() or Autosave.is_behind() {
    patience = if unsaved is none { forever } else { retry_interval }
    _ = backlog_changed.wait_until(patience, () => Autosave.is_behind())
    unsaved = @save_latest()
  }

  Trouble { message: "your game wasn't saved: {(try unsaved).message}" }
}

fn Keeper.save_latest(edit self) -> Trouble? {
  unsaved = @save(Autosave.begin_save())
  Autosave.end_save(unsaved is not none)
  unsaved
}

// Gives that task a moment to try the latest change.
pub fn catch_up(patience: Duration) {
  _ = backlog_changed.wait_until(patience, () => not Autosave.is_behind())
}

// Returns whether that task ended in time.
pub fn wait_for_end(patience: Duration) -> ignorable Bool {
  backlog_changed.wait_until(patience, () => Autosave.is_finished())
}

// How long a change may wait to be saved before the player is told.
const time_to_warn = 1s
const retry_interval = 500ms
pub const backlog_changed = tasks.Notify.new()

// What the view and that task tell each other.
pub shared port Autosave = Backlog {
  note_key,
  offer,
  close,
  begin_save,
  end_save,
  finish,
  is_open,
  is_finished,
  is_behind,
  lag,
  time_until_warning,
}

type Stage = open | closed | finished

// Each `since` is the time of the oldest change: among those that wait for a save, or in the one
// under way.
pub type Backlog {
  latest: List<u8>,
  last_key_at: MonotonicTime,
  waiting_since: MonotonicTime?,
  saving_since: MonotonicTime? = none,
  has_failed: Bool = false,
  stage: Stage = :open,
}

pub fn Backlog.new(contents: [u8], now: MonotonicTime) -> Backlog {
  Backlog { latest: contents, last_key_at: now, waiting_since: now }
}

// A change is as old as the key that made it, which may have had to wait.
fn Backlog.note_key(edit self, now: MonotonicTime) { @last_key_at = now }

fn Backlog.offer(edit self, contents: [u8]) {
  if contents == @latest { return }
  @latest = contents
  @ask_for_save(@last_key_at)
}

// Asks for one more save even if nothing has changed, since the file may have been removed.
fn Backlog.close(edit self, contents: [u8], now: MonotonicTime) {
  if not @is_open() { return }
  (@latest, @stage) = (contents, :closed)
  @ask_for_save(now)
}

fn Backlog.ask_for_save(edit self, now: MonotonicTime) {
  @waiting_since = @waiting_since else now
  backlog_changed.wake_all()
}

fn Backlog.begin_save(edit self) -> List<u8> {
  @saving_since = @waiting_since.take()
  @latest
}

fn Backlog.end_save(edit self, has_failed: Bool) {
  (@saving_since, @has_failed) = (none, has_failed)
  backlog_changed.wake_all()
}

fn Backlog.finish(edit self) {
  @stage = :finished
  backlog_changed.wake_all()
}

fn Backlog.is_open(self) -> Bool { @stage is :open }

fn Backlog.is_finished(self) -> Bool { @stage is :finished }

fn Backlog.is_behind(self) -> Bool { @saving_since is not none or @waiting_since is not none }

// How long the oldest change has waited to be saved.
fn Backlog.lag(self, now: MonotonicTime) -> Duration {
  now - (@saving_since else @waiting_since else now)
}

// It's 0s while "Not saved" is due, and none if all is saved.
fn Backlog.time_until_warning(self, now: MonotonicTime) -> Duration? {
  if @has_failed { return 0s }
  if @is_behind() { max(time_to_warn - @lag(now), 0s) } else { none }
}
