// Where this run's game is kept, if anywhere, and the task that saves it as it changes.
import tasks
import ./app { App }
import ./save_file { SaveFile, Trouble }

pub type Keeper = practice | nowhere | file(SaveFile)

// Returns the saved game, if there is one.
pub fn Keeper.open(edit self) -> App? {
  if edit self is :file(file) { file.open() } else { none }
}

// Returns why the game isn't saved, or none if all is well.
pub fn Keeper.save(edit self, contents: [u8]) -> Trouble? {
  match edit self {
    :practice => none
    :nowhere => Trouble { message: "neither XDG_STATE_HOME nor HOME is set" }
    :file(file) => {
      file.save(contents) catch trouble { return trouble }
      none
    }
  }
}

// Saves each change at once, until it's canceled. Changes that come during a save share the next.
// It has a task of its own, so that keys don't wait for the disk.
pub fn Keeper.keep_saving(edit self) {
  loop {
    patience = if Autosave.is_unsaved() { retry_interval } else { forever }
    _ = backlog_changed.wait_until(patience, () => Autosave.is_behind())
    if tasks.is_canceled() { return }
    contents = Autosave.latest()
    Autosave.report(contents, @save(contents) is not none)
  }
}

// Gives that task a moment to try the latest change.
pub fn catch_up(patience: Duration) {
  _ = backlog_changed.wait_until(patience, () => not Autosave.is_behind())
}

const retry_interval = 500ms
const backlog_changed = tasks.Notify.new()
pub const unsaved_changed = tasks.Notify.new()

// What the view and that task tell each other.
pub shared port Autosave = Backlog { offer, latest, is_behind, is_overdue, report, is_unsaved }

pub type Backlog {
  offered: List<u8>,
  tried: List<u8>,
  has_failed: Bool,
  behind_since: MonotonicTime? = none,
}

pub fn Backlog.new(tried: [u8], has_failed: Bool) -> Backlog {
  Backlog { offered: tried, tried, has_failed }
}

fn Backlog.offer(edit self, contents: [u8], now: MonotonicTime) {
  if not @is_behind() { @behind_since = now }
  @offered = contents
  if @is_behind() { backlog_changed.wake_all() }
}

fn Backlog.latest(self) -> List<u8> { @offered }

fn Backlog.is_behind(self) -> Bool { @offered != @tried }

fn Backlog.is_overdue(self, now: MonotonicTime) -> Bool {
  @is_behind() and @behind_since is some(since) and now - since > 250ms
}

fn Backlog.report(edit self, tried: [u8], has_failed: Bool) {
  if has_failed != @has_failed { unsaved_changed.wake_all() }
  (@tried, @has_failed) = (tried, has_failed)
  backlog_changed.wake_all()
}

fn Backlog.is_unsaved(self) -> Bool { @has_failed }
