// The file that holds a saved game, which one running game at a time may use.
//
// A game locks the file itself, so any name for it meets the same lock. A save puts a new file in
// its place, which is locked before it gets the name. `io.save` can't do that, and would leave a
// moment in which a second game could take over.
//
// A save runs while the game is on show, so its calls on files go through `aside`, except for
// renaming a draft and removing one that failed. Those of `open` needn't, as there's no screen yet.
import cores
import file_details
import io
import system { Disk }
import tasks
import ./app { App }
import ./save_format

pub type SaveFile {
  path: Path,
  own_folder: Path?,  // made if it's missing
  locked: io.File? = none,
  contents: List<u8>? = none,  // what this game last read there or wrote

  // False from a rename until its folder has been synced, since a power cut could still undo it.
  // Until then, even the same contents are saved again.
  is_durable: Bool = true,
}

// `message` names the file and the reason. `is_taken` means that the file is someone else's.
pub data Trouble { message: LogLine, is_taken: Bool = false }

pub fn SaveFile.new(take path: Path, take own_folder: Path? = none) -> SaveFile {
  SaveFile { path, own_folder }
}

// Opening

// Takes the file for this game, and changes nothing in it. Returns none if there's no file.
pub fn SaveFile.open(edit self) -> App? fails Trouble {
  @load() catch e {
    fail match e {
      Trouble(trouble) => trouble
      io.Error(error) => @trouble(error)
      save_format.Problem(problem) => Trouble { message: "{@path.display()}: {problem.reason}" }
    }
  }
}

fn SaveFile.load(edit self) -> App? {
  file = try lock(@path)

  // Some other file may be far too large to read.
  start =
    file.read_exact(0, save_format.heading.size) else fail save_format.Problem.not_a_saved_game
  if start != save_format.heading.bytes { fail save_format.Problem.not_a_saved_game }

  contents = file.read_all()
  state = save_format.decode(contents)
  (@locked, @contents) = (file, contents)
  state
}

// Saving

// After a crash, the file has these contents or the ones before, and never a part of either.
pub fn SaveFile.save(edit self, contents: [u8]) fails Trouble {
  {
    is_there = @lock_if_unchanged()
    if is_there and @is_durable and @contents is some(last) and last == contents { return }
    if not is_there and @own_folder is some(folder) { aside(folder, () => io.make_folders(folder)) }
    @write_new_file(contents, if is_there { :writable } else { :nothing })
  } catch io.Error(error) {
    // If a file took the name during the save, this says whose it is.
    if error.reason is :exists {
      _ = @lock_if_unchanged() catch io.Error(found) { fail @trouble(found) }
    }

    fail @trouble(error)
  }
}

// Locks the file that has the name now, unless this game already holds it, and returns false if
// there's none. If it isn't as this game left it, this lets go of it and fails.
fn SaveFile.lock_if_unchanged(edit self) -> Bool {
  if not (@locked is some(held) and is_at(held, @path)) {
    @locked = aside(@path, () => lock(@path))
  }

  file = @locked else return false
  if @contents is some(last)
      and aside(@path, () => file.size() == last.size and file.read_all() == last) {
    return true
  }

  @locked = none
  fail changed(@path)
}

// Opens a draft, fills it, gives it the file's name, and syncs the folder.
fn SaveFile.write_new_file(edit self, contents: [u8], overwrite: system.Overwrite) {
  (target, _folder, draft) = aside(@path, () => open_draft(@path, overwrite))
  {
    aside(@path, () => fill_draft(draft, contents))

    // On a slow disk, there's been time for another game's file to get the name.
    _ = @lock_if_unchanged()
    rename_draft(draft)
  } catch e {
    // A failing disk may have given it the name all the same, and then it's still this game's.
    if is_at(draft, @path) catch _ { false } {
      @adopt_draft(draft, contents)
    } else {
      _ = Disk.unlink(draft.handle)
    }

    fail e
  }

  @adopt_draft(draft, contents)
  aside(@path, () => io.sync_parent(target))
  @is_durable = true
}

// Returns where the path leads, that place's folder, which has to stay open, and a new file there.
fn open_draft(path: Path, overwrite: system.Overwrite) -> (Path, system.OpenFile, io.File) {
  if path.display().ends_with("/") { fail io.error(path, :is_folder) }
  target = file_details.resolve_link(path)
  name = target.name() else fail io.error(path, :is_folder)
  folder = match Disk.open_to_change(:path(target)) {
    :ok(opened) => opened
    :failed(reason) => fail io.error(path, reason)
  }

  draft = match Disk.draft(folder, name.bytes, overwrite, none) {
    :ok(opened) => io.File.of(opened, path.display())
    // Drafts for a new name take turns.
    :failed(:busy) if overwrite is :nothing => fail in_use(path)
    :failed(reason) => fail io.error(path, reason)
  }

  (target, folder, draft)
}

fn fill_draft(draft: io.File, contents: [u8]) {
  draft.lock(0s)
  draft.add(contents)
  draft.sync()
}

// `aside` wouldn't help here. Under package.stet's limits, Stet checks and makes a rename on this
// thread in any case, so a disk that hangs in it freezes the screen.
fn rename_draft(draft: io.File) {
  match Disk.publish(draft.handle, even_if_canceled: true, stays_open: true) {
    :done => {}
    :failed(reason) => fail draft.error(reason)
    else => fail draft.error(:other)
  }
}

// Holds a draft that has got the name, and lets go of the file that had it.
fn SaveFile.adopt_draft(edit self, take draft: io.File, contents: [u8]) {
  (@locked, @contents, @is_durable) = (draft, contents, false)
}

// Locking

// Opens and locks the file that has this name, or returns none if there isn't one.
fn lock(path: Path) -> io.File? {
  // Games that start together can be in each other's way, and one of them should still get it.
  for _ in 0..5 {
    { return try_lock(path) } catch Trouble(_) {}
    _ = tasks.sleep(Duration.from_ms(Random.below(10)))
  }

  try_lock(path)
}

fn try_lock(path: Path) -> io.File? {
  var file = file_details.open_regular_file(path) catch io.Error {
    reason: :missing | :not_folder,
    ..,
  } {
    return none
  }

  // A read-only game can still be played. Only a file that's open to write can be locked for one.
  var is_read_only = false
  {
    file = io.open_to_write(path, create: false)
  } catch io.Error { reason: :denied | :read_only, .. } {
    is_read_only = true
  }

  if is_read_only and not mark_as_only_reader(file) { fail in_use(path) }
  file.lock(0s, shared: is_read_only) catch io.Error { reason: :busy, .. } { fail in_use(path) }

  // If it's a game that has replaced the file since it was opened, the next try meets its lock.
  if not is_at(file, path) { fail changed(path) }
  file
}

// A shared lock keeps out writers, but not other readers. So a reader also takes a second kind, on
// the first byte, and asks whether anyone else has that. Of any two, the later sees the earlier.
fn mark_as_only_reader(file: io.File) -> Bool {
  if Disk.lock(file.handle, 0, 1, :shared) is :failed(reason) { fail file.error(reason) }
  match Disk.is_locked(file.handle, 0, 1) {
    :unlocked => true
    :locked => false
    :failed(reason) => fail file.error(reason)
  }
}

fn is_at(file: io.File, path: Path) -> Bool {
  aside(path, () => io.stat(path) is some(named) and named.is_same_file(file.stat()))
}

// What can go wrong

// Has another thread make `f`'s calls on files, so that a disk that hangs doesn't freeze the
// screen. A file still closes on the screen's thread, where it's dropped.
fn aside<R: Owned>(path: Path, f: concurrent fn() -> R fails io.Error | Trouble) -> R {
  cores.without_blocking(f) catch cores.Interrupted(_) { fail io.error(path, :canceled) }
}

// Only a lock shows that there's another game. Any other call may be `busy` for a slow disk.
fn in_use(path: Path) -> Trouble {
  Trouble { message: "{path.display()}: it's in use by another game", is_taken: true }
}

fn changed(path: Path) -> Trouble {
  Trouble { message: "{path.display()}: another program has changed it", is_taken: true }
}

fn SaveFile.trouble(self, error: io.Error) -> Trouble {
  if error.reason is :changed { return changed(@path) }
  Trouble { message: "{io.error(@path, error.reason)}" }
}
