import system { FakeDisk }
import ./levels { Room }
import ./maze { Direction }

with Fs, Disk, FileInfo, FileControl = FakeDisk.new()

// The bytes of one game after this many moves.
fn game_after(moves: Int) -> List<u8> {
  var state = App.new(1, 1, Room { columns: 4, rows: 3 })
  for made in 0..moves {
    state.move(if made % 2 == 0 { Direction.left } else { :right }, 0s)
  }

  save_format.encode(state)
}

fn saved_at(take path: Path, moves: Int) -> SaveFile {
  var file = SaveFile.new(path)
  expect file.open() is none
  file.save(game_after(moves))
  file
}

fn moves_in(take path: Path) -> Int? {
  var file = SaveFile.new(path)
  file.open()?.game.moves.size
}

fn refusal(f: fn() fails Trouble) -> Text {
  f() catch trouble { return "{trouble.message}" }
  panic("it wasn't refused")
}

test "the file is in use, by any of its names, until its game lets go" {
  var first = saved_at("game", 0)
  file_details.make_symlink("game", "link")
  for moves in 1..=2 {
    expect refusal(() => { _ = moves_in("game") }).contains("in use by another game")
    expect refusal(() => { _ = moves_in("link") }).contains("in use by another game")
    first.save(game_after(moves))
  }

  _ = take first
  expect moves_in("game") == 2
}

test "a save goes through a link, and leaves nothing beside the file" {
  io.make_folders("kept")
  file_details.make_symlink("kept/game", "link")
  _ = saved_at("link", 1)
  expect moves_in("kept/game") == 1 and io.list_names("kept") == ["game"]
}

test "of two games that found no file, only the first to save gets it" {
  var second = SaveFile.new("game")
  expect second.open() is none
  first = saved_at("game", 1)
  expect second.save(game_after(2)) fails Trouble { is_taken: true, .. }
  _ = take first
  expect second.save(game_after(2)) fails Trouble { is_taken: true, .. }
  expect moves_in("game") == 1
}

test "a file that another program put there is left alone, and one that's gone is written again" {
  var file = saved_at("game", 1)
  if each(true, false) { io.save("game", "hello") } else { Fs.files["game"] = copy "hello".bytes }
  expect refusal(() => file.save(game_after(2))).contains("another program has changed it")
  expect io.read("game") == "hello".bytes

  io.remove("game")
  file.save(game_after(1))
  expect io.read("game") == game_after(1)
}

test "a read-only game opens, and is saved once it can be" {
  _ = saved_at("game", 1)
  file_details.chmod("game", 0o444)
  var file = SaveFile.new("game")
  expect file.open() is not none
  expect refusal(() => file.save(game_after(2))).contains("denied")
  file_details.chmod("game", 0o644)
  file.save(game_after(2))
  expect io.read("game") == game_after(2)
}

test "whichever step of a save fails, a whole game is left, and the next save works" {
  var file = saved_at("game", 1)
  Fs.failing_changes = [each(0..8)]
  file.save(game_after(2)) catch _ {}
  expect [game_after(1), game_after(2)].has(io.read("game"))

  Fs.failing_changes = []
  file.save(game_after(2))
  Disk.restart(each(0..3))
  expect io.read("game") == game_after(2) and io.list_names(".") == ["game"]
}

test "a power cut at any step leaves the game from before the save or after it" {
  had_game = each(true, false)
  var file = if had_game { saved_at("game", 1) } else { SaveFile.new("game") }
  Disk.power_loss_after = each(0..8)
  var was_saved = true
  file.save(game_after(2)) catch _ { was_saved = false }
  _ = take file
  Disk.restart(each(0..6))
  found = moves_in("game")
  expect found == 2 or (not was_saved and found == (if had_game { 1 } else { none }))
}

test "however a save fails, it doesn't blame another game when there's none" {
  var file = if each(true, false) { saved_at("game", 1) } else { SaveFile.new("game") }
  reason = each(system.FsError.busy, :exists, :full, :other)
  match each(0..5) {
    0 => Disk.write_at.answer_next(:failed(reason))
    1 => Disk.sync_yielding.answer_next(:failed(reason))
    2 => Disk.sync_yielding.answer_next(:timed_out)
    3 => Disk.publish.answer_next(:failed(reason))
    else => Disk.open_to_change.answer_next(:failed(reason))
  }

  expect not refusal(() => file.save(game_after(2))).contains("another game")
}

type Event = start(by_link: Bool) | move | quit | chmod(is_writable: Bool)

test "whatever the file's mode is or was, a game opens exactly if no other is running" (
  events: List<Event>,
) {
  _ = saved_at("game", 0)
  file_details.make_symlink("game", "link")
  file_details.chmod("game", 0o444)
  var running: SaveFile? = none, is_writable = false, moves = 0
  for event in events {
    match event {
      :start(by_link) => {
        var file = SaveFile.new(if by_link { "link" } else { "game" })
        if running is none {
          expect file.open()?.game.moves.size == moves
          running = file
        } else {
          expect refusal(() => { _ = file.open() }).contains("in use by another game")
        }
      }
      :move => if edit running is some(file) {
        if is_writable {
          moves += 1
          file.save(game_after(moves))
        } else {
          expect refusal(() => file.save(game_after(moves + 1))).contains("denied")
        }
      }
      :quit => running = none
      :chmod(to) => {
        is_writable = to
        file_details.chmod("game", if is_writable { 0o644 } else { 0o444 })
      }
    }
  }

  expect io.read("game") == game_after(moves)
}
