// These tests run the real main as processes that share a simulated machine and its disk.
import file_details
import io
import unix
import extra/tui
import server/scenarios { HostProcess, main_host, read_file_bytes, start_command, wait, write_file }
import ./helpers { the_eleven, the_nine, the_ten, typed }
import ./main
import ./save_format

with scenarios

fn on_a_machine(scene: fn()) {
  scenarios.run(main.main, autostart: false, settings: ["COLORTERM=truecolor"], scene)
}

fn start(arguments: Str) -> HostProcess {
  game = start_command(arguments, has_terminal: true)
  wait(200ms)
  game
}

fn frame_of(game: HostProcess) -> tui.Frame {
  var screen = tui.Pane.new(80, 24, 0)
  _ = screen.push(game.terminal_output().bytes)
  screen.frame(0)
}

fn send(game: HostProcess, keys: Str) { game.type_text(typed(keys)) }

// Returns the text on the screen after these keys are typed, once the robots have come to rest.
fn press(game: HostProcess, keys: Str) -> ignorable Text {
  send(game, keys)
  wait(200ms)
  frame_of(game).text()
}

fn quit(game: HostProcess) {
  send(game, "q")
  expect game.wait_for_exit(1s) == 0
}

// Expects a run to end at once with this code, and returns the one line that it printed.
fn refusal(arguments: Str, exit_code: Int) -> Text {
  game = start(arguments)
  expect game.exit_code() == exit_code
  game.terminal_output().trim()
}

test "I come back to the same game, can undo to its start, and get the same later mazes" {
  on_a_machine(() => {
    first = start("--save F --level 14 --seed 1")
    at_start = frame_of(first).runs()
    press(first, "LURDL")
    left = frame_of(first).runs()
    quit(first)

    saved = read_file_bytes("F")
    for option in ["--seed 1", "--level 1"] {
      expect refusal("--save F {option}", 2).contains("F already exists")
    }

    expect read_file_bytes("F") == saved

    second = start("--save F")
    expect frame_of(second).runs() == left and press(second, "").contains("Moves 5   To beat 139")
    press(second, "uuuuu")
    expect frame_of(second).runs() == at_start
    expect press(second, "n").contains("To beat 137")
  })
}

test "my results are the same after quitting and coming back" {
  on_a_machine(() => {
    first = start("--save F --seed 1")
    verdict = press(first, "{the_eleven}r{the_ten}r{the_nine}urr{the_eleven}")
    list = press(first, "l")
    expect verdict.contains("★☆☆") and list.contains("Level 1  ★★★  9/10")
    quit(first)

    second = start("--save F")
    expect press(second, "") == verdict and press(second, "l") == list
  })
}

test "quitting doesn't clear a hint's cost" {
  on_a_machine(() => {
    first = start("--save F --seed 1")
    press(first, each("hr", "h"))
    quit(first)

    second = start("--save F")
    expect press(second, "").contains("Hinted") and not press(second, "").contains("Hint:")
    expect press(second, the_nine).contains("You beat the count by 1! ★☆☆")
    expect press(second, "l").contains("Level 1  ★☆☆  9/10")
    next = press(second, "l\r")
    expect next.contains("Level 2   Moves 0   To beat 14") and not next.contains("Hinted")
  })
}

test "the maze that I left is kept with my game" {
  on_a_machine(() => {
    first = start("--save F --level 14 --seed 1")
    at_start = frame_of(first).runs()
    press(first, "n")
    quit(first)

    second = start("--save F")
    expect press(second, "").contains("To beat 137") and press(second, "b").contains("To beat 139")
    expect frame_of(second).runs()[..23] == at_start[..23]
    quit(second)

    third = start("--save F")
    for (key, to_beat) in [("", 139), ("b", 137), ("n", 131)] {
      expect press(third, key).contains("Level 14   Moves 0   To beat {to_beat}")
    }
  })
}

test "the maze that I left keeps its level and its hint's cost, even after a kill" {
  on_a_machine(() => {
    first = start("--save F --seed 1")
    press(first, "h{the_nine}\r")
    first.signal(:kill)
    expect first.wait_for_exit(1s) == 137

    second = start("--save F")
    expect press(second, "b").contains("Level 1   Moves 0   To beat 10   Stacks 12   Hinted")
    expect press(second, the_nine).contains("You beat the count by 1! ★☆☆")
  })
}

// The last version without b wrote this, after `--level 14 --seed 1` and L U R D L.
const before_going_back: [u8] = embed "fixtures/before_going_back.game"

test "a game that was saved before there was b opens, with no maze to go back to" {
  on_a_machine(() => {
    write_file("F", before_going_back)
    game = start("--save F")
    opened = press(game, "")
    expect opened.contains("Moves 5   To beat 139") and not opened.contains("b back")
    expect press(game, "b") == opened
    expect press(game, "nn").contains("To beat 137")
    expect press(game, "b").contains("Moves 0   To beat 139")
  })
}

test "Ctrl-C, a signal and the end of the input lose nothing" {
  on_a_machine(() => {
    first = start("--save F --seed 1")
    send(first, "LD")
    wait(1ms)
    match each(0..4) {
      0 => send(first, "\x03")
      1 => first.signal(:hup)
      2 => first.signal(:term)
      else => first.close_input()
    }

    expect first.wait_for_exit(1s) is not none
    expect press(start("--save F"), "").contains("Moves 2 ")
  })
}

test "a file that's in use, damaged or not a saved game is named and left alone" {
  on_a_machine(() => {
    first = start("--save F")
    expect refusal("--save F", 1) == `gather: "F": it's in use by another game`
    expect press(first, "hh").contains("Moves 1 ")
    quit(first)

    whole = read_file_bytes("F") else panic("it wasn't saved")
    var changed = copy whole
    changed[whole.size / 2] ^= 1
    spoiled: List<(List<u8>, Str)> = [
      (copy whole[..whole.size / 2], "it's damaged"),
      (changed, "it's damaged"),
      ([], "it isn't a saved game"),
      (copy "hello".bytes, "it isn't a saved game"),
    ]
    for (contents, reason) in spoiled {
      write_file("F", contents)
      expect refusal("--save F", 1) == "gather: \"F\": {reason}"
        and read_file_bytes("F") == contents
    }

    write_file("F", whole)
    main_host().edit_disk(disk => disk.denied.push("F"))
    expect refusal("--save F", 1).contains("denied")
  })
}

test "with no options, my game is under XDG_STATE_HOME, or else under my home" {
  (variables, place) = each(
    ("HOME=/home/ann XDG_STATE_HOME=/state", "/state/gather/game"),
    ("HOME=/home/ann XDG_STATE_HOME=", "/home/ann/.local/state/gather/game"),
    ("HOME=/home/ann", "/home/ann/.local/state/gather/game"),
  )
  on_a_machine(() => {
    first = start(variables)
    expect press(first, "hh").contains("Level 1   Moves 1 ")
    quit(first)
    expect read_file_bytes(place) is not none
    expect press(start(variables), "").contains("Level 1   Moves 1 ")
  })
}

test "after a kill, my game is there, and a window too small for any maze doesn't change it" {
  on_a_machine(() => {
    first = start("--save F --level 14 --seed 1")
    left = press(first, "LURDL")
    first.signal(:kill)
    expect first.wait_for_exit(1s) == 137

    second = start_command("--save F", has_terminal: true)
    second.resize(80, 9)
    wait(200ms)
    expect press(second, "lnn\r").contains("Enlarge the window")
    second.resize(80, 24)
    expect press(second, "") == left and left.contains("Moves 5   To beat 139")
  })
}

test "I play on while saving fails, and see Not saved until it works" {
  on_a_machine(() => {
    first = start("--save F --seed 1")
    main_host().set_disk_fault(each(:full, :error))
    screen = press(first, "LD")
    expect screen.contains("Moves 2 ") and screen.contains("Not saved")
    expect refusal("--save F", 1).contains("in use")

    main_host().set_disk_fault(:ok)
    wait(1s)
    expect not press(first, "").contains("Not saved")
    first.signal(:kill)
    expect press(start("--save F"), "").contains("Moves 2 ")
  })
}

test "quitting while unsaved says why, and exits with 1" {
  (arguments, reason) = each(
    ("HOME=", "neither XDG_STATE_HOME nor HOME is set"),
    ("--save missing/F", `"missing/F": no such file or folder`),
    ("--save new/", `"new/": it's a folder`),
    ("XDG_STATE_HOME=/a_file", "folder"),
  )
  on_a_machine(() => {
    write_file("/a_file", "")
    game = start(arguments)
    expect press(game, "").contains("Not saved") and press(game, "hh").contains("Moves 1 ")
    send(game, each("q", "\x03"))
    expect game.wait_for_exit(1s) == 1
    last_words = game.terminal_output().cut_text("gather: your game wasn't saved: ").1
    expect last_words is some(why) and why.contains(reason)
  })
}

test "of games that start and save at the same time, one has the file throughout" {
  on_a_machine(() => {
    main_host().set_disk_fault(:slow(30ms))
    rivals = List.filled_by(3, _ => start_command("--save F", has_terminal: true))
    wait(1s)
    [winner] = rivals.filter(game => game.exit_code() != 1) else panic("one should be left")
    for _ in 0..10 {
      send(winner, "hhu")
      late = start_command("--save F", has_terminal: true)
      wait(17ms)
      send(winner, "hh")
      expect late.wait_for_exit(1s) == 1
      send(winner, "u")
    }

    expect not press(winner, "").contains("Not saved")
    quit(winner)
  })
}

test "whatever crashes or fails as I play, the file opens at a move that I made" {
  on_a_machine(() => {
    first = start("--save F --seed 1")
    press(first, "L")
    quit(first)
    simulate(() => {
      game = start("--save F")
      for key in ["D", "q"] {
        send(game, key)
        wait(200ms)
      }

      game.signal(:kill)
      _ = game.wait_for_exit(10s)
    })

    screen = press(start("--save F"), "")
    expect screen.contains("Moves 1   To beat 10") or screen.contains("Moves 2   To beat 10")
  })
}

// Leaves a game in F with 2 moves, which `the_seven` finish with three stars.
fn save_two_moves() {
  game = start("--save F --seed 1")
  press(game, "LD")
  quit(game)
}

const the_seven = "LDLLLLD"

test "on a slow disk I see Not saved, and a hangup or SIGTERM waits for my win to be saved" {
  (signal, exit_code) = each((unix.SignalKind.hup, 129), (:term, 143))
  on_a_machine(() => {
    save_two_moves()
    main_host().set_disk_fault(:slow(3s))
    game = start("--save F")
    send(game, the_seven)
    wait(3s)
    screen = frame_of(game).text()
    game.signal(signal)
    expect game.wait_for_exit(30s) == exit_code
    expect not game.terminal_output().contains("gather:")

    again = start("--save F")
    expect press(again, "").contains("Moves 9 ") and press(again, "l").contains("★★★  9/10")
    expect screen.contains("★★★") and screen.contains("Not saved")
  })
}

test "Not saved comes and goes by itself on a slow disk, and a slow save is no error at quitting" {
  is_slow = each(true, false)
  on_a_machine(() => {
    save_two_moves()
    if is_slow { main_host().set_disk_fault(:slow(3s)) }
    game = start("--save F")
    send(game, "L")
    wait(2s)
    expect frame_of(game).text().contains("Not saved") == is_slow
    wait(8s)
    expect not frame_of(game).text().contains("Not saved")

    send(game, "Dq")
    expect game.wait_for_exit(30s) == 0 and not game.terminal_output().contains("gather:")
    expect is_slow or not game.terminal_output().contains("saved")
    expect press(start("--save F"), "").contains("Moves 4 ")
  })
}

type SyncMs = Int where 0 <= it <= 7000
type Tenths = Int where 1 <= it <= 25
data Step { is_undo: Bool, pause: Tenths }
type Steps = List<Step> where it.size <= 6
type Stop = quit | ctrl_c | hangup | sigterm | quit_then_hangup

// Follows a running game's screen and its file, F. `counts` has the moves that the game has had at
// each tenth of a second.
type Watcher { game: HostProcess, screen: tui.Pane, bytes_seen: Size = 0, counts: List<Int> }

fn Watcher.shows_warning(edit self) -> Bool {
  output = @game.terminal_output()
  _ = @screen.push(output.bytes[@bytes_seen..])
  @bytes_seen = output.size
  @screen.frame(0).text().contains("Not saved")
}

// Lets a tenth of a second pass. Unless I'm warned, a kill would then cost at most the last second.
fn Watcher.watch(edit self, moves: Int) {
  wait(100ms)
  @counts.push(moves)
  if not @shows_warning() { expect @counts.last_items(11).has(moves_in_file()) }
}

fn moves_in_file() -> Int {
  state = save_format.decode(read_file_bytes("F") else []) catch _ { panic("it doesn't open") }
  state.game.moves.size
}

// Returns the exit code that's due.
fn stop_by(game: HostProcess, stop: Stop) -> Int {
  match stop {
    :quit => send(game, "q")
    :ctrl_c => send(game, "\x03")
    :hangup => game.signal(:hup)
    :sigterm => game.signal(:term)
    :quit_then_hangup => {
      send(game, "q")
      if game.wait_for_exit(1ms) is not none { return 0 }
      game.signal(:hup)
    }
  }

  match stop {
    :quit => 0
    :ctrl_c => 130
    :hangup | :quit_then_hangup => 129
    :sigterm => 143
  }
}

fn play_watched(sync_time: Duration, steps: [Step], stop: Stop) {
  on_a_machine(() => {
    save_two_moves()
    main_host().set_disk_fault(:slow(sync_time))
    game = start("--save F")
    var watcher = Watcher { game, screen: tui.Pane.new(80, 24, 0), counts: [2] }, moves = 2
    for step in steps {
      send(game, if step.is_undo { "u" } else if moves % 2 == 0 { "R" } else { "L" })
      moves = if step.is_undo { max(moves - 1, 0) } else { moves + 1 }
      for _ in 0..step.pause {
        watcher.watch(moves)

        // A change waits for at most two saves, of two syncs each.
        if sync_time * 4 < 900ms { expect not watcher.shows_warning() }
      }
    }

    exit_code = stop_by(game, stop)
    for _ in 0..300 {
      if game.exit_code() is none { watcher.watch(moves) }
    }

    expect game.exit_code() == exit_code and moves_in_file() == moves
    expect not game.terminal_output().contains("gather:")
  })
}

test "however slow the disk, I'm warned of what a kill would cost, and stopping loses nothing" (
  sync_ms: SyncMs,
  steps: Steps,
  stop: Stop,
) {
  set_time_limit(120s)
  play_watched(Duration.from_ms(sync_ms), steps, stop)
}

test "steady play isn't called unsaved while the disk keeps up, and is when it doesn't" {
  steps = List.filled_by(12, made => Step { is_undo: made % 3 == 2, pause: 2 })
  play_watched(each(200ms, 400ms, 3s), steps, each(Stop.all))
}

test "the time that a key waits for the saving counts toward its warning" {
  play_watched(460ms, [3, 1, 6].map(pause => Step { is_undo: false, pause }), each(Stop.all))
}

test "a new game on a slow disk can be played at once, and says Not saved until it is" {
  on_a_machine(() => {
    main_host().set_disk_fault(:slow(3s))
    game = start(each("--save F", "HOME=/home/ann"))
    wait(1s)
    expect frame_of(game).text().contains("Not saved")
    send(game, "hh")
    wait(1s)
    expect frame_of(game).text().contains("Moves 1 ")
    wait(60s)
    expect not frame_of(game).text().contains("Not saved")
    quit(game)
  })
}

test "a signal waits 30 seconds for the last save, and q as long as it takes" {
  on_a_machine(() => {
    save_two_moves()
    main_host().set_disk_fault(:slow(40s))
    game = start("--save F")
    press(game, "L")
    stop = each(Stop.quit, :hangup, :sigterm)
    exit_code = stop_by(game, stop)
    expect game.wait_for_exit(29s) is none
    expect game.wait_for_exit(if stop is :quit { 60s } else { 2s }) == exit_code
    expect moves_in_file() == if stop is :quit { 3 } else { 2 }
    expect not game.terminal_output().contains("another game")
  })
}

test "a disk that stops answering doesn't freeze my game, or keep Not saved from showing" {
  on_a_machine(() => {
    save_two_moves()
    game = start("--save F")
    main_host().set_disk_fault(:stalled("F"))
    send(game, "L")
    wait(1100ms)
    expect frame_of(game).text().contains("Not saved")
    expect press(game, "D").contains("Moves 4 ")

    main_host().set_disk_fault(:ok)
    expect not press(game, "").contains("Not saved") and moves_in_file() == 4
  })
}

fn set_mode(mode: Int) {
  main_host().run_function(() => file_details.chmod("F", mode) catch e { panic("{e}") })
}

test "a second game can't take my read-only save, even once it's writable" {
  on_a_machine(() => {
    save_two_moves()
    set_mode(0o444)
    first = start("--save F")
    expect refusal("--save F", 1) == `gather: "F": it's in use by another game`
    set_mode(0o644)
    expect refusal("--save F", 1) == `gather: "F": it's in use by another game`

    expect not press(first, the_seven).contains("Not saved")
    quit(first)
    expect press(start("--save F"), "l").contains("★★★  9/10")
  })
}

test "a slow save doesn't land on a file that another game has opened meanwhile" {
  on_a_machine(() => {
    save_two_moves()
    backup = read_file_bytes("F") else panic("it wasn't saved")
    main_host().set_disk_fault(:slow(3s))
    first = start("--save F")
    press(first, "L")

    // A program that syncs folders puts a new file at the name.
    main_host().run_function(() => io.save("F", backup, durable: false) catch e { panic("{e}") })
    second = start("--save F")
    wait(20s)
    expect second.exit_code() is none and read_file_bytes("F") == backup
    expect frame_of(first).text().contains("Not saved")

    quit(second)
    wait(10s)
    expect moves_in_file() == 3 and not frame_of(first).text().contains("Not saved")
  })
}

test "Backspace undoes a move, whichever byte the terminal sends for it" {
  on_a_machine(() => {
    game = start("TERM={each("vt100", "xterm-256color")} --seed 1")
    press(game, "LD")
    for (key, moves) in [("\x08", 1), ("\x7f", 0)] {
      screen = press(game, key)
      expect screen.contains("Moves {moves} ") and not screen.contains("Hint")
    }
  })
}
