// When the game is saved, and when it says "Not saved", on simulated disks that are slow or fail.
import io
import unix
import extra/tui
import server/scenarios { HostProcess, main_host, wait, write_file }
import ./machine {
  Stop, frame_of, last_words, moves_in_file, on_a_machine, press, quit, refusal, save_two_moves,
  send, start, stop_by, the_seven,
}

with scenarios

type SyncMs = Int where 0 <= it <= 7000
type Tenths = Int where 1 <= it <= 25
data Step { is_undo: Bool, pause: Tenths }
type Steps = List<Step> where it.size <= 6

// Follows a running game's screen and its file, F. `counts` has the moves that the game has had at
// each tenth of a second.
type Watcher { game: HostProcess, screen: tui.Pane, bytes_seen: Size = 0, counts: List<Int> }

fn Watcher.shows_warning(edit self) -> Bool {
  output = @game.terminal_output()
  _ = @screen.push(output.bytes[@bytes_seen..])
  @bytes_seen = output.size
  @screen.frame(0).text().contains("Not saved")
}

// Lets a tenth of a second pass. Unless I'm warned, a kill would then cost at most the last second.
fn Watcher.watch(edit self, moves: Int) {
  wait(100ms)
  @counts.push(moves)
  if not @shows_warning() { expect @counts.last_items(11).has(moves_in_file()) }
}

fn play_watched(sync_time: Duration, steps: [Step], stop: Stop) {
  on_a_machine(() => {
    save_two_moves()
    main_host().set_disk_fault(:slow(sync_time))
    game = start("--save F")
    var watcher = Watcher { game, screen: tui.Pane.new(80, 24, 0), counts: [2] }, moves = 2
    for step in steps {
      send(game, if step.is_undo { "u" } else if moves % 2 == 0 { "R" } else { "L" })
      moves = if step.is_undo { max(moves - 1, 0) } else { moves + 1 }
      for _ in 0..step.pause {
        watcher.watch(moves)

        // A change waits for at most two saves, of two syncs each.
        if sync_time * 4 < 900ms { expect not watcher.shows_warning() }
      }
    }

    exit_code = stop_by(game, stop)
    for _ in 0..300 {
      if game.exit_code() is none { watcher.watch(moves) }
    }

    expect game.exit_code() == exit_code and moves_in_file() == moves
    expect not game.terminal_output().contains("gather:")
  })
}

test "q, Ctrl-C, a signal and the end of the input lose nothing" {
  on_a_machine(() => {
    first = start("--save F --seed 1")
    send(first, "LD")
    wait(1ms)
    exit_code = stop_by(first, each(Stop.all))
    expect first.wait_for_exit(1s) == exit_code
    expect press(start("--save F"), "").contains("Moves 2 ")
  })
}

test "a file that's removed while I play nothing is written again as I quit, without a word" {
  on_a_machine(() => {
    save_two_moves()
    game = start("--save F")
    main_host().run_function(() => io.remove("F") catch e { panic("{e}") })
    wait(3s)
    quit(game)
    expect not game.terminal_output().contains("Not saved") and last_words(game) == ""
    expect moves_in_file() == 2
  })
}

test "I play on while saving fails, and see Not saved until it works" {
  on_a_machine(() => {
    first = start("--save F --seed 1")
    main_host().set_disk_fault(each(:full, :error))
    screen = press(first, "LD")
    expect screen.contains("Moves 2 ") and screen.contains("Not saved")
    expect refusal("--save F", 1).contains("in use")

    main_host().set_disk_fault(:ok)
    wait(1s)
    expect not press(first, "").contains("Not saved")
    first.signal(:kill)
    expect press(start("--save F"), "").contains("Moves 2 ")
  })
}

test "quitting while unsaved says why, and exits with 1" {
  (arguments, reason) = each(
    ("HOME=", "neither XDG_STATE_HOME nor HOME is set"),
    ("--save missing/F", `"missing/F": no such file or folder`),
    ("--save new/", `"new/": it's a folder`),
    ("XDG_STATE_HOME=/a_file", "folder"),
  )
  on_a_machine(() => {
    write_file("/a_file", "")
    game = start(arguments)
    expect press(game, "").contains("Not saved") and press(game, "hh").contains("Moves 1 ")
    send(game, each("q", "\x03"))
    expect game.wait_for_exit(1s) == 1
    expect last_words(game).strip_prefix("gather: your game wasn't saved: ") is some(why)
      and why.contains(reason)
  })
}

test "SIGTERM while unsaved says why, and still ends the program by that signal" {
  on_a_machine(() => {
    game = start("--save missing/G --seed 1")
    press(game, "L")
    game.signal(:term)
    expect game.wait_for_exit(1s) == 143
    expect last_words(game) == `gather: your game wasn't saved: "missing/G": no such file or folder`
  })
}

test "on a slow disk I see Not saved, and a hangup or SIGTERM waits for my win to be saved" {
  (signal, exit_code) = each((unix.SignalKind.hup, 129), (:term, 143))
  on_a_machine(() => {
    save_two_moves()
    main_host().set_disk_fault(:slow(3s))
    game = start("--save F")
    send(game, the_seven)
    wait(3s)
    screen = frame_of(game).text()
    game.signal(signal)
    expect game.wait_for_exit(30s) == exit_code
    expect not game.terminal_output().contains("gather:")

    again = start("--save F")
    expect press(again, "").contains("Moves 9 ") and press(again, "l").contains("★★★  9/10")
    expect screen.contains("★★★") and screen.contains("Not saved")
  })
}

test "Not saved comes and goes by itself on a slow disk, and a slow save is no error at quitting" {
  is_slow = each(true, false)
  on_a_machine(() => {
    save_two_moves()
    if is_slow { main_host().set_disk_fault(:slow(3s)) }
    game = start("--save F")
    send(game, "L")
    wait(2s)
    expect frame_of(game).text().contains("Not saved") == is_slow
    wait(8s)
    expect not frame_of(game).text().contains("Not saved")

    send(game, "Dq")
    expect game.wait_for_exit(30s) == 0 and not game.terminal_output().contains("gather:")
    expect is_slow or not game.terminal_output().contains("saved")
    expect press(start("--save F"), "").contains("Moves 4 ")
  })
}

test "however slow the disk, I'm warned of what a kill would cost, and stopping loses nothing" (
  sync_ms: SyncMs,
  steps: Steps,
  stop: Stop,
) {
  set_time_limit(120s)
  play_watched(Duration.from_ms(sync_ms), steps, stop)
}

test "steady play isn't called unsaved while the disk keeps up, and is when it doesn't" {
  steps = List.filled_by(12, made => Step { is_undo: made % 3 == 2, pause: 2 })
  play_watched(each(200ms, 400ms, 3s), steps, each(Stop.all))
}

test "the time that a key waits for the saving counts toward its warning" {
  play_watched(460ms, [3, 1, 6].map(pause => Step { is_undo: false, pause }), each(Stop.all))
}

test "a new game on a slow disk can be played at once, and says Not saved until it is" {
  on_a_machine(() => {
    main_host().set_disk_fault(:slow(3s))
    game = start(each("--save F", "HOME=/home/ann"))
    wait(1s)
    expect frame_of(game).text().contains("Not saved")
    send(game, "hh")
    wait(1s)
    expect frame_of(game).text().contains("Moves 1 ")
    wait(60s)
    expect not frame_of(game).text().contains("Not saved")
    quit(game)
  })
}

test "while quitting waits for a slow save, my game stays on show and takes no keys" {
  on_a_machine(() => {
    save_two_moves()
    main_host().set_disk_fault(:slow(3s))
    game = start("--save F")
    send(game, "Lq")
    wait(2s)
    waiting = frame_of(game).text()
    expect waiting.contains("Moves 3 ") and waiting.contains("Not saved") and waiting.contains("█")
    for key in ["D", "u", "h", "q", "\x03"] {
      expect press(game, key) == waiting and game.exit_code() is none
    }

    expect game.wait_for_exit(30s) == 0
    reopened = press(start("--save F"), "")
    expect reopened.contains("Moves 3 ") and not reopened.contains("Hinted")
  })
}

test "a signal waits 30 seconds for the last save, and q as long as it takes" {
  on_a_machine(() => {
    save_two_moves()
    main_host().set_disk_fault(:slow(40s))
    game = start("--save F")
    press(game, "L")
    stop = each(Stop.quit, :hangup, :sigterm)
    exit_code = stop_by(game, stop)
    expect game.wait_for_exit(29s) is none
    expect game.wait_for_exit(if stop is :quit { 60s } else { 2s }) == exit_code
    expect moves_in_file() == if stop is :quit { 3 } else { 2 }
    expect not game.terminal_output().contains("another game")
  })
}

test "a disk that stops answering doesn't freeze my game, or keep Not saved from showing" {
  on_a_machine(() => {
    save_two_moves()
    game = start("--save F")
    main_host().set_disk_fault(:stalled("F"))
    send(game, "L")
    wait(1100ms)
    expect frame_of(game).text().contains("Not saved")
    expect press(game, "D").contains("Moves 4 ")

    main_host().set_disk_fault(:ok)
    expect not press(game, "").contains("Not saved") and moves_in_file() == 4
  })
}
