// What I find when I come back to my saved game, where it's kept, and who may have its file.
import file_details
import io
import server/scenarios { main_host, read_file_bytes, start_command, wait, write_file }
import ./helpers { the_eleven, the_nine, the_ten }
import ./machine {
  frame_of, moves_in_file, on_a_machine, press, quit, refusal, save_two_moves, send, start,
  the_seven,
}

with scenarios

// The last version without b wrote this, after `--level 14 --seed 1` and L U R D L.
const before_going_back: [u8] = embed "fixtures/before_going_back.game"

fn set_mode(mode: Int) {
  main_host().run_function(() => file_details.chmod("F", mode) catch e { panic("{e}") })
}

// Coming back

test "I come back to the same game, can undo to its start, and get the same later mazes" {
  on_a_machine(() => {
    first = start("--save F --level 14 --seed 1")
    at_start = frame_of(first).runs()
    press(first, "LURDL")
    left = frame_of(first).runs()
    quit(first)

    saved = read_file_bytes("F")
    for option in ["--seed 1", "--level 1"] {
      expect refusal("--save F {option}", 2).contains("F already exists")
    }

    expect read_file_bytes("F") == saved

    second = start("--save F")
    expect frame_of(second).runs() == left and press(second, "").contains("Moves 5   To beat 139")
    press(second, "uuuuu")
    expect frame_of(second).runs() == at_start
    expect press(second, "n").contains("To beat 137")
  })
}

test "my results are the same after quitting and coming back" {
  on_a_machine(() => {
    first = start("--save F --seed 1")
    verdict = press(first, "{the_eleven}r{the_ten}r{the_nine}urr{the_eleven}")
    list = press(first, "l")
    expect verdict.contains("★☆☆") and list.contains("Level 1  ★★★  9/10")
    quit(first)

    second = start("--save F")
    expect press(second, "") == verdict and press(second, "l") == list
  })
}

test "quitting doesn't clear a hint's cost" {
  on_a_machine(() => {
    first = start("--save F --seed 1")
    press(first, each("hr", "h"))
    quit(first)

    second = start("--save F")
    expect press(second, "").contains("Hinted") and not press(second, "").contains("Hint:")
    expect press(second, the_nine).contains("You beat the count by 1! ★☆☆")
    expect press(second, "l").contains("Level 1  ★☆☆  9/10")
    next = press(second, "l\r")
    expect next.contains("Level 2   Moves 0   To beat 14") and not next.contains("Hinted")
  })
}

test "the maze that I left is kept with my game" {
  on_a_machine(() => {
    first = start("--save F --level 14 --seed 1")
    at_start = frame_of(first).runs()
    press(first, "n")
    quit(first)

    second = start("--save F")
    expect press(second, "").contains("To beat 137") and press(second, "b").contains("To beat 139")
    expect frame_of(second).runs()[..23] == at_start[..23]
    quit(second)

    third = start("--save F")
    for (key, to_beat) in [("", 139), ("b", 137), ("n", 131)] {
      expect press(third, key).contains("Level 14   Moves 0   To beat {to_beat}")
    }
  })
}

test "the maze that I left keeps its level and its hint's cost, even after a kill" {
  on_a_machine(() => {
    first = start("--save F --seed 1")
    press(first, "h{the_nine}\r")
    first.signal(:kill)
    expect first.wait_for_exit(1s) == 137

    second = start("--save F")
    expect press(second, "b").contains("Level 1   Moves 0   To beat 10   Stacks 12   Hinted")
    expect press(second, the_nine).contains("You beat the count by 1! ★☆☆")
  })
}

test "a game that was saved before there was b opens, with no maze to go back to" {
  on_a_machine(() => {
    write_file("F", before_going_back)
    game = start("--save F")
    opened = press(game, "")
    expect opened.contains("Moves 5   To beat 139") and not opened.contains("b back")
    expect press(game, "b") == opened
    expect press(game, "nn").contains("To beat 137")
    expect press(game, "b").contains("Moves 0   To beat 139")
  })
}

test "after a kill, my game is there, and a window too small for any maze doesn't change it" {
  on_a_machine(() => {
    first = start("--save F --level 14 --seed 1")
    left = press(first, "LURDL")
    first.signal(:kill)
    expect first.wait_for_exit(1s) == 137

    second = start_command("--save F", has_terminal: true)
    second.resize(80, 9)
    wait(200ms)
    expect press(second, "lnn\r").contains("Enlarge the window")
    second.resize(80, 24)
    expect press(second, "") == left and left.contains("Moves 5   To beat 139")
  })
}

test "whatever crashes or fails as I play, the file opens at a move that I made" {
  on_a_machine(() => {
    first = start("--save F --seed 1")
    press(first, "L")
    quit(first)
    simulate(() => {
      game = start("--save F")
      for key in ["D", "q"] {
        send(game, key)
        wait(200ms)
      }

      game.signal(:kill)
      _ = game.wait_for_exit(10s)
    })

    screen = press(start("--save F"), "")
    expect screen.contains("Moves 1   To beat 10") or screen.contains("Moves 2   To beat 10")
  })
}

// The file

test "with no options, my game is under XDG_STATE_HOME, or else under my home" {
  (variables, place) = each(
    ("HOME=/home/ann XDG_STATE_HOME=/state", "/state/gather/game"),
    ("HOME=/home/ann XDG_STATE_HOME=", "/home/ann/.local/state/gather/game"),
    ("HOME=/home/ann", "/home/ann/.local/state/gather/game"),
  )
  on_a_machine(() => {
    first = start(variables)
    expect press(first, "hh").contains("Level 1   Moves 1 ")
    quit(first)
    expect read_file_bytes(place) is not none
    expect press(start(variables), "").contains("Level 1   Moves 1 ")
  })
}

test "--seed takes any 64-bit number, and one out of range makes no file" {
  on_a_machine(() => {
    for seed in ["18446744073709551616", "-1"] {
      expect refusal("--save G --seed {seed}", 2).contains("--seed")
      expect read_file_bytes("G") is none
    }

    game = start("--save G --seed 18446744073709551615")
    expect press(game, "").contains("Level 1   Moves 0   To beat 10 ")
  })
}

test "a file that's in use, damaged or not a saved game is named and left alone" {
  on_a_machine(() => {
    first = start("--save F")
    expect refusal("--save F", 1) == `gather: "F": it's in use by another game`
    expect press(first, "hh").contains("Moves 1 ")
    quit(first)

    whole = read_file_bytes("F") else panic("it wasn't saved")
    var changed = copy whole
    changed[whole.size / 2] ^= 1
    spoiled: List<(List<u8>, Str)> = [
      (copy whole[..whole.size / 2], "it's damaged"),
      (changed, "it's damaged"),
      ([], "it isn't a saved game"),
      (copy "hello".bytes, "it isn't a saved game"),
    ]
    for (contents, reason) in spoiled {
      write_file("F", contents)
      expect refusal("--save F", 1) == "gather: \"F\": {reason}"
        and read_file_bytes("F") == contents
    }

    write_file("F", whole)
    main_host().edit_disk(disk => disk.denied.push("F"))
    expect refusal("--save F", 1).contains("denied")
  })
}

test "of games that start and save at the same time, one has the file throughout" {
  on_a_machine(() => {
    main_host().set_disk_fault(:slow(30ms))
    rivals = List.filled_by(3, _ => start_command("--save F", has_terminal: true))
    wait(1s)
    [winner] = rivals.filter(game => game.exit_code() != 1) else panic("one should be left")
    for _ in 0..10 {
      send(winner, "hhu")
      late = start_command("--save F", has_terminal: true)
      wait(17ms)
      send(winner, "hh")
      expect late.wait_for_exit(1s) == 1
      send(winner, "u")
    }

    expect not press(winner, "").contains("Not saved")
    quit(winner)
  })
}

test "a second game can't take my read-only save, even once it's writable" {
  on_a_machine(() => {
    save_two_moves()
    set_mode(0o444)
    first = start("--save F")
    expect refusal("--save F", 1) == `gather: "F": it's in use by another game`
    set_mode(0o644)
    expect refusal("--save F", 1) == `gather: "F": it's in use by another game`

    expect not press(first, the_seven).contains("Not saved")
    quit(first)
    expect press(start("--save F"), "l").contains("★★★  9/10")
  })
}

test "a slow save doesn't land on a file that another game has opened meanwhile" {
  on_a_machine(() => {
    save_two_moves()
    backup = read_file_bytes("F") else panic("it wasn't saved")
    main_host().set_disk_fault(:slow(3s))
    first = start("--save F")
    press(first, "L")

    // A program that syncs folders puts a new file at the name.
    main_host().run_function(() => io.save("F", backup, durable: false) catch e { panic("{e}") })
    second = start("--save F")
    wait(20s)
    expect second.exit_code() is none and read_file_bytes("F") == backup
    expect frame_of(first).text().contains("Not saved")

    quit(second)
    wait(10s)
    expect moves_in_file() == 3 and not frame_of(first).text().contains("Not saved")
  })
}
