import server/scenarios { CommandResult, run_command }

// Every test runs the game through this, so all that it prints is measured.
fn run_game(arguments: Str, input: Str = "") -> CommandResult {
  result = run_command(arguments, input)
  for line in result.stdout.lines() + result.stderr.lines() { expect line.size <= 80 }
  result
}

test "the game ends at quit, or at the end of its input" with scenarios {
  scenarios.run(main, autostart: false, () => {
    result = run_game("", input: each("rrrull", "rrrull\r\n", "rrrull\nquit\nnext\n"))
    expect result.exit_code == 0 and result.stderr == ""
    expect result.stdout.starts_with("THE SHADOW MISSES ITS CUE\n")
    expect result.stdout.ends_with("Type next for the next scene.\nExeunt.\n")
  })
}

test "an unknown option is refused by name, and nothing is played" with scenarios {
  scenarios.run(main, autostart: false, () => {
    result = run_game("--encore", input: "rrr\n")
    expect result.exit_code == 2 and result.stdout == ""
    expect result.stderr.contains("--encore")
  })
}

test "--help says what the game is, and to type help in it" with scenarios {
  scenarios.run(main, autostart: false, () => {
    result = run_game(each("--help", "-h"))
    expect result.exit_code == 0 and result.stderr == ""
    expect result.stdout == """
      usage: shadow
      A stage puzzle in which your shadow copies you late. Type help in the game.
        -h, --help

      """
  })
}

const opening = """
  THE SHADOW MISSES ITS CUE
  Move with u d l r, pause with . and type help for more.

  == Scene 1: Enter, Followed ==
  Your shadow (&) has come loose, and copies you (@) two beats late.
  Stand on A on beat 3: type rrr. Then think about where the shadow will be.

  +---------------------+  beat  3  you    on A  in 3
  |  .   .   C   .   B  |  beat  6  shadow on B  in 6
  |  .  @.&  .   .   A  |  beat  6  you    on C  in 6
  |  .   .   .   .   .  |
  +---------------------+
  beat      1  2  3  4  5  6
  you @     _  _  _  _  _  _
    mark          A        C
  shadow &        _  _  _  _
    mark                   B
  Waiting for the shadow (2 beats late): nothing

  Your move for beat 1? The shadow will copy it on beat 3.
  """

// Each is a session from just after the opening. A line that begins with "> " is typed.
const transcripts = embed "transcripts/"

test "each transcript is printed exactly, however its typed lines end" with scenarios {
  (_, transcript) = transcripts[each(0..transcripts.size)]
  line_end = each("\n", "\r\n")
  var typed = "", printed = "{opening}\n"
  for line in transcript.utf8_lossy().lines() {
    if line.strip_prefix("> ") is some(words) {
      typed.add("{words}{line_end}")
    } else {
      printed.add("{line}\n")
    }
  }

  scenarios.run(main, autostart: false, () => {
    result = run_game("", input: typed)
    expect result.exit_code == 0 and result.stderr == ""
    expect result.stdout == "{printed}Exeunt.\n"
  })
}
