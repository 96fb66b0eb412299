import server/scenarios { run_command }

test "the game ends at quit, or at the end of its input" with scenarios {
  scenarios.run(main, autostart: false, () => {
    result = run_command("", input: each("rrrull", "rrrull\r\n", "rrrull\nquit\nnext\n"))
    expect result.exit_code == 0 and result.stderr == ""
    expect result.stdout.starts_with("THE SHADOW MISSES ITS CUE\n")
    expect result.stdout.ends_with("Type next for the next scene.\nExeunt.\n")
  })
}

test "an unknown option is refused" with scenarios {
  scenarios.run(main, autostart: false, () => {
    expect run_command("--encore").exit_code == 2
    expect run_command("--help").stdout.contains("stage puzzle")
  })
}
