import cli
import io
import ./game { Game }

// A stage puzzle in which your shadow copies you late. Type help in the game.
data Options {}

Options is cli.Cli

type Left {}

fn say(lines: [Text]) {
  for line in lines { Console.print(line) }
}

fn main() -> u8 {
  // Only the prompter's search recurses, one call deeper for each beat.
  claim never panics except ["deep recursion"]

  _ = cli.read<Options>("shadow") catch e { return cli.report(e) }
  var session = Game(1)
  say(session.welcome())
  io.stdin().each_line(f: line => {
    :say(lines) = session.respond(line.utf8_lossy()) else fail Left {}
    say(lines)
  }) catch e {
    match e {
      Left(_) => {}
      io.Error(problem) => return io.report(2, "shadow: {problem}")
    }
  }

  Console.print("Exeunt.")
  0
}
