// Why a line with a comma is never obeyed as a command, although `command_in` doesn't look for one.
// The argument has three steps:
// 1. The comma ends up inside some word (`some_word_has`).
// 2. That word is neither a number nor moves (a claim on `positive`, and one on `moves_in_word`).
// 3. Nor is it a command's name, so the line is a mistake (`no_command_has_a_comma`).
part of command

proof fn a_comma_spoils_a_command(line: Str) {
  claim if line.has(',') { command_in(line.words().list()) fails _ }

  some_word_has(line, ',')

  // The prover can do without this step, but a reader can't.
  no_command_has_a_comma(line.words().list())
}

// Splitting a line into words loses only its spaces.
proof fn some_word_has(line: [u8], sign: u8) {
  require not sign.is_space()
  decreases line.size

  claim if line.has(sign) { line.word_list().any(word => word.has(sign)) }

  start = line.word_start(0)
  if start < line.size { some_word_has(line[line.word_end(start + 1)..], sign) }
}

proof fn no_command_has_a_comma(words: [Str]) {
  claim if words.any(word => word.has(',')) { command_in(words) fails _ }
}
