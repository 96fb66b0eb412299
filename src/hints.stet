// Words the replies to `hint` and `answer`, and says what makes each of them true.
//
// The specs spell the words out again on purpose, so that a slip in the code can't change them too.
import ./narrator
import ./prompter
import ./rehearsal { Rehearsal }
import ./script { Script, is_winnable, wins }
import ./stage { Move }

// While the scene can be won, a hint names a move that keeps it so. Otherwise it names the beat
// whose move lost it, and how many beats to rewind to undo that move.
pub spec fn is_true_hint(rehearsal: Rehearsal, words: Str) -> Bool {
  script = rehearsal.script
  moves = rehearsal.moves
  if is_winnable(script, moves) {
    any move: Move {
      is_winnable(script, moves + [move])
        and words == "The prompter whispers: this can still be won. Try {move.name}."
    }
  } else {
    any kept in 0..moves.size {
      is_winnable(script, moves[..kept])
        and not is_winnable(script, moves[..kept + 1])
        and words
          == "The prompter whispers: it went wrong on beat {kept + 1}, so rewind {moves.size - kept}."
    }
  }
}

pub fn hint(rehearsal: Rehearsal) -> Text {
  claim if rehearsal.status() is not :won { is_true_hint(rehearsal, result) }

  if rehearsal.status() is :won { return narrator.standing(rehearsal) }
  advice = prompter.advise(rehearsal)
  wasted = rehearsal.beat() - advice.kept

  if wasted > 0 {
    return "The prompter whispers: it went wrong on beat {advice.kept + 1}, so rewind {wasted}."
  }

  "The prompter whispers: this can still be won. Try {advice.performance[advice.kept].name}."
}

// An answer spells out moves that win.
pub spec fn is_true_answer(script: Script, words: Str) -> Bool {
  any moves: List<Move> {
    wins(script, moves)
      and words.chars.remaining()
        == "From the top of the scene, the first cast played: ".chars.remaining()
          + moves.map(move => move.letter)
  }
}

pub fn answer(script: Script) -> Text {
  claim is_true_answer(script, result)

  letters = Text.from_chars(script.performance.map(move => move.letter))
  "From the top of the scene, the first cast played: {letters}"
}
