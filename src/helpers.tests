import ./stage { Move, Stage }
import ./staging { Staging }

pub fn staging_of(plan: Str, delay: Size) -> Staging {
  Staging { stage: Stage.from_plan(plan) else panic("the plan is invalid"), delay }
}

pub fn moves_of(letters: Str) -> List<Move> {
  Move.from_letters(letters) else panic("a letter isn't a move")
}
