// Takes the real replay through a trace, for any test that doesn't need the whole command.
import ./damage { BadLine }
import ./pieces { Piece }
import ./policy { Plan }
import ./replay { Outcome, Replay }
import ./tracks { Decision }

// The text of each piece in a batch.
pub type Batch = List<List<u8>>

pub fn one_piece(text: [u8]) -> Batch { [copy text] }

// All that came of a replay, up to the end or the damage. Each decision has its container's name.
pub data Driven { decisions: List<(Text, Decision)>, outcomes: List<Outcome>, damage: BadLine? }

// It finishes a damaged trace too, so that a test can see whether anything later was replayed.
pub fn drive_to_damage(batches: [Batch], plan: Plan) -> Driven {
  var state = Replay.new(plan)
  var decisions = List<(Text, Decision)>(), damage: BadLine? = none
  for batch in batches {
    pieces = batch.map(text => Piece.parse(text, state.names()))
    state.add(pieces, (name, decision) => decisions.push((name, decision))) catch bad {
      damage = bad
      break
    }
  }

  Driven { decisions, outcomes: state.finish(), damage }
}

// Fails with the damaged line, if there is one.
pub fn drive(batches: [Batch], plan: Plan) -> Driven {
  driven = drive_to_damage(batches, plan)
  if driven.damage is some(bad) { fail bad }
  driven
}
