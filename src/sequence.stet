// Proves that it doesn't matter in what sequence the captains submit. Nothing calls this code.
part of game

pub data Submission { seat: Size, order: Order, is_change: Bool }

fn Game.submit(edit self, submission: Submission) fails Refusal {
  Submission { seat, order, is_change } = submission
  if is_change { @change(seat, order) } else { @seal(seat, order) }
}

// Swapping two captains' submissions within a turn leaves the game exactly the same, and any other
// sequence is a series of such swaps.
pub fn sealing_commutes(game: Game, one: Submission, other: Submission) -> Bool {
  require one.seat != other.seat
  claim result

  var forward = copy game, backward = copy game
  forward.submit(one) catch _ {}
  forward.submit(other) catch _ {}
  backward.submit(other) catch _ {}
  backward.submit(one) catch _ {}
  forward == backward
}
