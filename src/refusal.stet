// Why a line from a player was turned down. A refusal changes nothing, and only its sender sees it.
import ./tug { Spot }

pub type Refusal =
  | unknown_command
  | usage(Text)
  | unprintable
  | bad_name
  | not_aboard
  | already_aboard
  | name_taken
  | crew_full
  | wrong_key
  | too_few_captains
  | no_water
  | already_sealed
  | nothing_to_change(turn: Int)
  | no_game
  | under_way
  | radio_held(by: Text)
  | blind_game
  | too_few_tugs(tugs: Int)
  | no_water_ahead(spot: Spot, turn: Int)

pub fn Refusal.line(self) -> Text {
  reason: Text = match self {
    :unknown_command => "that isn't a command. Type help for the list."
    :usage(form) => "type it as: {form}"
    :unprintable => "a line has to be plain UTF-8 text, with no control characters."
    :bad_name => "a name is 1 to 20 letters, digits or dashes."
    :not_aboard => "join a ship first: join SHIP NAME"
    :already_aboard => "you've already joined a ship."
    :name_taken => "that ship already has a captain of that name."
    :crew_full => "that ship already has five captains."
    :wrong_key => "no seat on that ship is being held for that key."
    :too_few_captains => "it takes at least three captains."
    :no_water => "there's no water for a tug at that spot. Choose another."
    :already_sealed => "your order is already sealed. To replace it, type: change ORDER"
    :nothing_to_change(turn) => "you have no order to change in turn {turn}."
    :no_game => "no game is under way. Type start when three to five captains have joined."
    :under_way => "that ship is already under way."
    :radio_held(name) => "only {name} may speak this turn."
    :blind_game => "this game is blind."
    :too_few_tugs(tugs) => "this ship has only {tugs} tugs."
    :no_water_ahead(spot, turn) =>
      "there'd be no water for a tug at {spot.letter()} in turn {turn}."
  }

  "No: {reason}\n"
}
