// How the game's events are put to the player.
import ./floe { Refusal, mother_weight }

pub fn refusal(reason: Refusal) -> Text {
  match reason {
    :open_sea => "That way is open sea."
    :hummock => "That hummock is too steep to climb."
    :stays_on_ice => "You won't take your calf back into the water."
    :too_heavy(weight) => "That walrus weighs {weight}, and you only weigh {mother_weight}."
    :no_room => "There's no room behind that walrus."
  }
}
