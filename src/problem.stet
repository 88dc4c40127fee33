// Why input was refused. Modes, points and excitations are numbered by their places, from 0.
pub type Problem =
  | bad_weight(point: Size)
  | no_weight
  | bad_threshold
  | bad_spread
  | bad_speed
  | speed_not_rising(rpm: F64, previous_rpm: F64)
  | bad_frequency(mode: Size)
  | wrong_size(mode: Size, found: Size, expected: Size)
  | bad_movement(mode: Size, point: Size)
  | no_movement(mode: Size)
  | bad_excitation(excitation: Size)

pub Problem is Shown {
  fn text(self) -> Text {
    match self {
      :bad_weight(point) => "the weight of point {point} is negative or isn't finite"
      :no_weight => "no point has a weight above zero"
      :bad_threshold => "min_similarity isn't between 0 and 1"
      :bad_spread => "the spread isn't between 0 and 1"
      :bad_speed => "the speed is negative or isn't finite"
      :speed_not_rising(rpm, previous_rpm) => "{rpm} rpm isn't above the previous {previous_rpm}"
      :bad_frequency(mode) => "the frequency of mode {mode} is negative or isn't finite"
      :wrong_size(mode, found, expected) => "mode {mode} has {found} points, and not {expected}"
      :bad_movement(mode, point) => "the movement of mode {mode} at point {point} isn't finite"
      :no_movement(mode) => "mode {mode} doesn't move at any point that has weight"
      :bad_excitation(excitation) => "excitation {excitation} has an order that isn't above 0, "
        + "or an offset or frequency that isn't finite"
    }
  }
}
