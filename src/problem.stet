// Why input was refused. Modes and points are numbered from 0, by their places in the input.
pub type Problem =
  | bad_weight(point: Size)
  | no_weight
  | wrong_size(mode: Size, found: Size, expected: Size)
  | bad_movement(mode: Size, point: Size)
  | no_movement(mode: Size)

pub Problem is Shown {
  fn text(self) -> Text {
    match self {
      :bad_weight(point) => "the weight of point {point} is negative or isn't finite"
      :no_weight => "no point has a weight above zero"
      :wrong_size(mode, found, expected) => "mode {mode} has {found} points, and not {expected}"
      :bad_movement(mode, point) => "the movement of mode {mode} at point {point} isn't finite"
      :no_movement(mode) => "mode {mode} doesn't move at any point that has weight"
    }
  }
}
