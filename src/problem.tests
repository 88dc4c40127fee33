fn message(problem: Problem) -> Text { "{problem}" }

test message {
  :wrong_size(2, 30, 40)      => "mode 2 has 30 points, and not 40"
  :bad_movement(2, 7)         => "the movement of mode 2 at point 7 isn't finite"
  :speed_not_rising(8.5, 9.0) => "8.5 rpm isn't above the previous 9"
}
