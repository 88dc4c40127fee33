fn from(mode: Size) -> Origin? { Origin { mode, similarity: 0.9 } }

test "tracks carry on, end and begin" {
  var tracks = Tracks.new()
  tracks.add_step(10.0, [1.0, 2.0], [none, none])
  tracks.add_step(20.0, [3.0, 4.0], [from(1), none])
  tracks.add_step(30.0, [5.0, 6.0], [from(1), from(0)])

  expect tracks.owners == [[0, 1], [1, 2], [2, 1]]
  expect tracks.all.map(track => track.points.map(point => point.hertz))
    == [[1.0], [2.0, 3.0, 6.0], [4.0, 5.0]]
  expect tracks.all[2].points == [
    Point { step: 1, mode: 1, rpm: 20.0, hertz: 4.0, similarity: none },
    Point { step: 2, mode: 0, rpm: 30.0, hertz: 5.0, similarity: 0.9 },
  ]
}
