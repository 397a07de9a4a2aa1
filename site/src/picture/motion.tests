import ../rules/notation { row_of }

test "a scene that's interrupted still settles exactly on the last cue" {
  var scene = Scene {}, row = row_of(4, "Ar Bg Cgb")
  scene.follow(Cue { glasses: row.glasses, spread: 0.3 }, 0.1)
  row.remove(0)
  row.move(1, 0)
  row.toggle(1, :red)
  for _ in 0..180 {
    scene.follow(Cue { glasses: row.glasses, spread: 1.0 }, 1.0 / 60.0)
  }

  expect scene.spread == 1.0
  expect scene.sprites.map(sprite => (Char(sprite.letter), sprite.place))
    == [('C', 0.0), ('B', 1.0)]
  expect scene.sprites[1].blocking == Trio { red: 1.0, green: 1.0, blue: 0.0 }
}
