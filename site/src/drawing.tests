import ./outline { Limb, Outline }

test "a path passes through the middle of each side" {
  expect outline.smooth_path([(0, 0), (4, 0), (0, 2)])
    == "M0.0 1.0Q0.0 0.0 2.0 0.0Q4.0 0.0 2.0 1.0Q0.0 2.0 0.0 1.0Z"
}

test "a limb is blended by its spine and its widths" {
  thin = Limb { spine: [(0, 0), (1, 0), (2, 0), (3, 0)], widths: [1, 1] }
  thick = Limb { spine: [(0, 8), (1, 8), (2, 8), (3, 8)], widths: [5, 1] }
  expect Outline.limb(thin, thick).points(0.25) == [(0.0, 0.0), (3.0, 1.0), (3.0, 3.0), (0.0, 4.0)]
}

test "every stage has a silhouette of its own" {
  silhouettes = List.filled_by(21, stage => {
    patches_at(stage * 1000).filter(patch => patch.is_outlined).map(patch => patch.path)
  })

  expect Set.of(silhouettes).size == 21
}

test "nothing leaves the sheet at any point in the change" {
  for tenth in 0..=10 {
    for layer in artwork.layers {
      points = layer.outline.points(F64(tenth) / 10.0)
      expect points.all(point => 0.0 < point.0 < 240.0 and 0.0 < point.1 < 190.0)
    }
  }
}
