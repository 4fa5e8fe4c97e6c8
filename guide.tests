fn coordinate(edit rng: random.Rng) -> Int {
  reach = [100, 1000, 20_000, 1 << 40][rng.below(4)]
  rng.between(-reach, reach)
}

test "a vector of rooms has the strains that each has alone, however far its goals are" (
  seed: u32,
) {
  var rng = random.new(seed)
  corner = Point { x: coordinate(edit rng), y: coordinate(edit rng) }
  tethers = List.filled_by(rng.below(4), _ => Tether {
    goal: corner.plus(Point { x: coordinate(edit rng), y: rng.below(300) }),
    length: coordinate(edit rng).abs(),
  })

  anchor = corner.plus(Point { x: 96, y: 96 })
  guide = Guide { tethers, min_radius: rng.below(2) * anchor.distance(origin) }
  strains = guide.seen_from(corner) else {
    expect guide.strain(anchor, edit rng) > 30_000
    return
  }

  var xs: Lanes = [0; lane_count], ys: Lanes = [0; lane_count]
  for k in 0..lane_count { (xs[k], ys[k]) = (u8(rng.below(256)), u8(rng.below(256))) }
  for k, strain in strains.of(xs, ys) {
    expect strain == guide.strain(corner.plus(Point { x: xs[k], y: ys[k] }), edit rng)
  }
}
