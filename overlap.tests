import random

fn pieces_of(before: [F64], after: [F64]) -> List<Piece> {
  var pieces = List<Piece>()
  cut(before, after, edit pieces)
  pieces.sorted_by(piece => (piece.target, piece.source))
}

test "two layers are cut into three" {
  expect pieces_of([4.0, 4.0], [1.0, 4.0, 3.0]) == [
    Piece { source: 0, target: 0, top: 0.0, bottom: 0.25, share: 1.0 },
    Piece { source: 0, target: 1, top: 0.25, bottom: 1.0, share: 0.75 },
    Piece { source: 1, target: 1, top: 0.0, bottom: 0.25, share: 0.25 },
    Piece { source: 1, target: 2, top: 0.25, bottom: 1.0, share: 1.0 },
  ]
}

test "a new layer with no air is a point" {
  points = pieces_of([4.0], [0.0, 1.0, 0.0, 3.0, 0.0]).filter(piece => piece.target % 2 == 0)
  expect points.map(piece => piece.top) == [0.0, 0.25, 1.0]
  expect points.all(piece => piece.bottom == piece.top and piece.share == 1.0)
}

test "a layer too thin to change the total still gets its own air, at either end" {
  thin = pieces_of([1e-30, 1.0, 2.0, 1e-30], [1e-30, 2.0, 1.0, 1e-30])
  expect thin[0] == Piece { source: 0, target: 0, top: 0.0, bottom: 1.0, share: 1.0 }
  expect thin.last() == Piece { source: 3, target: 3, top: 0.0, bottom: 1.0, share: 1.0 }
}

test "the pieces use up each old layer, and fill each new one" (seed: u32) {
  var rng = random.new(seed)
  before = List.filled_by(1 + rng.below(12), _ => F64(3.0).powi(rng.between(-9, 9)))
  shape = List.filled_by(1 + rng.below(12), _ => F64(3.0).powi(rng.between(-9, 9)))
  after = shape.map(part => part / shape.sum() * before.sum())
  pieces = pieces_of(before, after)

  expect pieces.size < before.size + after.size
  expect pieces.all(piece => 0.0 <= piece.top <= piece.bottom <= 1.0)
  for source in 0..before.size {
    own = pieces.filter(piece => piece.source == source)
    expect own[0].top == 0.0 and own[own.size - 1].bottom == 1.0
    for i in 1..own.size { expect own[i].top.is_near(own[i - 1].bottom, 1e-15) }
    given = own.sum(piece => piece.share * after[piece.target])
    expect (given / before[source]).is_near(1.0, 1e-14)
  }

  for target in 0..after.size {
    own = pieces.filter(piece => piece.target == target)
    expect own.sum(piece => piece.share).is_near(1.0, 1e-14)
  }
}
