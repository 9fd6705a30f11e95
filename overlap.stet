// Cuts a column into pieces that each lie in one old layer and one new layer.
import ./method/pieces as method { Sweep }
import ./rows { lesser }

pub data Piece {
  source: Size,  // The old layer.
  target: Size,  // The new layer.
  // The piece's depths in the old layer, whose top is 0 and whose bottom is 1.
  top: F64,
  bottom: F64,
  // The fraction of the new layer that it fills.
  share: F64,
}

// Each piece names layers that exist.
pub spec fn are_within(pieces: [Piece], sources: Int, targets: Int) -> Bool {
  every piece in pieces { piece.source < sources and piece.target < targets }
}

// The same pieces, in the method's terms.
pub spec fn described(pieces: [Piece]) -> [method.Piece<F64>] {
  pieces.map(piece => method.Piece {
    source: piece.source,
    target: piece.target,
    top: piece.top,
    bottom: piece.bottom,
    share: piece.share,
  })
}

type End = top | bottom

// Returns the index of the layer that's `steps` layers in from this end.
inline fn End.layer(self, steps: Size, layers: Size) -> Size {
  require steps < layers

  if self is :top { steps } else { layers - 1 - steps }
}

// How far a sweep has come: through `steps` old layers, and `used` thickness of the next.
data Reach { steps: Size, used: F64 }

// Replaces `pieces` with those of one column. The old layers all have air, and the two totals agree
// to within the tolerance. A new layer with no air gets one piece, which is a point.
//
// The pieces have to use up the old layers exactly, so some new layer must take up the difference.
// That would spoil a thin one, so they're filled from both ends, and the thickest takes what's
// left.
pub fn cut(before: [F64], after: [F64], edit pieces: List<Piece>) {
  require before.size > 0, after.size > 0
  claim are_within(pieces, before.size, after.size)
  claim identical(described(pieces), method.cut(before, after))

  pieces.clear()
  thickest = find_thickest(after)
  from_top = sweep(:top, thickest, before, after, edit pieces)
  from_bottom = sweep(:bottom, after.size - 1 - thickest, before, after, edit pieces)

  start = pieces.size
  first = from_top.steps
  last = before.size - 1 - from_bottom.steps
  var received = 0.0
  spec upper = method.swept(true, before, after, thickest)
  spec lower = method.swept(false, before, after, after.size - 1 - thickest)
  spec swept = pieces
  for source in first..last + 1 {
    invariant identical(received, method.left_above(before, upper, lower, source))
    invariant pieces.size == start + source - first and identical(pieces[..start], swept[..])
    invariant every done in first..source {
      (top, bottom) = method.left_of(before, upper, lower, done)
      piece = pieces[start + done - first]
      piece.source == done
        and piece.target == thickest
        and identical(
          (piece.top, piece.bottom, piece.share),
          (top / before[done], bottom / before[done], bottom - top),
        )
    }

    thickness = before[source]
    top = if source == first { from_top.used } else { 0.0 }
    bottom = if source == last { thickness - from_bottom.used } else { thickness }
    received += bottom - top
    pieces.push(Piece {
      source,
      target: thickest,
      top: top / thickness,
      bottom: bottom / thickness,
      share: bottom - top,
    })
  }

  for edit piece in pieces[start..] { piece.share /= received }
}

pub fn find_thickest(thickness: [F64]) -> Size {
  require thickness.size > 0
  claim result < thickness.size
  claim result == method.thickest(thickness, thickness.size)

  var thickest: Size = 0, most = thickness[0]
  for layer, each in thickness {
    invariant thickest == method.thickest(thickness, layer) and identical(most, thickness[thickest])

    if each > most { (thickest, most) = (layer, each) }
  }

  thickest
}

// Adds the pieces of the `count` new layers at one end. It measures within each layer, and never
// from the column's end, where a thin layer would be lost in the rounding of a large depth.
inline fn sweep(
  end: End,
  count: Size,
  before: [F64],
  after: [F64],
  edit pieces: List<Piece>,
) -> Reach {
  spec swept = method.swept(end is :top, before, after, count)

  require before.size > 0, count < after.size
  claim result.steps == swept.steps and identical(result.used, swept.used)
  claim identical(described(pieces), described(old pieces) + swept.pieces)
  claim result.steps < before.size
  claim if are_within(old pieces, before.size, after.size) {
    are_within(pieces, before.size, after.size)
  }

  var steps: Size = 0, used = 0.0
  spec start = pieces.size
  for filled in 0..count {
    invariant identical(
      Sweep { pieces: described(pieces[start..]), steps, used },
      method.swept(end is :top, before, after, filled),
    )

    target = end.layer(filled, after.size)
    wanted = after[target]
    var missing = wanted
    loop {
      invariant steps < before.size
        and identical(
          method.filled(
            end is :top,
            before,
            Sweep { pieces: described(pieces[start..]), steps, used },
            target,
            wanted,
            missing,
          ),
          method.swept(end is :top, before, after, filled + 1),
        )

      source = end.layer(steps, before.size)
      thickness = before[source]
      left = thickness - used
      fills_target = missing <= left or steps + 1 == before.size
      taken = if fills_target { missing } else { left }
      reached = if fills_target { lesser(used + missing, thickness) } else { thickness }
      (near, far) = (used / thickness, reached / thickness)
      pieces.push(Piece {
        source,
        target,
        top: if end is :top { near } else { 1.0 - far },
        bottom: if end is :top { far } else { 1.0 - near },
        share: if wanted > 0.0 { taken / wanted } else { 1.0 },
      })

      if fills_target {
        used = reached
        break
      }

      missing -= left
      (steps, used) = (steps + 1, 0.0)
    }
  }

  Reach { steps, used }
}
