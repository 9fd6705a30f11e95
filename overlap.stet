// Cuts a column into pieces that each lie in one old layer and one new layer.
import ./rows { lesser }

pub data Piece {
  source: Size,  // The old layer.
  target: Size,  // The new layer.
  // The piece's depths in the old layer, whose top is 0 and whose bottom is 1.
  top: F64,
  bottom: F64,
  // The fraction of the new layer that it fills.
  share: F64,
}

// Each piece names layers that exist.
pub spec fn are_within(pieces: [Piece], sources: Int, targets: Int) -> Bool {
  every piece in pieces { piece.source < sources and piece.target < targets }
}

type End = top | bottom

// Returns the index of the layer that's `steps` layers in from this end.
inline fn End.layer(self, steps: Size, layers: Size) -> Size {
  require steps < layers

  if self is :top { steps } else { layers - 1 - steps }
}

// How far a sweep has come: through `steps` old layers, and `used` thickness of the next.
data Reach { steps: Size, used: F64 }

// Replaces `pieces` with those of one column. The old layers all have air, and the two totals agree
// to within rounding. A new layer with no air gets one piece, which is a point.
//
// The pieces have to use up the old layers exactly, so some new layer must take up the rounding.
// That would spoil a thin one, so they're filled from both ends, and the thickest takes what's
// left.
pub fn cut(before: [F64], after: [F64], edit pieces: List<Piece>) {
  require before.size > 0, after.size > 0
  claim are_within(pieces, before.size, after.size)

  pieces.clear()
  thickest = find_thickest(after)
  from_top = sweep(:top, thickest, before, after, edit pieces)
  from_bottom = sweep(:bottom, after.size - 1 - thickest, before, after, edit pieces)

  start = pieces.size
  first = from_top.steps
  last = before.size - 1 - from_bottom.steps
  var received = 0.0
  for source in first..last + 1 {
    thickness = before[source]
    top = if source == first { from_top.used } else { 0.0 }
    bottom = if source == last { thickness - from_bottom.used } else { thickness }
    received += bottom - top
    pieces.push(Piece {
      source,
      target: thickest,
      top: top / thickness,
      bottom: bottom / thickness,
      share: bottom - top,
    })
  }

  for edit piece in pieces[start..] { piece.share /= received }
}

fn find_thickest(thickness: [F64]) -> Size {
  require thickness.size > 0
  claim result < thickness.size

  var thickest: Size = 0, most = thickness[0]
  for layer, each in thickness {
    if each > most { (thickest, most) = (layer, each) }
  }

  thickest
}

// Adds the pieces of the `count` new layers at one end. It measures within each layer, and never
// from the column's end, where a thin layer would be lost in the rounding of a large depth.
inline fn sweep(
  end: End,
  count: Size,
  before: [F64],
  after: [F64],
  edit pieces: List<Piece>,
) -> Reach {
  require before.size > 0, count < after.size
  claim result.steps < before.size
  claim if are_within(old pieces, before.size, after.size) {
    are_within(pieces, before.size, after.size)
  }

  var steps: Size = 0, used = 0.0
  for filled in 0..count {
    target = end.layer(filled, after.size)
    wanted = after[target]
    var missing = wanted
    loop {
      source = end.layer(steps, before.size)
      thickness = before[source]
      left = thickness - used
      fills_target = missing <= left or steps + 1 == before.size
      taken = if fills_target { missing } else { left }
      reached = if fills_target { lesser(used + missing, thickness) } else { thickness }
      (near, far) = (used / thickness, reached / thickness)
      pieces.push(Piece {
        source,
        target,
        top: if end is :top { near } else { 1.0 - far },
        bottom: if end is :top { far } else { 1.0 - near },
        share: if wanted > 0.0 { taken / wanted } else { 1.0 },
      })

      if fills_target {
        used = reached
        break
      }

      missing -= left
      (steps, used) = (steps + 1, 0.0)
    }
  }

  Reach { steps, used }
}
