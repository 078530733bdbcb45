// Joins the spans of neighboring rows into shapes, so the map shows just what was measured.
import ../geometry/point { Point }
import ../planning/coverage { Coverage }
import ../planning/rows { Row, Span }
import ../planning/slicing { Slicing, centimeters_per_meter }

// Rounding leaves hairlines, which are counted in the totals but aren't worth drawing.
const narrowest_centimeters = 3

// Where a patch forks, its side jumps by more than this many rows' thickness. Joining those spans
// would cut off a corner.
const farthest_shift = 6.0

// A sliver crosses the rows at a slant, so its spans may not touch, but their lengths are alike.
const alike_centimeters = 3

// One span for each row, from `first_row` on.
type Patch { first_row: Int, spans: List<Span> }

pub fn outlines(coverage: Coverage, spans_of: fn(Row) -> List<Span>) -> List<List<Point>> {
  var finished = List<Patch>(), open = List<Patch>()
  for stretch in coverage.stretches {
    for i in reverse 0..open.size {
      if open[i].next_row() < stretch.row { finished.push(open.swap_remove(i)) }
    }

    for span in spans_of(stretch.sown) {
      if span.to - span.from < narrowest_centimeters { continue }
      if open.find_where(patch => patch.goes_on_to(stretch.row, span, coverage.slicing))
          is some(i) {
        open[i].spans.push(span)
      } else {
        open.push(Patch { first_row: stretch.row, spans: [span] })
      }
    }
  }

  finished.append(open)
  finished.map(patch => patch.outline(coverage.slicing))
}

fn Patch.next_row(self) -> Int { @first_row + @spans.size }

fn Patch.goes_on_to(self, row: Int, span: Span, slicing: Slicing) -> Bool {
  last = @spans[@spans.size - 1]
  (from_shift, to_shift) = (span.from - last.from, span.to - last.to)
  shift = F64(max(from_shift.abs(), to_shift.abs())) / centimeters_per_meter
  touches = span.from <= last.to and last.from <= span.to
  @next_row() == row
    and shift <= farthest_shift * slicing.pitch
    and (touches or (from_shift - to_shift).abs() <= alike_centimeters)
}

fn Patch.outline(self, slicing: Slicing) -> List<Point> {
  @side(@spans.map(span => span.from), slicing)
    + @side(@spans.map(span => span.to), slicing).reversed()
}

fn Patch.side(self, ends: [Int], slicing: Slicing) -> List<Point> {
  [slicing.to_map(ends[0], slicing.top_of(@first_row))]
    + List.filled_by(ends.size, i => slicing.to_map(ends[i], slicing.level(@first_row + i)))
    + [slicing.to_map(ends[ends.size - 1], slicing.top_of(@next_row()))]
}
