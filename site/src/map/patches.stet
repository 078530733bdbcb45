// Joins the spans of neighboring rows into shapes, so the map shows just what was measured.
import ../geometry/point { Point }
import ../planning/coverage { Coverage, Slicing, centimeters_per_meter }
import ../planning/rows { Row, Span }

// Hairlines and specks are counted in the totals, but aren't worth drawing.
const narrowest_centimeters = 20
const smallest_square_meters = 2.0

// One span for each row, from `first_row` southward.
type Patch { first_row: Int, spans: List<Span> }

pub fn outlines(coverage: Coverage, spans_of: fn(Row) -> List<Span>) -> List<List<Point>> {
  var finished = List<Patch>(), open = List<Patch>()
  for stretch in coverage.stretches {
    for i in reverse 0..open.size {
      if open[i].next_row() < stretch.row { finished.push(open.swap_remove(i)) }
    }

    for span in spans_of(stretch.sown) {
      if span.to - span.from < narrowest_centimeters { continue }
      if open.find_where(patch => patch.goes_on_to(stretch.row, span)) is some(i) {
        open[i].spans.push(span)
      } else {
        open.push(Patch { first_row: stretch.row, spans: [span] })
      }
    }
  }

  finished.append(open)
  finished.retain(patch => patch.area(coverage.slicing) >= smallest_square_meters)
  finished.map(patch => patch.outline(coverage.slicing))
}

fn Patch.next_row(self) -> Int { @first_row + @spans.size }

fn Patch.goes_on_to(self, row: Int, span: Span) -> Bool {
  last = @spans[@spans.size - 1]
  @next_row() == row and span.from <= last.to and last.from <= span.to
}

fn Patch.area(self, slicing: Slicing) -> F64 {
  F64(@spans.sum(span => span.to - span.from)) / centimeters_per_meter * slicing.pitch
}

fn Patch.outline(self, slicing: Slicing) -> List<Point> {
  @side(@spans.map(span => span.from), slicing)
    + @side(@spans.map(span => span.to), slicing).reversed()
}

fn Patch.side(self, ends: [Int], slicing: Slicing) -> List<Point> {
  middles = List.filled_by(ends.size, i => {
    Point(F64(ends[i]) / centimeters_per_meter, slicing.level(@first_row + i))
  })

  half_row = Point(0.0, slicing.pitch / 2.0)
  [middles[0] - half_row] + middles + [middles[ends.size - 1] + half_row]
}
