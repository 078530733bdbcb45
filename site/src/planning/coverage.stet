// How much of the paddock gets sown. The ground is sliced into rows, and each row is measured.
import ../geometry/polygon { Edge }
import ../geometry/track { Track }
import ./paddock { Paddock }
import ./rows { Span }
import ./slicing { Slicing, bounds_along, centimeters_per_meter }
import ./swaths
import ./tally { Figure, Section, Stretch, surveyed }

// `sections` is what each row crosses. It's only there for the claims to speak of.
pub type Coverage {
  pub readonly slicing: Slicing,
  pub readonly stretches: List<Stretch>,
  sections: ProofOnly<List<Section>>,
}
  claim every figure: Figure {
    @stretches.sum(it => it.share(figure)) == surveyed(figure, @sections)
  }

// These are in square meters. `extra` is all the sowing beyond the first, so it counts ground
// that's sown three times twice, where `doubled` counts it once.
pub data Areas { arable: F64, covered: F64, missed: F64, doubled: F64, extra: F64 }

pub fn measure(tracks: [Track], width: F64, paddock: Paddock) -> Coverage {
  claim identical(
    result.sections,
    sections_of(swaths.borders(tracks, width), paddock, result.slicing),
  )

  borders = swaths.borders(tracks, width)
  slicing = Slicing(paddock.fence, borders, width, tracks.size)
  sections = sections_of(borders, paddock, slicing)
  Coverage { slicing, stretches: tally.stretches(sections), sections: proof_only(sections) }
}

pub fn Coverage.areas(self) -> Areas {
  // Each figure is what a survey of every centimeter of every row comes to.
  claim identical(result.arable, @surveyed_area(:arable))
  claim identical(result.covered, @surveyed_area(:covered))
  claim identical(result.missed, @surveyed_area(:missed))
  claim identical(result.doubled, @surveyed_area(:doubled))
  claim identical(result.extra, @surveyed_area(:extra))

  // So no amount of driving covers more ground than there is, or wastes less than it sows twice.
  claim 0.0 <= result.doubled <= result.covered <= result.arable
  claim 0.0 <= result.missed <= result.arable and result.doubled <= result.extra

  arable = @stretches.sum(it => it.ground.to - it.ground.from)
  covered = @stretches.sum(it => it.sown.covered)
  doubled = @stretches.sum(it => it.sown.doubled)
  sowing = @stretches.sum(it => it.sown.sowing)
  scale = @slicing.pitch / centimeters_per_meter

  // These are the sums that the type's claim speaks of.
  prove arable == @stretches.sum(it => it.share(:arable))
  prove covered == @stretches.sum(it => it.share(:covered))
  prove doubled == @stretches.sum(it => it.share(:doubled))
  prove arable - covered == @stretches.sum(it => it.share(:missed))
  prove sowing - covered == @stretches.sum(it => it.share(:extra))

  // The centimeters are in order, and rounding them to square meters keeps them so.
  proof tally.figures_agree(@sections)
  proof scaling_keeps_order(doubled, covered, scale)
  proof scaling_keeps_order(covered, arable, scale)
  proof scaling_keeps_order(arable - covered, arable, scale)
  proof scaling_keeps_order(doubled, sowing - covered, scale)

  Areas {
    arable: F64(arable) * scale,
    covered: F64(covered) * scale,
    missed: F64(arable - covered) * scale,
    doubled: F64(doubled) * scale,
    extra: F64(sowing - covered) * scale,
  }
}

// In square meters.
spec fn Coverage.surveyed_area(self, figure: Figure) -> F64 {
  F64(surveyed(figure, @sections)) * (@slicing.pitch / 100.0)
}

fn sections_of(borders: [Edge], paddock: Paddock, slicing: Slicing) -> List<Section> {
  var fenced = slice(polygon.edges(paddock.fence), slicing), sown = slice(borders, slicing)
  var trees = tree_spans(paddock, slicing)
  bounds = bounds_along(slicing.heading, paddock.fence)
  across = Span { from: centimeters(bounds.low.x), to: centimeters(bounds.high.x) }
  List.filled_by(slicing.count, row => Section {
    across,
    fenced: replace(edit fenced[row], []),
    trees: replace(edit trees[row], []),
    swaths: replace(edit sown[row], []),
  })
}

// The spans in which each row crosses the outlines that these edges make up. A row enters as often
// as it leaves, and pairing those in order counts the ground twice where two outlines lie on it.
fn slice(edges: [Edge], slicing: Slicing) -> List<List<Span>> {
  var entries = List.filled(slicing.count, List<Int>())
  var exits = List.filled(slicing.count, List<Int>())
  for edge in edges {
    (start, end) = (slicing.from_map(edge.from), slicing.from_map(edge.to))
    (from, to) = (slicing.row_from(start.y), slicing.row_from(end.y))
    edit crossings = if from < to { exits } else { entries }
    for row in min(from, to)..max(from, to) {
      crossings[row].push(centimeters(polygon.x_at(start, end, slicing.level(row))))
    }
  }

  List.filled_by(slicing.count, row => {
    entries[row].sort()
    exits[row].sort()
    List.filled_by(entries[row].size, i => {
      Span { from: min(entries[row][i], exits[row][i]), to: max(entries[row][i], exits[row][i]) }
    })
  })
}

fn tree_spans(paddock: Paddock, slicing: Slicing) -> List<List<Span>> {
  var spans = List.filled(slicing.count, List<Span>())
  for tree in paddock.trees {
    at = slicing.from_map(tree.at)
    for row in slicing.row_from(at.y - tree.radius)..slicing.row_from(at.y + tree.radius) {
      aside = (at.y - slicing.level(row)).abs()
      if aside >= tree.radius { continue }
      half = (tree.radius.powi(2) - aside.powi(2)).sqrt()
      spans[row].push(Span { from: centimeters(at.x - half), to: centimeters(at.x + half) })
    }
  }

  spans
}

fn centimeters(meters: F64) -> Int {
  (meters * centimeters_per_meter).round().to_int() else panic("every point is on the map")
}

proof fn scaling_keeps_order(less: Int, more: Int, scale: F64) {
  require 0 <= less <= more <= Int.max_value() and 0.0 <= scale and scale.is_finite()
  claim 0.0 <= F64(less) * scale <= F64(more) * scale
}
