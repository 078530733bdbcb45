// Measures one row of ground, which is a thin slice of the paddock. Positions here are
// whole centimeters, so that the sums are exact and can be proved.

// The centimeters from `from` up to, but not including, `to`.
pub data Span { from: Int, to: Int }

pub data Row {
  // Centimeters that are sown at all, and those of them that are sown more than once.
  covered: Int = 0,
  doubled: Int = 0,
  // Centimeters of sowing, counting each time over.
  sowing: Int = 0,
  gaps: List<Span> = [],
  overlaps: List<Span> = [],
}

pub spec fn times_sown(swaths: [Span], x: Int) -> Int {
  swaths.count(swath => swath.from <= x < swath.to)
}

// Goes through the centimeters one by one, and counts those that are sown at least `times` times.
pub spec fn length_sown(swaths: [Span], times: Int, from: Int, to: Int) -> Int {
  decreases to - from

  if to <= from { return 0 }
  length_sown(swaths, times, from, to - 1) + Int(times_sown(swaths, to - 1) >= times)
}

// Goes through the centimeters one by one, and adds up the times that each is sown.
pub spec fn total_sowing(swaths: [Span], from: Int, to: Int) -> Int {
  decreases to - from

  if to <= from { return 0 }
  total_sowing(swaths, from, to - 1) + times_sown(swaths, to - 1)
}

// Each centimeter that's missed is in one gap, and each that's sown again is in one overlap.
spec fn is_marked_rightly(row: Row, ground: Span, swaths: [Span]) -> Bool {
  row.gaps.all(gap => ground.from <= gap.from < gap.to <= ground.to) and every x: Int {
    is_ground = ground.from <= x < ground.to
    times_sown(row.gaps, x) == Int(is_ground and times_sown(swaths, x) == 0)
      and times_sown(row.overlaps, x) == Int(is_ground and times_sown(swaths, x) >= 2)
  }
}

pub fn measure(ground: Span, swaths: [Span]) -> Row {
  require ground.from <= ground.to

  // Overlap is counted only once in what's covered, however many swaths lie on it.
  claim result.covered == length_sown(swaths, 1, ground.from, ground.to)
  claim result.doubled == length_sown(swaths, 2, ground.from, ground.to)

  // So no amount of driving covers more ground than there is.
  claim 0 <= result.covered <= ground.to - ground.from

  // But seed is used each time.
  claim result.sowing == total_sowing(swaths, ground.from, ground.to)
  claim is_marked_rightly(result, ground, swaths)

  sorted = swaths.sorted_by(swath => swath.from)
  sweep(ground, sorted)
}

fn sweep(ground: Span, swaths: [Span]) -> Row {
  require ground.from <= ground.to
  proved require every i in 1..swaths.size { swaths[i - 1].from <= swaths[i].from }
  claim result.covered == length_sown(swaths, 1, ground.from, ground.to)
  claim result.doubled == length_sown(swaths, 2, ground.from, ground.to)
  claim result.sowing == total_sowing(swaths, ground.from, ground.to)
  claim 0 <= result.covered <= ground.to - ground.from
  claim is_marked_rightly(result, ground, swaths)

  // From the latest swath's start, the ground is sown up to `once`, and sown again up to `twice`.
  var row = Row {}, once = ground.from, twice = ground.from
  for at, swath in swaths {
    invariant ground.from <= twice <= once <= ground.to

    // The length that's covered is right for the swaths so far.
    invariant row.covered == length_sown(swaths[..at], 1, ground.from, ground.to)

    // So is the length that's sown again.
    invariant row.doubled == length_sown(swaths[..at], 2, ground.from, ground.to)

    // And so is the sowing.
    invariant row.sowing == total_sowing(swaths[..at], ground.from, ground.to)

    // The gaps are known as far as `once`, and nothing is sown beyond it.
    invariant every x: Int {
      times_sown(row.gaps, x) == Int(ground.from <= x < once and times_sown(swaths[..at], x) == 0)
    }

    invariant every x in once..ground.to { times_sown(swaths[..at], x) == 0 }
    invariant every x in ground.from..ground.to {
      if at == 0 or x >= swaths[at - 1].from {
        min(times_sown(swaths[..at], x), 2) == Int(x < once) + Int(x < twice)
      }
    }

    (from, to) = (max(swath.from, ground.from), min(swath.to, ground.to))
    fresh = Span { from: max(from, once), to }
    again = Span { from: max(from, twice), to: min(to, once) }

    proof grows_by(swaths[..at], swaths[..at + 1], 1, fresh, ground.from, ground.to)
    proof grows_by(swaths[..at], swaths[..at + 1], 2, again, ground.from, ground.to)
    proof sowing_grows_by(swaths[..at], swaths[..at + 1], swath, ground.from, ground.to)
    if from >= to { continue }

    if from > once { row.gaps.push(Span { from: once, to: from }) }
    if again.from < again.to {
      add_joined(edit row.overlaps, again)
      row.doubled += again.to - again.from
      twice = again.to
    }

    row.covered += max(fresh.to - fresh.from, 0)
    row.sowing += to - from
    once = max(once, to)
  }

  if once < ground.to { row.gaps.push(Span { from: once, to: ground.to }) }
  row
}

fn add_joined(edit spans: List<Span>, span: Span) {
  proved require span.from < span.to and every it in spans { it.from < it.to }
  claim every it in spans { it.from < it.to }
  claim every x: Int {
    times_sown(spans, x) == times_sown(old spans, x) + Int(span.from <= x < span.to)
  }

  if spans.last()?.to == span.from { spans[spans.size - 1].to = span.to } else { spans.push(span) }
}

// If the centimeters that newly reach a count are just those of `gain`, the length grows by those.
proof fn grows_by(before: [Span], after: [Span], times: Int, gain: Span, from: Int, to: Int) {
  require every x in from..to {
    Int(times_sown(after, x) >= times)
      == Int(times_sown(before, x) >= times) + Int(gain.from <= x < gain.to)
  }

  claim length_sown(after, times, from, to)
    == length_sown(before, times, from, to) + max(min(gain.to, to) - max(gain.from, from), 0)
  decreases to - from

  if from < to { grows_by(before, after, times, gain, from, to - 1) }
}

// One more swath adds the part of it that lies on the ground.
proof fn sowing_grows_by(before: [Span], after: [Span], gain: Span, from: Int, to: Int) {
  require every x in from..to {
    times_sown(after, x) == times_sown(before, x) + Int(gain.from <= x < gain.to)
  }

  claim total_sowing(after, from, to)
    == total_sowing(before, from, to) + max(min(gain.to, to) - max(gain.from, from), 0)
  decreases to - from

  if from < to { sowing_grows_by(before, after, gain, from, to - 1) }
}
