// Finds the parts of a path that lie inside a region, without knowing the shape of either.

// A part that's shorter than this, inside or out, may go unnoticed.
const smallest_step = 0.25

pub data Run { from: F64, to: F64 }

pub fn Run.length(self) -> F64 { @to - @from }

// The runs of `0..length` where `margin` isn't negative. The margin mustn't change faster than the
// distance does. Then it's safe to stride ahead by its size, and most of a path takes a few steps.
pub fn inside(length: F64, margin: fn(F64) -> F64) -> List<Run> { scan(length, 0.0, margin).runs }

// `length_near_edge` is right to within a step for each time that the path comes near.
pub data Scan { runs: List<Run>, length_near_edge: F64 }

// The runs that are inside, and how much of the path has a margin within `near` of 0.
pub fn scan(length: F64, near: F64, margin: fn(F64) -> F64) -> Scan {
  var runs = List<Run>(), length_near_edge = 0.0, at = 0.0, entered = 0.0, here = margin(0.0)
  while at < length {
    next = min(at + max(here.abs(), smallest_step), length)
    there = margin(next)
    if here.abs() <= near { length_near_edge += next - at }
    if here < 0.0 <= there { entered = last_inside(next, at, margin) }
    if there < 0.0 <= here {
      runs.push(Run { from: entered, to: last_inside(at, next, margin) })
    }

    (at, here) = (next, there)
  }

  if here >= 0.0 { runs.push(Run { from: entered, to: length }) }
  Scan { runs, length_near_edge }
}

fn last_inside(known_inside: F64, known_outside: F64, margin: fn(F64) -> F64) -> F64 {
  var within = known_inside, without = known_outside
  while (within - without).abs() > 1e-4 {
    middle = (within + without) / 2.0
    if margin(middle) >= 0.0 { within = middle } else { without = middle }
  }

  within
}

// The same parts of the path in order, with those that overlap made one.
pub fn merged(take runs: List<Run>) -> List<Run> {
  runs.sort_with((a, b) => a.from < b.from)
  var found = List<Run>()
  for run in runs {
    if found.last() is some(last) and run.from <= last.to {
      found[found.size - 1].to = max(last.to, run.to)
    } else {
      found.push(run)
    }
  }

  found
}

// What's left of the runs once the cuts are taken out.
pub fn without(take runs: List<Run>, cuts: [Run]) -> List<Run> {
  for cut in cuts {
    runs = runs
      .flat_map(it => [
        Run { ..it, to: min(it.to, cut.from) },
        Run { ..it, from: max(it.from, cut.to) },
      ])
      .filter(it => it.length() > 0.0)
  }

  runs
}
