// Looks for an order of passes that needs little driving between them. It can only rearrange an
// Order, so a mistake here can cost distance but can't lose a pass.
import ../geometry/point { Pose }
import ./order { Order }
import ./passes { Pass }
import ./turns { Navigator }

// A blocked turn counts as this many meters more, so nearly any detour is better.
const blocked_penalty = 20_000.0

// Planning turns is the slow part. So only this many of the nearest pass ends are tried next, and
// a rearrangement is only tried if it could add less than `longest_detour` meters.
const neighbors_tried = 8
const longest_detour = 100.0
const max_sweeps = 4

// Pass n starts at end 2n, and finishes at end 2n + 1. Each end's pose faces out of its pass.
type Ends { poses: List<Pose>, known_costs: Map<Int, F64> = Map() }

// Arranges the first places of a new order, which hold `passes`.
pub fn arrange(edit order: Order, passes: [Pass], edit navigator: Navigator) {
  claim order.is_backward.size == old order.is_backward.size

  var ends = Ends { poses: passes.flat_map(it => [it.track.start().reversed(), it.track.end()]) }
  for place in 1..passes.size {
    end = cheapest_next(order, place, passes.size, edit ends, edit navigator)
    order.reverse(place, place_of(order, end))
    if entry(order, place) != end { order.reverse(place, place) }
  }

  // Always taking the nearest leaves stragglers, which reversing a stretch can often pick up.
  for _ in 0..max_sweeps {
    var has_improved = false
    for first in 0..passes.size {
      for last in first..passes.size {
        if not is_better_reversed(order, first, last, edit ends, edit navigator) { continue }
        order.reverse(first, last)
        has_improved = true
      }
    }

    if not has_improved { break }
  }

  // Only the first pass has no turn before it, so that's the one place for a dead end.
  if lone_dead_end(order, passes.size, edit ends, edit navigator) is some(end) {
    begin_at(edit order, end, passes.size)
  }
}

// An end that already has a clear turn can't be one. With two or more, no order would help.
fn lone_dead_end(order: Order, count: Int, edit ends: Ends, edit navigator: Navigator) -> Int? {
  if count == 0 { return none }
  var suspects: List<Int> = [entry(order, 0), exit(order, count - 1)]
  for place in 1..count {
    (from, to) = (exit(order, place - 1), entry(order, place))
    if ends.cost(from, to, edit navigator) >= blocked_penalty { suspects.extend([from, to]) }
  }

  first = try suspects.find_where(it => navigator.is_dead_end(ends.poses[it]))
  if suspects[first + 1..].any(it => navigator.is_dead_end(ends.poses[it])) { return none }
  suspects[first]
}

fn begin_at(edit order: Order, end: Int, count: Int) {
  claim order.is_backward.size == old order.is_backward.size

  place = place_of(order, end)
  if exit(order, place) == end { return order.reverse(0, place) }
  order.reverse(place, count - 1)
  order.reverse(0, count - 1)
}

fn place_of(order: Order, end: Int) -> Int {
  order.passes.find(end / 2) else panic("an order has every pass")
}

fn entry(order: Order, place: Int) -> Int {
  pass = order.passes[place]
  2 * pass + Int(order.is_backward[pass])
}

fn exit(order: Order, place: Int) -> Int {
  pass = order.passes[place]
  2 * pass + Int(not order.is_backward[pass])
}

fn cheapest_next(
  order: Order,
  place: Int,
  count: Int,
  edit ends: Ends,
  edit navigator: Navigator,
) -> Int {
  here = exit(order, place - 1)
  var open = order.passes[place..count].flat_map(pass => [2 * pass, 2 * pass + 1])
  open.sort_with((a, b) => ends.gap(here, a) < ends.gap(here, b))
  open.truncate(min(open.size, neighbors_tried))
  var best = open[0], least = F64.infinity()
  for end in open {
    if ends.gap(here, end) >= least { break }
    cost = ends.cost(here, end, edit navigator)
    if cost < least { (best, least) = (end, cost) }
  }

  best
}

// Reversing a stretch changes only the turns into it and out of it.
fn is_better_reversed(
  order: Order,
  first: Int,
  last: Int,
  edit ends: Ends,
  edit navigator: Navigator,
) -> Bool {
  (start, finish) = (entry(order, first), exit(order, last))
  before: Int? = if first > 0 { exit(order, first - 1) } else { none }
  after: Int? = if last + 1 < ends.poses.size / 2 { entry(order, last + 1) } else { none }
  now = ends.cost(before, start, edit navigator) + ends.cost(after, finish, edit navigator)

  // Any clear turn is cheaper than a blocked one, so going by cost alone would plan turns between
  // every pair of ends. Only those that aren't much longer than the present turns are tried.
  worth_trying = min(now, without_penalties(now) + longest_detour)
  if ends.gap(before, finish) + ends.gap(after, start) >= worth_trying { return false }
  ends.cost(before, finish, edit navigator) + ends.cost(after, start, edit navigator) < now - 0.01
}

// The meters that are driven. A cost is those plus a whole number of penalties, and two turns
// seldom come to as much as one penalty. If they do, a rearrangement may just go untried.
fn without_penalties(cost: F64) -> F64 { cost.floor_mod(blocked_penalty) }

// Before the first pass and after the last, there's no end and nothing to pay.
fn Ends.gap(self, from: Int?, to: Int) -> F64 {
  @poses[from else return 0.0].at.distance_to(@poses[to].at)
}

fn Ends.cost(edit self, neighbor: Int?, to: Int, edit navigator: Navigator) -> F64 {
  from = neighbor else return 0.0

  // A turn is as long one way as the other.
  key = min(from, to) * @poses.size + max(from, to)
  if @known_costs.get(key) is some(known) { return known }
  way = navigator.quick_way(@poses[from], @poses[to].reversed())
  cost = if way is :blocked(_) { way.length() + blocked_penalty } else { way.length() }
  @known_costs[key] = cost
  cost
}
