// Paddocks that several files' tests share.
import ../geometry/point { Point }
import ./paddock { Paddock, Tree }

pub fn rectangle(width: F64, height: F64, trees: List<Tree> = []) -> Paddock {
  Paddock { fence: [Point(0, 0), Point(width, 0), Point(width, height), Point(0, height)], trees }
}
