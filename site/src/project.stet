// Everything that the farmer has entered. This is what's saved, and what Undo goes back through.
import json { Json }
import ./planning/advice { Prices }
import ./planning/guide { Guide }
import ./planning/machine { Machine }
import ./planning/paddock { Paddock }

pub const max_kept = 12

// A guidance line that's kept for comparison.
pub data Kept { name: Text, guide: Guide }
pub Kept is Json

pub data Project {
  paddock: Paddock,
  guide: Guide,
  machine: Machine = Machine {},
  prices: Prices = Prices {},
  kept: List<Kept> = [],
} where kept.size <= max_kept

pub Project is Json

// Whether the line is on the map or in the list.
spec fn Project.has_line(self, line: Guide) -> Bool {
  identical(@guide, line) or @kept.any(it => identical(it.guide, line) or it.guide == line)
}

// Whether the fence, the trees, the line and the kept layouts are all the same.
pub fn Project.has_same_work(self, other: Project) -> Bool {
  // Only the machine and the prices are overlooked, even if a project comes to hold more.
  claim result
    == (Project { ..self, machine: Machine {}, prices: Prices {} }
      == Project { ..other, machine: Machine {}, prices: Prices {} })

  @paddock == other.paddock and @guide == other.guide and @kept == other.kept
}

pub fn Project.is_line_kept(self) -> Bool { @kept.any(it => it.guide == @guide) }
pub fn Project.can_keep_line(self) -> Bool { @kept.size < max_kept and not @is_line_kept() }

pub fn Project.keep_line(edit self) { @keep("Layout", copy @guide) }

// Keeps a line under a name such as "Layout 2", unless it's already kept or there's no room.
pub fn Project.keep(edit self, kind: Str, guide: Guide) {
  if @kept.size >= max_kept or @kept.any(it => it.guide == guide) { return }
  var number = 1
  while @kept.any(it => it.name == "{kind} {number}") { number += 1 }

  @kept.push(Kept { name: "{kind} {number}", guide })
}

// The line that's on the map is kept first, so that looking at another doesn't lose it. This
// returns false if there's no room for that.
pub fn Project.switch_line(edit self, guide: Guide) -> Bool {
  // No line is lost.
  claim @has_line(old @guide) and every kept in old @kept { @has_line(kept.guide) }

  // The switch is made unless the list is full, and otherwise nothing changes.
  claim if result {
    identical(@guide, guide) or @guide == guide
  } else {
    @kept.size == max_kept and identical(self, old self)
  }

  if guide == @guide { return true }
  if not (@is_line_kept() or @can_keep_line()) { return false }
  @keep_line()
  @guide = guide
  true
}
