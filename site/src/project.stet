// Everything that the farmer has entered. This is what's saved, and what Undo goes back through.
import json { Json }
import ./planning/advice { Prices }
import ./planning/guide { Guide }
import ./planning/machine { Machine }
import ./planning/paddock { Paddock }

pub const max_kept = 12

// A guidance line that's kept for comparison.
pub data Kept { name: Text, guide: Guide }
pub Kept is Json

pub data Project {
  paddock: Paddock,
  guide: Guide,
  machine: Machine = Machine {},
  prices: Prices = Prices {},
  kept: List<Kept> = [],
} where kept.size <= max_kept

pub Project is Json
