// Paddocks to start from.
import ./geometry/point { Point, points }
import ./planning/paddock { Paddock, Tree, TreeRadius }
import ./project { Kept, Project }

pub table Sample | title: Str {
  creek          | "Creek bend"
  dogleg         | "Dogleg"
  timber         | "Old timber"
}

pub fn Sample.project(self) -> Project {
  match self {
    :creek => creek()
    :dogleg => dogleg()
    :timber => timber()
  }
}

fn creek() -> Project {
  bank =
    points([(0, 190), (110, 120), (240, 50), (370, 5), (480, 0), (590, 40), (700, 120), (820, 215)])
  fence = bank + points([(740, 600), (560, 510), (420, 480), (280, 520), (70, 640)])
  Project {
    paddock: Paddock { fence, trees: [tree(190, 350, 16), tree(630, 300, 9)] },
    guide: points([(70, 235), (270, 135), (430, 75), (580, 130), (750, 250)]),
    kept: [Kept { name: "North to south", guide: points([(420, 80), (420, 400)]) }],
  }
}

fn dogleg() -> Project {
  fence = points([
    (0, 0), (620, 20), (900, 260), (930, 820), (560, 840), (540, 480), (420, 380), (20, 370),
  ])
  Project {
    paddock: Paddock { fence, trees: [tree(740, 620, 12)] },
    guide: points([(80, 180), (480, 205), (700, 390), (745, 760)]),
  }
}

fn timber() -> Project {
  fence = points([(40, 0), (880, 60), (940, 420), (700, 700), (330, 620), (0, 720)])
  trees = [
    tree(250, 220, 38), tree(295, 255, 26), tree(620, 430, 20), tree(690, 190, 7),
    tree(30, 480, 30),
  ]
  Project {
    paddock: Paddock { fence, trees },
    guide: points([(90, 400), (330, 390), (560, 320), (850, 330)]),
  }
}

fn tree(x: F64, y: F64, radius: TreeRadius) -> Tree { Tree { at: Point(x, y), radius } }
