// Adds up the rows of a paddock. Positions and lengths are whole centimeters, as in rows.stet.
import ./rows { Row, Span, length_sown, times_sown, total_sowing }

// What one row crosses, as it goes right `across` the paddock. Any of the spans may overlap.
pub data Section { across: Span, fenced: List<Span>, trees: List<Span>, swaths: List<Span> }

// A row has several stretches where a tree or a bay of the fence breaks it.
pub data Stretch { row: Int, ground: Span, sown: Row }

pub type Figure = arable | covered | missed | doubled | extra

// What a centimeter of arable ground adds to each figure.
spec fn worth(figure: Figure, times: Int) -> Int {
  match figure {
    :arable => 1
    :covered => Int(times >= 1)
    :missed => Int(times == 0)
    :doubled => Int(times >= 2)
    :extra => max(times - 1, 0)
  }
}

spec fn is_arable(section: Section, x: Int) -> Bool {
  times_sown(section.fenced, x) > 0 and times_sown(section.trees, x) == 0
}

// Goes through a row's centimeters one by one, as far as `to`.
spec fn surveyed_to(figure: Figure, section: Section, to: Int) -> Int {
  decreases to - section.across.from

  if to <= section.across.from { return 0 }
  x = to - 1
  surveyed_to(figure, section, x)
    + if is_arable(section, x) { worth(figure, times_sown(section.swaths, x)) } else { 0 }
}

// What a figure should come to, in centimeters of row.
pub spec fn surveyed(figure: Figure, sections: [Section]) -> Int {
  sections.sum(section => surveyed_to(figure, section, section.across.to))
}

// What a stretch adds to a figure.
pub spec fn Stretch.share(self, figure: Figure) -> Int {
  match figure {
    :arable => @ground.to - @ground.from
    :covered => @sown.covered
    :missed => @ground.to - @ground.from - @sown.covered
    :doubled => @sown.doubled
    :extra => @sown.sowing - @sown.covered
  }
}

pub fn stretches(sections: [Section]) -> List<Stretch> {
  // Between them, the stretches count each centimeter of arable ground once.
  claim every figure: Figure {
    result.sum(it => it.share(figure)) == surveyed(figure, sections)
  }

  var found = List<Stretch>()
  for row, section in sections { found.append(stretches_of(row, section)) }

  found
}

fn stretches_of(row: Int, section: Section) -> List<Stretch> {
  claim every figure: Figure {
    result.sum(it => it.share(figure)) == surveyed_to(figure, section, section.across.to)
  }

  // The arable ground is what's left between the outside and the trees, so none of it is repeated.
  outside = rows.measure(section.across, section.fenced).gaps
  grounds = rows.measure(section.across, outside + section.trees).gaps
  found = grounds.map(ground => Stretch { row, ground, sown: rows.measure(ground, section.swaths) })
  prove every figure: Figure {
    found.sum(it => it.share(figure)) == surveyed_to(figure, section, section.across.to)
  } by {
    prove every it in found {
      it.share(figure) == span_worth(figure, section.swaths, it.ground.from, it.ground.to)
    } by {
      worth_by_lengths(figure, section.swaths, it.ground.from, it.ground.to)
    }

    worth_by_grounds(figure, section, grounds, section.across.to)
  }

  found
}

// What a span of ground adds to a figure, if all of it is arable.
spec fn span_worth(figure: Figure, swaths: [Span], from: Int, to: Int) -> Int {
  decreases to - from

  if to <= from { return 0 }
  span_worth(figure, swaths, from, to - 1) + worth(figure, times_sown(swaths, to - 1))
}

// A span's worth follows from the lengths that rows.stet measures.
proof fn worth_by_lengths(figure: Figure, swaths: [Span], from: Int, to: Int) {
  require from <= to
  claim span_worth(figure, swaths, from, to) == match figure {
    :arable => to - from
    :covered => length_sown(swaths, 1, from, to)
    :missed => to - from - length_sown(swaths, 1, from, to)
    :doubled => length_sown(swaths, 2, from, to)
    :extra => total_sowing(swaths, from, to) - length_sown(swaths, 1, from, to)
  }

  decreases to - from

  if from < to { worth_by_lengths(figure, swaths, from, to - 1) }
}

// Spans that have each arable centimeter once are worth as much as the row is.
proof fn worth_by_grounds(figure: Figure, section: Section, grounds: [Span], to: Int) {
  require every ground in grounds { section.across.from <= ground.from }
  require every x in section.across.from..to {
    times_sown(grounds, x) == Int(is_arable(section, x))
  }

  claim grounds.sum(it => span_worth(figure, section.swaths, it.from, min(it.to, to)))
    == surveyed_to(figure, section, to)
  decreases to - section.across.from

  if section.across.from < to {
    worth_by_grounds(figure, section, grounds, to - 1)
    one_more(figure, section.swaths, grounds, to)
  }
}

// Going one centimeter farther adds its worth once for each span that has it.
proof fn one_more(figure: Figure, swaths: [Span], grounds: [Span], to: Int) {
  claim grounds.sum(it => span_worth(figure, swaths, it.from, min(it.to, to)))
    == grounds.sum(it => span_worth(figure, swaths, it.from, min(it.to, to - 1)))
      + times_sown(grounds, to - 1) * worth(figure, times_sown(swaths, to - 1))

  if grounds.size > 0 { one_more(figure, swaths, grounds[..grounds.size - 1], to) }
}

pub proof fn figures_agree(sections: [Section]) {
  claim 0
    <= surveyed(:doubled, sections)
    <= surveyed(:covered, sections)
    <= surveyed(:arable, sections)
  claim surveyed(:doubled, sections) <= surveyed(:extra, sections)

  if sections.last() is some(last) {
    figures_agree(sections[..sections.size - 1])
    figures_agree_to(last, last.across.to)
  }
}

proof fn figures_agree_to(section: Section, to: Int) {
  claim 0
    <= surveyed_to(:doubled, section, to)
    <= surveyed_to(:covered, section, to)
    <= surveyed_to(:arable, section, to)
  claim surveyed_to(:doubled, section, to) <= surveyed_to(:extra, section, to)
  decreases to - section.across.from

  if section.across.from < to { figures_agree_to(section, to - 1) }
}
