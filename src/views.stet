// Counts what can be seen of a painting from one spot, today and once the work is done.
import ./changes { Change, Portion }
import ./sight { Block, Eye }
import ./walls { Column, Sample }

// How many of the painting's samples are in sight today, and how many of those would be lost.
pub data View { in_sight: Size, lost: Size } where lost <= in_sight

pub spec fn is_hidden_today(standing: [Block], eye: Eye, sample: Sample) -> Bool {
  any block in standing { block.hides(eye, sample) }
}

// The samples that one eye can see today.
pub type Sight { pub readonly eye: Eye, pub readonly samples: List<Sample> }

pub fn Sight.new(eye: Eye, samples: [Sample], standing: [Block]) -> Sight {
  claim result.eye == eye
  claim result.samples == samples.filter(sample => not is_hidden_today(standing, eye, sample))

  // Samples come a column at a time, and few buildings are in line with any one column.
  var seen = List<Sample>(), column: Column? = none, in_line = List<Block>()
  for sample in samples {
    invariant if column is some(current) {
      in_line == standing.filter(block => block.shadow(eye, current) is not none)
    }

    if column != sample.column() {
      column = sample.column()
      in_line = standing.filter(block => block.shadow(eye, sample.column()) is not none)
    }

    prove in_line.any(block => block.hides(eye, sample)) == is_hidden_today(standing, eye, sample)
    if not in_line.any(block => block.hides(eye, sample)) { seen.push(sample) }
  }

  Sight { eye, samples: seen }
}

pub fn Sight.is_harmed_by(self, change: Change) -> Bool {
  claim result == any sample in @samples { change.takes(@eye, sample) }

  var clear_column: Column? = none
  for sample in @samples {
    invariant if clear_column is some(current) { not change.is_in_line(@eye, current) }

    if clear_column == sample.column() { continue }
    if change.takes(@eye, sample) { return true }
    if not change.is_in_line(@eye, sample.column()) { clear_column = sample.column() }
  }

  false
}

// Whether the changes take each of the samples. Each change is tried once for each column.
pub fn Sight.taken_by(self, changes: [Change]) -> List<Bool> {
  claim result.size == @samples.size
  claim every at, sample in @samples {
    result[at] == any change in changes { change.takes(@eye, sample) }
  }

  var taken = List<Bool>(), column: Column? = none, portions = List<Portion>()
  for at, sample in @samples {
    invariant if column is some(current) {
      portions == changes.filter_map(change => change.portion(@eye, current))
    }

    invariant taken.size == at and every done in 0..at {
      taken[done] == any change in changes { change.takes(@eye, @samples[done]) }
    }

    if column != sample.column() {
      column = sample.column()
      portions = changes.filter_map(change => change.portion(@eye, sample.column()))
    }

    taken.push(portions.any(portion => portion.has(@eye, sample)))
  }

  taken
}

pub fn Sight.view_after(self, changes: [Change]) -> View {
  claim result.in_sight == @samples.size

  // A point counts once, however many changes take it.
  claim result.lost
    == @samples.count(sample => any change in changes { change.takes(@eye, sample) })

  harmful = changes.filter(change => @is_harmed_by(change))
  View {
    in_sight: @samples.size,
    lost: @samples.count(sample => harmful.any(change => change.takes(@eye, sample))),
  }
}

// The share of today's view that would be lost, or none if there's no view to lose.
pub fn View.percent_lost(self) -> Int? {
  claim (result is none) == (@in_sight == 0)
  claim if result is some(percent) { (percent * @in_sight - 100 * @lost).abs() < @in_sight }

  // A loss is never rounded away, and a view that partly survives never reads as gone.
  claim if result is some(percent) {
    (percent == 0) == (@lost == 0) and (percent == 100) == (@lost == @in_sight)
  }

  if @in_sight == 0 { return none }
  nearest = Int((i128(@lost) * 200 + @in_sight) / (2 * @in_sight))
  if 0 < @lost < @in_sight { nearest.clamp(1, 99) } else { nearest }
}
