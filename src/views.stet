// Counts what can be seen of a painting from one spot, today and once the work is done.
import ./changes { Change }
import ./sight { Block, Eye }
import ./walls { Sample }

// How many of the painting's samples are in sight today, and how many of those would be lost.
pub data View { in_sight: Size, lost: Size } where lost <= in_sight

pub spec fn is_hidden_today(standing: [Block], eye: Eye, sample: Sample) -> Bool {
  any block in standing { block.hides(eye, sample) }
}

pub fn in_sight(samples: [Sample], standing: [Block], eye: Eye) -> List<Sample> {
  claim result == samples.filter(sample => not is_hidden_today(standing, eye, sample))

  samples.filter(sample => not standing.any(block => block.hides(eye, sample)))
}

pub fn measure(samples: [Sample], standing: [Block], changes: [Change], eye: Eye) -> View {
  claim result.in_sight == samples.count(sample => not is_hidden_today(standing, eye, sample))

  // A point that's already hidden isn't a loss, and any other counts once, however many take it.
  claim result.lost == samples.count(sample => {
    not is_hidden_today(standing, eye, sample)
      and any change in changes { change.takes(eye, sample) }
  })

  seen = in_sight(samples, standing, eye)
  View {
    in_sight: seen.size,
    lost: seen.count(sample => changes.any(change => change.takes(eye, sample))),
  }
}

// The share of today's view that would be lost, or none if there's no view to lose.
pub fn View.percent_lost(self) -> Int? {
  claim (result is none) == (@in_sight == 0)
  claim if result is some(percent) { (percent * @in_sight - 100 * @lost).abs() < @in_sight }

  // A loss is never rounded away, and a view that partly survives never reads as gone.
  claim if result is some(percent) {
    (percent == 0) == (@lost == 0) and (percent == 100) == (@lost == @in_sight)
  }

  if @in_sight == 0 { return none }
  nearest = Int((i128(@lost) * 200 + @in_sight) / (2 * @in_sight))
  if 0 < @lost < @in_sight { nearest.clamp(1, 99) } else { nearest }
}
