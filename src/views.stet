// Counts what can be seen of a painting from one spot, today and once the work is done.
import ./changes { Change }
import ./sight { Block, Eye }
import ./walls { Sample }

// How many of the painting's samples are in sight today, and how many of those would be lost.
pub data View { in_sight: Size, lost: Size } where lost <= in_sight

pub spec fn is_hidden_today(standing: [Block], eye: Eye, sample: Sample) -> Bool {
  any block in standing { block.hides(eye, sample) }
}

pub fn in_sight(samples: [Sample], standing: [Block], eye: Eye) -> List<Sample> {
  claim result == samples.filter(sample => not is_hidden_today(standing, eye, sample))

  samples.filter(sample => not standing.any(block => block.hides(eye, sample)))
}

pub fn measure(samples: [Sample], standing: [Block], changes: [Change], eye: Eye) -> View {
  claim result.in_sight == samples.count(sample => not is_hidden_today(standing, eye, sample))

  // A point that's already hidden isn't a loss, and any other counts once, however many take it.
  claim result.lost == samples.count(sample => {
    not is_hidden_today(standing, eye, sample)
      and any change in changes { change.takes(eye, sample) }
  })

  seen = in_sight(samples, standing, eye)
  View {
    in_sight: seen.size,
    lost: seen.count(sample => changes.any(change => change.takes(eye, sample))),
  }
}
