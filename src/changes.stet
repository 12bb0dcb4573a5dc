// What one piece of a permit's work does to the points of one painting.
import ./permits { Work }
import ./sight { Block, Eye }
import ./walls { Sample, Wall }

// A piece of work, as it stands in relation to one wall.
pub type Change = building(Block)

pub fn Change.new(wall: Wall, work: Work) -> Change {
  match work {
    :build(building) => :building(Block(wall, building))
  }
}

// Whether the change would keep this eye from seeing the sample.
pub fn Change.takes(self, eye: Eye, sample: Sample) -> Bool {
  match self {
    :building(block) => block.hides(eye, sample)
  }
}
