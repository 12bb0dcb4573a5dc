// For proofs only. A fence is an endless straight line on the ground. If one can be drawn between a
// building and a view, that building has no bearing on the view.
import ./walls { Place }

// The far side is where `per_along * along + per_out * out` is over the limit.
pub spec data Fence { per_along: Int, per_out: Int, limit: Int }

pub spec fn Fence.measure(self, along: Int, out: Int) -> Int { @per_along * along + @per_out * out }

pub spec fn Fence.keeps_in(self, along: Int, out: Int) -> Bool { @measure(along, out) <= @limit }

pub spec fn Fence.keeps_out(self, places: [Place]) -> Bool {
  every place in places { not @keeps_in(place.along, place.out) }
}

// It keeps in the ground within a meter of this column of the painting, in front and behind.
pub spec fn Fence.surrounds(self, along: Int) -> Bool {
  @keeps_in(along, 1_000) and @keeps_in(along, -1_000)
}

pub proof fn surrounded_is_kept_in(fence: Fence, along: Int, out: Int) {
  require fence.surrounds(along), -1_000 <= out <= 1_000
  claim fence.keeps_in(along, out)
}
