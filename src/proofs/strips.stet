// Why an outline that's fenced off from a column has nothing in line with it.
part of strips

pub proof fn fenced_off_is_not_cut(fence: Fence, corners: [Place], along: Offset, strip: Strip) {
  require fence.keeps_out(corners), fence.surrounds(along)
  claim strip.cut(corners, along) is none

  plane.fenced_off_is_missed(fence, corners, strip.start(along), along, strip.back)
}
