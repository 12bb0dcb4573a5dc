// What a new building always hides, and why one that's fenced off from a view never does.
part of new_buildings

// A new wall in front of every standing one takes the points below its roof from every spot, even
// if it touches the face, and wherever the register puts the painting.
pub proof fn new_wall_covers_the_face(new: NewBuilding, eye: Eye, sample: Sample) {
  require sample.column.backing.carrier is some(carrier)
    and sample.column.backing.foremost_face is some(face)
    and Strip.faces.cut(new.block.corners, sample.column.along) is some(inside)
    and carrier.face <= face <= inside.near
    and face < inside.far
  require sample.height < new.block.roof
  claim new.walls_in(sample) and new.hides(eye, sample)
}

// A new wing blocks a view just as a standing one does, unless it's wholly behind the painted face.
pub proof fn new_wing_blocks_the_view(new: NewBuilding, at: Size, eye: Eye, sample: Sample) {
  require at < new.block.corners.size, new.block.roof > max(eye.height, sample.height)
  require new.position(sample.column) is not :behind_face
  claim if new.block.is_wing_in_way(at, eye, sample) { new.hides(eye, sample) }

  sight.wing_blocks_the_view(new.block, at, eye, sample)
}

// The painted face may be behind the wall's line, and a new building may stand against that. So the
// fence has to keep in the ground behind the column too.
pub proof fn fenced_off_hides_nothing(fence: Fence, new: NewBuilding, eye: Eye, sample: Sample) {
  require fence.keeps_out(new.block.corners)
  require fence.keeps_in(eye.place.along, eye.place.out), fence.surrounds(sample.column.along)
  claim not new.hides(eye, sample)

  sight.fenced_off_hides_nothing(fence, new.block, eye, sample)
  strips.fenced_off_is_not_cut(fence, new.block.corners, sample.column.along, :faces)
}
