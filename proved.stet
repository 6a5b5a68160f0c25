// An attempt lists poses, and the hips shift in a straight line from each to the next. This shows
// that a hold which is legal at both ends of a shift is legal on the way.

import ./model/body { Body, Length, Limb }
import ./model/rules { is_allowed, is_within, may_use }
import ./model/wall { Hold, Offset, Point, Pull }

// A place on the line between two others, as the weight that's given to each end.
pub data Blend { from: Size, to: Size } where from + to > 0

spec fn Blend.gives(self, from: Int, to: Int, between: Int) -> Bool {
  (@from + @to) * between == @from * from + @to * to
}

pub proof fn a_shift_keeps_a_hold(
  build: Body,
  limb: Limb,
  hold: Hold,
  from: Point,
  to: Point,
  between: Point,
  blend: Blend,
) {
  require blend.gives(from.x, to.x, between.x) and blend.gives(from.y, to.y, between.y)
  require may_use(build, limb, from, hold) and may_use(build, limb, to, hold)
  claim may_use(build, limb, between, hold)

  reach_is_convex(
    build.length(limb),
    blend,
    build.stretch(limb, from, hold.at),
    build.stretch(limb, to, hold.at),
    build.stretch(limb, between, hold.at),
  )
  pull_is_convex(
    hold.pull,
    blend,
    limb.force_line(from, hold.at),
    limb.force_line(to, hold.at),
    limb.force_line(between, hold.at),
  )
}

proof fn reach_is_convex(length: Length, blend: Blend, from: Offset, to: Offset, between: Offset) {
  require blend.gives(from.x, to.x, between.x) and blend.gives(from.y, to.y, between.y)
  require is_within(from.x, from.y, length) and is_within(to.x, to.y, length)
  claim is_within(between.x, between.y, length)

  square_is_convex(blend, from.x, to.x, between.x)
  square_is_convex(blend, from.y, to.y, between.y)
  blend_keeps_a_bound(
    blend,
    from.x * from.x + from.y * from.y,
    to.x * to.x + to.y * to.y,
    between.x * between.x + between.y * between.y,
    length * length,
  )
}

proof fn blend_keeps_a_bound(blend: Blend, from: Int, to: Int, between: Int, bound: Int) {
  require from <= bound and to <= bound
  require (blend.from + blend.to) * between <= blend.from * from + blend.to * to
  claim between <= bound
}

proof fn square_is_convex(blend: Blend, from: Int, to: Int, between: Int) {
  require blend.gives(from, to, between)
  claim (blend.from + blend.to) * (between * between)
    <= blend.from * (from * from) + blend.to * (to * to)
}

proof fn pull_is_convex(pull: Pull, blend: Blend, from: Offset, to: Offset, between: Offset) {
  require blend.gives(from.x, to.x, between.x) and blend.gives(from.y, to.y, between.y)
  require is_allowed(pull, from.x, from.y) and is_allowed(pull, to.x, to.y)
  claim is_allowed(pull, between.x, between.y)
}
