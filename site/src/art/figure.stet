// Puts flesh and clothes on a skeleton.
import ../rules/body { Arm, Leg, Skeleton }
import ../rules/geometry { Point }
import ./shapes { Shape, blob, capsule, placed, smooth_inside }

// The far limbs are in shadow, so that they can be told from the near ones.
table Side | skin: Literal | sleeve: Literal | trousers: Literal | shoe: Literal {
  near     | "#d49a74"     | "#f6bd4f"       | "#35527c"         | "#26303f"
  far      | "#b07a58"     | "#c98a22"       | "#233956"         | "#151b25"
}

const shirt = "#eda932"
const hair = "#b4b9c2"
const features = "#3b2a22"

const torso_outline: List<(Int, Int)> = [
  (-108, 40), (-108, 60), (-80, 200), (-118, 420), (-70, 565), (40, 560), (128, 400), (98, 230),
  (112, 70), (108, 55),
]

const face_outline: List<(Int, Int)> = [
  (-92, -30), (-88, 95), (70, 108), (92, 30), (90, 8), (120, -30), (90, -38), (88, -108),
  (20, -108),
]

const hair_outline: List<(Int, Int)> = [
  (-72, -66), (-118, 10), (-84, 118), (56, 126), (106, 56), (30, 62), (2, 6), (-30, 10), (-36, -50),
]

const bun_outline: List<(Int, Int)> = [(-160, 20), (-160, 110), (-70, 110), (-70, 20)]
const eye_outline: List<(Int, Int)> = [(54, 2), (54, 24), (70, 24), (70, 2)]
const mouth_outline: List<(Int, Int)> = [(46, -50), (70, -60), (94, -58), (92, -68), (62, -68)]

// The shoe bends at the ball, so its back is measured from the heel and its front from there.
const shoe_back: List<(Int, Int)> = [
  (160, 0), (20, 0), (-8, 0), (-8, 30), (8, 112), (98, 112), (140, 70),
]

const shoe_front: List<(Int, Int)> = [(76, 52), (76, 0), (45, 0), (0, 0)]

// The shapes run from the farthest to the nearest.
pub fn figure_shapes(body: Skeleton) -> List<Shape> {
  arm_shapes(body.shoulder, body.far_arm, :far)
    + leg_shapes(body.hips, body.far_leg, :far)
    + leg_shapes(body.hips, body.near_leg, :near)
    + trunk_shapes(body)
    + arm_shapes(body.shoulder, body.near_arm, :near)
}

fn trunk_shapes(body: Skeleton) -> List<Shape> {
  up = direction(body.shoulder, body.head)
  [
    capsule(body.shoulder, 46, body.head, 42, Side.far.skin),
    blob(body.hips, direction(body.hips, body.shoulder), torso_outline, shirt),
    blob(body.head, up, face_outline, Side.near.skin),
    blob(body.head, up, bun_outline, hair),
    blob(body.head, up, hair_outline, hair),
    blob(body.head, up, eye_outline, features),
    blob(body.head, up, mouth_outline, features),
  ]
}

fn leg_shapes(hips: Point, leg: Leg, side: Side) -> List<Shape> {
  shoe = placed(leg.heel, direction(leg.heel, leg.ball) + 90.0, shoe_back)
    + placed(leg.ball, direction(leg.ball, leg.toe) + 90.0, shoe_front)
  [
    capsule(leg.knee, 40, leg.ankle, 34, side.skin),
    smooth_inside(shoe, side.shoe),
    capsule(leg.knee, 60, part_way(leg.knee, leg.ankle, 0.78), 45, side.trousers),
    capsule(hips, 97, leg.knee, 60, side.trousers),
  ]
}

fn arm_shapes(shoulder: Point, arm: Arm, side: Side) -> List<Shape> {
  wrist = part_way(arm.elbow, arm.hand, 0.8)
  [
    capsule(shoulder, 46, arm.elbow, 38, side.skin),
    capsule(arm.elbow, 38, wrist, 26, side.skin),
    capsule(wrist, 26, arm.hand, 38, side.skin),
    capsule(shoulder, 60, part_way(shoulder, arm.elbow, 0.5), 52, side.sleeve),
  ]
}

fn direction(from: Point, to: Point) -> F64 { to.vector().minus(from.vector()).direction() }

fn part_way(from: Point, to: Point, share: F64) -> Point {
  from.vector().part_way(to.vector(), share).point()
}
