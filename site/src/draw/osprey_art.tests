// The corners of the shapes that stick out farthest, in their places over the lake.
pub fn extremities(bird: Osprey) -> List<Vector> {
  wings =
    [1.0, -1.0].flat_map(side => Wing(bird.posture, bird.wingbeats, side).project(wing_outline))
  beak = xy(0.71, 0.17)
  on_body = wings + points(tail) + points(trunk) + [beak, bird.posture.talons_on_body()]
  on_body.map(corner => bird.position + bird.posture.offset(corner))
}
