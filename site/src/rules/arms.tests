import ./fixtures { arm_flanks, tube }
import ./vector { xy }

test "even in a squeeze, her hand is out ahead of her shoulder and on her belly's side" {
  pose = Pose { helmet: xy(0, 0), lungs: 0, belly: each(body.Side.all) }
  arm = crawling(tube(25), pose, F64(each(0..7))) else panic("it's tucked away")
  expect arm.hand.x > arm.shoulder.x + 10
  expect 0 < arm.hand.y * pose.belly.sign <= 12.5 - arm_radius
}

// It's proved that an arm's discs are in the air, and so is her chest, which is round its top.
test "an arm's discs cover every point of it that's outside her chest" (
  upper: (u8, u8),
  lower: (u8, u8),
) {
  elbow = toward(F64(upper.0) * 47) * (1 + F64(upper.1) / 6)
  hand = elbow + toward(F64(lower.0) * 47) * (1 + F64(lower.1) / 6)
  arm = Arm { shoulder: xy(0, 0), elbow, hand }
  discs = arm.discs() + [Disc { center: arm.shoulder, radius: body.empty_chest / 2 }]
  expect arm_flanks(arm).count(point => discs.all(disc => disc.room_at(point) < 0)) == 0
}
