import ./fixtures { tube }
import ./vector { xy }

test "even in a squeeze, her hand is out ahead of her shoulder and on her belly's side" {
  pose = Pose { helmet: xy(0, 0), lungs: 0, belly: each(body.Side.all) }
  arm = crawling(tube(25), pose, F64(each(0..7))) else panic("it's tucked away")
  expect arm.hand.x > arm.shoulder.x + 10
  expect 0 < arm.hand.y * pose.belly.sign <= 12.5 - arm_radius
}
