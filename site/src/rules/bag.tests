import ./fixtures { tube }

const root = xy(100, 14)

// Walks her boots along the middle of a tube, until they reach x or the bag holds them.
fn Bag.drag_to(edit self, x: F64, pace: F64) {
  cave = tube(50)
  is_backing = x < @tether[0].x
  while (x - @tether[0].x).abs() > 1 and (is_backing or not @is_holding_her()) {
    @follow(cave, Disc {
      center: @tether[0] + xy(if is_backing { -1.0 } else { pace }, 0),
      radius: 8,
    })

    @catch_on([root], pace)
    @work_loose(is_backing)
    expect cave.room_at(@position()) > bag_radius - 0.01
  }
}

test "a bag that's eased past a root follows on its tether" {
  var bag = Bag(xy(0, 0))
  bag.drag_to(400, 0.5)
  expect bag.snagged_on is none and 320 < bag.position().x < 340
}

test "a hurried bag snags and holds her, until she backs up and kicks the root off" {
  var bag = Bag(xy(0, 0))
  bag.drag_to(400, 1)
  expect bag.snagged_on == root and bag.is_holding_her() and 170 < bag.tether[0].x < 185
  bag.drag_to(150, 0)
  expect bag.snagged_on == root and not bag.is_holding_her()
  bag.drag_to(125, 0)
  expect bag.snagged_on is none and bag.snapped_roots == [root]
  bag.drag_to(400, 1)
  expect bag.position().x > 320
}
