import ./vector { xy }

const pose = Pose { helmet: xy(0, 0) }

expect toward_pointer(pose, xy(170, 0)) == :crawl(xy(1, 0))
expect toward_pointer(pose, xy(0, -42.5)) == :crawl(xy(0, -0.5))
expect toward_pointer(pose, xy(3, 0)) == :rest
expect toward_pointer(pose, xy(-10, 0)) == :rest
expect toward_pointer(pose, xy(-60, 60)) == :rest
expect toward_pointer(pose, xy(-60, 10)) == :back_out
