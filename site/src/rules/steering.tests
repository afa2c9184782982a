import ./bag
import ./vector { xy }

const pose = Pose { helmet: xy(0, 0) }

expect toward_pointer(pose, xy(170, 0)) == :crawl(xy(1, 0))
expect toward_pointer(pose, xy(0, -42.5)) == :crawl(xy(0, -0.5))
expect toward_pointer(pose, xy(3, 0)) == :rest
expect toward_pointer(pose, xy(-10, 0)) == :rest
expect toward_pointer(pose, xy(-42.5, 42.5)) == :balk(xy(-0.5, 0.5))
expect toward_pointer(pose, xy(-60, 10)) == :back_out

expect creeping_pace < bag.careful_pace
expect at_a_creep(:crawl(xy(0, -1))) == :crawl(xy(0, -0.5))
expect at_a_creep(:crawl(xy(0.2, 0))) == :crawl(xy(0.2, 0))
expect at_a_creep(:back_out) == :back_out
