// The survey that she hands over, drawn with the origin at its middle.
import browser
import ../rules/cave { Stretch }
import ../rules/plan { Frame }
import ./brush { Pen, block, ink }

// The air that she has surveyed, and the frame that the sheet has round it.
pub data Sketch { air: List<Stretch>, frame: Frame }

pub fn draw(pen: Pen, survey: Sketch) {
  block(pen, -25, -16, 50, 32, ink, round: 2)
  block(pen, -24, -15, 48, 30, "#fffaec", round: 1)

  scale = min(46.0 / survey.frame.size.x, 24.0 / survey.frame.size.y)
  pen.save()
  pen.scale(scale, scale)
  pen.translate(-survey.frame.middle().x, -survey.frame.middle().y)

  // On this scale a squeeze is a hair's breadth, so everything is thickened a little.
  pen.begin_path()
  for sweep in survey.air {
    brush.trace_sweep(pen, sweep.from, sweep.to, grow: 0.4 / scale)
  }

  brush.fill(pen, "#8d5a2f")
  pen.restore()
}
