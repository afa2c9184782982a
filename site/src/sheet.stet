// The survey, as a sheet of paper and as a thumbnail.
import browser
import extra/zoomable { Zoom, Zoomable }
import ./rules/cave { Stretch }
import ./rules/hollow { Hollow }
import ./rules/labels { Label }
import ./rules/layout
import ./rules/plan
import ./rules/survey { Entry, Survey }
import ./rules/vector { Vector, xy }

pub view Sheet(surveyed: Survey, hollow: Frozen<Hollow>, route: List<Vector>) {
  // This is the paper's size, once it has been measured.
  var pixels: Vector? = none
  var zoom = Zoom()

  live entries = surveyed.entries(hollow.cave)
  live helmet = route[route.size - 1]
  live laid_out = @pixels.map(size => layout.of(surveyed, hollow, @helmet, size))
  live unit = @laid_out?.unit else 0.0
  live meters = @entries.sum(entry => survey.meters(entry.stretches))

  fn fit_to(paper: HTMLElement) {
    if paper.client_width == 0 { return }
    @pixels = xy(F64(paper.client_width), F64(paper.client_height))
    if @laid_out is some(fitted) {
      @zoom = Zoom(fitted.zoom(), fitted.focus().x, fitted.focus().y)
    }
  }

  <figure class="sheet">
    <div
      class="paper"
      style.--zoom={@zoom.scale}
      on.mount={ResizeObserver(_ => fit_to(element)).observe(element)}
    >
      <Zoomable label="Survey drawing" zoom={edit @zoom}>
        <Drawing
          hollow={hollow}
          entries={@entries}
          air={surveyed.air(hollow.cave)}
          helmet={@helmet}
          unit={@unit}
        >
          <polyline class="route" points={route.map(plan.pair).join(" ")}/>
          for entry in @entries {
            if entry.squeeze is some(squeeze) { <SqueezeMark squeeze={squeeze} unit={@unit}/> }
          }
          if @laid_out is some(fitted) {
            for i, label in fitted.labels key i { <Lettering label={label} unit={@unit}/> }
          }
        </Drawing>
      </Zoomable>
    </div>
    <figcaption>
      <strong>"{@meters.to_fixed(1)} m surveyed in {@entries.size.with_noun("passage")}."</strong>
      " Seen from the side. Dashes show her route, red marks a squeeze, and a ? goes on."
    </figcaption>
    <ol>
      for entry in @entries {
        <li>
          "{entry.name}, {survey.meters(entry.stretches).to_fixed(1)} m"
          if entry.squeeze is some(squeeze) { ", " <b>"{survey.width(squeeze)} cm squeeze"</b> }
        </li>
      }
    </ol>
  </figure>
}

pub view Thumbnail(
  hollow: Frozen<Hollow>,
  entries: List<Entry>,
  air: List<Stretch>,
  helmet: Vector,
) {
  live unit = plan.frame(entries, hollow).size.x / 22.0

  <Drawing hollow={hollow} entries={entries} air={air} helmet={helmet} unit={@unit}></Drawing>
}

view Drawing(
  hollow: Frozen<Hollow>,
  entries: List<Entry>,
  air: List<Stretch>,
  helmet: Vector,
  unit: F64,
  children: view(),
) {
  live frame = plan.frame(entries, hollow)
  live outline = plan.outline(air)
  live houses = plan.houses(entries, hollow)

  <svg
    class="plan"
    viewBox="{@frame.corner.x} {@frame.corner.y} {@frame.size.x} {@frame.size.y}"
    font-size={unit}
    role="img"
    aria-label="The passages that her lamp has reached"
  >
    // The second path covers the inner half of the first one's line, which leaves just the walls.
    <path class="walls" d={@outline}/>
    <path class="air" d={@outline}/>
    for house in @houses {
      <path class="house" d="M{house.hatch_x - 100.0},250v-190l100,-90l100,90v190Z"/>
    }
    children()
    <circle class="her" cx={helmet.x} cy={helmet.y} r={unit * 0.5}/>
  </svg>
}

view Lettering(label: Label, unit: F64) {
  live middle = label.box.middle()
  live edge = label.box.nearest_to(label.home)

  // A label that was crowded out has a line back to where it belongs.
  if @edge != label.home {
    <polyline class="leader" points="{plan.pair(label.home)} {plan.pair(@edge)}"/>
  }
  match label.kind {
    :scale => {
      <path
        class="scale"
        d="M{label.box.corner.x},{@middle.y - 0.2 * unit}v{0.4 * unit}h100v{-0.4 * unit}"
      />
      <text x={@middle.x + 50.0 + 0.1 * unit} y={@middle.y}>{label.words}</text>
    }
    :goes_on => <text class="goes-on" x={@middle.x} y={@middle.y}>{label.words}</text>
    :start => <text class="start" x={@middle.x} y={@middle.y}>{label.words}</text>
    :width => <g class="squeeze"><text x={@middle.x} y={@middle.y}>{label.words}</text></g>
    :number => {
      <circle class="station" cx={@middle.x} cy={@middle.y} r={0.7 * unit}/>
      <text x={@middle.x} y={@middle.y}>{label.words}</text>
    }
  }
}

view SqueezeMark(squeeze: Stretch, unit: F64) {
  live tape = plan.tape_across(squeeze, unit)

  <g class="squeeze"><polyline points="{plan.pair(@tape.0)} {plan.pair(@tape.1)}"/></g>
}
