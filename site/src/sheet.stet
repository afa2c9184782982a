// The survey, as a sheet of paper and as a thumbnail.
import extra/zoomable { Zoomable }
import ./rules/cave { Cave, Stretch }
import ./rules/plan
import ./rules/survey { Entry, Survey }
import ./rules/vector { Vector }

pub view Sheet(surveyed: Survey, cave: Frozen<Cave>, route: List<Vector>) {
  live entries = surveyed.entries(cave)
  live frame = plan.frame(@entries)

  // Lettering is sized by this, so that it stays legible as the survey grows.
  live unit = max(@frame.size.x, @frame.size.y * 2.6) / 70.0
  live question_marks = plan.question_marks(surveyed, cave, 0.7 * @unit)
  live meters = @entries.sum(entry => survey.meters(entry.stretches))

  <figure class="sheet">
    <Zoomable class="paper" label="Survey drawing">
      <Drawing
        entries={@entries}
        air={surveyed.air(cave)}
        helmet={route[route.size - 1]}
        unit={@unit}
      >
        <polyline class="route" points={route.map(plan.pair).join(" ")}/>
        for i, entry in @entries {
          <Number number={i + 1} place={plan.number_place(entry, @entries)} unit={@unit}/>
          if entry.squeeze is some(squeeze) { <SqueezeMark squeeze={squeeze} unit={@unit}/> }
        }
        for i, place in @question_marks key i {
          <text class="goes-on" x={place.x} y={place.y}>"?"</text>
        }
        <g transform="translate({@frame.corner.x + @unit} {@frame.corner.y + @frame.size.y - @unit})">
          <path class="scale" d="M0,-6V0H100V-6"/>
          <text x={100.0 + 1.5 * @unit}>"1 m"</text>
        </g>
      </Drawing>
    </Zoomable>
    <figcaption>
      <strong>"{@meters.to_fixed(1)} m surveyed in {@entries.size.with_noun("passage")}."</strong>
      " Seen from the side. Dashes show her route, red marks a squeeze, and a ? goes on."
    </figcaption>
    <ol>
      for entry in @entries {
        <li>
          "{entry.name}, {survey.meters(entry.stretches).to_fixed(1)} m"
          if entry.squeeze is some(squeeze) { ", " <b>"{survey.width(squeeze)} cm squeeze"</b> }
        </li>
      }
    </ol>
  </figure>
}

pub view Thumbnail(entries: List<Entry>, air: List<Stretch>, helmet: Vector) {
  live unit = plan.frame(entries).size.x / 22.0

  <Drawing entries={entries} air={air} helmet={helmet} unit={@unit}></Drawing>
}

view Drawing(
  entries: List<Entry>,
  air: List<Stretch>,
  helmet: Vector,
  unit: F64,
  children: view(),
) {
  live frame = plan.frame(entries)
  live outline = plan.outline(air)
  live cellars = plan.cellars(entries)

  <svg
    class="plan"
    viewBox="{@frame.corner.x} {@frame.corner.y} {@frame.size.x} {@frame.size.y}"
    font-size={unit}
    role="img"
    aria-label="The passages that her lamp has reached"
  >
    // The second path covers the inner half of the first one's line, which leaves just the walls.
    <path class="walls" d={@outline}/>
    <path class="air" d={@outline}/>
    for cellar in @cellars {
      <path class="house" d="M{cellar.hatch_x - 100.0},250v-190l100,-90l100,90v190Z"/>
    }
    children()
    <circle class="her" cx={helmet.x} cy={helmet.y} r={unit * 0.5}/>
  </svg>
}

view Number(number: Int, place: Vector, unit: F64) {
  <circle class="station" cx={place.x} cy={place.y} r={unit * 0.68}/>
  <text x={place.x} y={place.y} font-size={unit * 0.8}>"{number}"</text>
}

view SqueezeMark(squeeze: Stretch, unit: F64) {
  live air = survey.narrow_end(squeeze)
  live across = squeeze.direction().quarter_turn()
  live half = @across * (@air.radius + 0.6 * unit)
  live label = @air.center + @half + @across * unit * (0.8 + 1.4 * @across.x.abs())

  <g class="squeeze">
    <polyline points="{plan.pair(@air.center - @half)} {plan.pair(@air.center + @half)}"/>
    <text x={@label.x} y={@label.y}>"{survey.width(squeeze)} cm"</text>
  </g>
}
