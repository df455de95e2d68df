// A chart of the gap between the versions over time, in a band as wide as its margin.
import ../rules/compare { Comparison }
import ../rules/stages { Stage }
import ./figures { points }

const left = 44.0
const width = 390.0
const top = 8.0
const height = 96.0
const bottom = top + height
const middle = top + height / 2.0

// Time runs from 0 to `minutes`, and the gap from `-reach` to `reach`.
type Axes { minutes: Int, reach: F64 }

fn Axes.x(self, minute: Int) -> F64 { left + width * F64(minute) / F64(@minutes) }

// The first minutes' margins are huge, and are cut off at the chart's edge.
fn Axes.y(self, gap: F64) -> F64 { middle - (gap / @reach).clamp(-1.0, 1.0) * height / 2.0 }

fn Axes.plot(self, series: [Comparison?], gap_of: fn(Comparison) -> F64) -> List<Text> {
  var plotted = List<Text>()
  for index, entry in series {
    if entry is some(found) {
      plotted.push("{@x(index + 1).to_fixed(1)},{@y(gap_of(found)).to_fixed(1)}")
    }
  }

  plotted
}

// `series` and `stages` each have an entry for every minute so far.
pub view Trend(series: List<Comparison?>, stages: List<Stage>, reach: F64) {
  axes = Axes { minutes: (series.size / 10 + 1) * 10, reach }
  band = axes.plot(series, found => found.worst_case())
    + axes.plot(series, found => found.best_case()).reversed()

  <svg viewBox="0 0 440 122" role="img" aria-label="The gap between the versions, minute by minute">
    <rect class="plot" x={left} y={top} width={width} height={height} rx="4"/>
    for tick, gap in [reach, 0.0, -reach] key tick {
      <text class="tick" x={left - 6.0} y={axes.y(gap) + 4.0} text-anchor="end">{points(gap)}</text>
    }
    <text x={left + width} y={bottom + 14.0} text-anchor="end">"{axes.minutes} min"</text>
    <text x={left} y={bottom + 14.0}>"0"</text>
    <text x={left + width / 2.0} y={bottom + 14.0} text-anchor="middle">
      "Above zero, the canary is worse"
    </text>
    <polygon class="band" points={band.join(" ")}/>
    <line class="zero" x1={left} x2={left + width} y1={middle} y2={middle}/>
    for minute in 1..stages.size if stages[minute] != stages[minute - 1] {
      <line class="widening" x1={axes.x(minute)} x2={axes.x(minute)} y1={top} y2={bottom}/>
    }
    <polyline class="gap-line" points={axes.plot(series, found => found.gap()).join(" ")}/>
    if series.last() is some(some(latest)) {
      <circle cx={axes.x(series.size)} cy={axes.y(latest.gap())} r="3.5"/>
    }
  </svg>
}
