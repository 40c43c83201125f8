// How the console's prediction of one pass changed, up to the time that it happened.
import ../chart/contours { line_through }
import ../rules/geometry { Point }
import ../rules/track { Pass, safe_distance }
import ../state/session
import ../words
import ../world/review { Finding }

const left = 46
const right = 336
const top = 8
const bottom = 88
const meters_at_top = 2000

pub view ForecastGraph(finding: Finding) {
  live predicted = curve(finding, pass => pass.distance)
  live worst = curve(finding, pass => pass.room)

  <figure>
    <svg viewBox="0 0 340 104" role="img" aria-label="The predicted pass, over time">
      if not @predicted.is_empty() {
        <path class="doubt" d={line_through(@predicted + @worst.reversed())}/>
        <path class="predicted" d={line_through(@predicted)}/>
      }
      for meters in [0, safe_distance, meters_at_top] {
        <path
          class="level"
          class.limit={meters == safe_distance}
          d="M{left} {y_of(meters)}H{right}"
        />
        <text x={left - 5} y={y_of(meters) + 3} text-anchor="end">
          if meters == meters_at_top { "2\u{a0}km +" } else { {words.meters(meters)} }
        </text>
      }
      if finding.warning is some(warning) {
        <path class="foreseen" d="M{x_of(finding, warning.time)} {top}V{bottom}"/>
      }
      <text x={left} y="101">{session.time_of_day(0)}</text>
      <text x={right} y="101" text-anchor="end">{session.time_of_day(finding.pass.began)}</text>
    </svg>
    <figcaption>
      "The pass as it was predicted, shaded down to the closest it could have been. The upright line is the warning."
    </figcaption>
  </figure>
}

fn curve(finding: Finding, meters: fn(Pass) -> Int) -> List<Point> {
  finding.forecasts.filter_map(forecast => Point {
    x: x_of(finding, forecast.time),
    y: y_of(meters(try forecast.pass)),
  })
}

fn x_of(finding: Finding, time: Int) -> Int {
  left + (right - left) * time / max(finding.pass.began, 1)
}

fn y_of(meters: Int) -> Int {
  bottom - (bottom - top) * meters.clamp(0, meters_at_top) / meters_at_top
}
