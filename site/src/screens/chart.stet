// A chalk bar chart of the marks, with the floor and the ceiling side by side for each disguise.
import ../rules/lineup { Disguise, lineup_size }
import ../rules/marks { Marks, Tally }
import ../rules/schedule { Orientation }
import ../rules/wording

const baseline = 230
const units_per_percent = 2
const guessing_y = baseline - units_per_percent * 100 / lineup_size

pub view Chart(marks: Marks) {
  <svg class="chart" viewBox="0 0 440 312" role="group" aria-label="How often you found the pupil">
    <defs>
      <pattern
        id="hatching"
        width="7"
        height="7"
        patternUnits="userSpaceOnUse"
        patternTransform="rotate(40)"
      >
        <rect class="hatch" width="4.5" height="7"/>
      </pattern>
    </defs>
    <path class="guessing" d="M8 {guessing_y} H432"/>
    <text class="faint" x="220" y={guessing_y - 6}>"guessing"</text>
    for disguise in Disguise.all {
      <g class="by-{disguise.name}" transform="translate({100 + 240 * Int(disguise)} 0)">
        <text class="disguise" y={baseline + 72}>{wording.disguise_label(disguise)}</text>
        for orientation in Orientation.all {
          <Bar orientation={orientation} tally={marks.tally(orientation, disguise)}/>
        }
      </g>
    }
    <path class="axis" d="M8 {baseline} H432"/>
  </svg>
}

view Bar(orientation: Orientation, tally: Tally) {
  height = tally.percent() * units_per_percent

  <g class="bar {orientation.name}" transform="translate({90 * Int(orientation) - 45} 0)">
    <path class="full-marks" d="M-33 {baseline} v{-100 * units_per_percent} h66 V{baseline}"/>
    <rect x="-33" y={baseline - height} width="66" height={height} rx="3"/>
    <text y={baseline + 22}>{wording.orientation_label(orientation)}</text>
    <text class="percent" y={baseline - height - 8}>"{tally.percent()}%"</text>
    <text class="faint count" y={baseline + 41}>"{tally.right} of {tally.asked}"</text>
  </g>
}
