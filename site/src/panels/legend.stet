// The key to the chart.
import ../chart/ships { hull }
import ../rules/vessel { Kind }

pub view Legend() {
  <section class="panel legend" aria-label="Key">
    <h2>"Key"</h2>
    <ul>
      for kind in Kind.all {
        <li>
          <svg viewBox="-15 -7 30 14" aria-hidden="true">
            <path d={hull(kind)} transform="rotate(90)"/>
          </svg>
          {kind.label}
        </li>
      }
      <li><i class="tone-close"></i>"Will pass within 500\u{a0}m"</li>
      <li><i class="tone-possible"></i>"Could, given uncertainty or if one stops or turns"</li>
      <li><i class="tone-shoal"></i>"Too shallow for her"</li>
      <li><i class="tone-clear"></i>"A clear advisory"</li>
      <li><i class="tone-safe line"></i>"Her next 3\u{a0}minutes"</li>
    </ul>
  </section>
}
