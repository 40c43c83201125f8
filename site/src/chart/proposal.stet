// The advisory that's being tried.
import ../rules/trial { Trial }
import ../world/strait
import ./contours { line_through, outline }
import ./lettering { clear_of_names }
import ./passes { Caption, Meeting }

// Hatches the water that's too shallow for a ship that needs this depth.
pub view Shallows(needed: Int) {
  live area = outline(strait.bottom, needed) + shore

  <pattern
    id="hatch"
    width="130"
    height="130"
    patternUnits="userSpaceOnUse"
    patternTransform="rotate(45)"
  >
    <path class="hatch" d="M65 0v130"/>
  </pattern>
  <path class="shallows" d={@area} fill="url(#hatch)" fill-rule="evenodd"/>
}

const shore = outline(strait.bottom, 0)

const too_shallow = "Too shallow"

pub view Proposal(tried: Trial) {
  // The passage mostly runs over the track, but it forks where she may go another way.
  live line = line_through(tried.track.points)
    + (tried.other_way.map(way => line_through(way.points)) else "")
    + line_through(tried.passage.points)

  <g class="proposal tone-{tried.verdict().name}">
    <path class="swath" d={@line} stroke-width={tried.track.uncertainty * 2}/>
    <path class="projected" d={@line}/>
    for i, conflict in tried.conflicts key i { <Meeting encounter={conflict} has_figures={true}/> }
    if tried.passage.shoal is some(leg) {
      at = tried.passage.points[leg + 1]
      <g class="tone-shoal">
        <path class="grounding" d="M{at.x} {at.y}m-130-130l260 260m0-260l-260 260"/>
        <Caption spot={clear_of_names(at, too_shallow)} text={too_shallow}/>
      </g>
    }
  </g>
}
