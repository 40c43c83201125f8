// The advisory that's being tried.
import ../rules/track { Track }
import ../rules/trial { Trial }
import ../world/strait
import ./contours { line_through, outline }
import ./lettering { Font, Footprint, Spot }
import ./passes { Meeting }
import ./placing { Label, place_caption }

// Hatches the water that's too shallow for a ship that needs this depth.
pub view Shallows(needed: Int) {
  live area = outline(strait.bottom, needed) + shore

  <pattern
    id="hatch"
    width="130"
    height="130"
    patternUnits="userSpaceOnUse"
    patternTransform="rotate(45)"
  >
    <path class="hatch" d="M65 0v130"/>
  </pattern>
  <path class="shallows" d={@area} fill="url(#hatch)" fill-rule="evenodd"/>
}

const shore = outline(strait.bottom, 0)

const too_shallow = "Too shallow"

pub view Proposal(tried: Trial) {
  // The passage mostly runs on over the track, or over the other way if that's an unanswered
  // advisory's.
  live passage = line_through(tried.passage.points)
  live line = line_through(tried.track.points) + if tried.taken.is_empty() { @passage } else { "" }

  <g class="proposal tone-{tried.verdict().name}">
    <path class="swath" d={@line} stroke-width={tried.track.uncertainty * 2}/>
    <path class="projected" d={@line}/>
    if tried.other_way is some(way) {
      <OtherWay way={way} onward={if tried.taken.is_empty() { "" } else { @passage }}/>
    }
    for i, conflict in tried.conflicts key i { <Meeting encounter={conflict}/> }
    if tried.passage.shoal is some(leg) {
      at = tried.passage.points[leg + 1]
      <g class="tone-shoal">
        <path class="grounding" d="M{at.x} {at.y}m-130-130l260 260m0-260l-260 260"/>
        <Caption spot={place_caption(Label { at, text: too_shallow })} text={too_shallow}/>
      </g>
    }
  </g>
}

view Caption(spot: Spot, text: Str) {
  <text class="caption" x={spot.at.x} y={spot.at.y} text-anchor={spot.anchor.name}>{text}</text>
}

pub fn footprints(tried: Trial) -> List<Footprint> {
  leg = tried.passage.shoal else return []
  spot = place_caption(Label { at: tried.passage.points[leg + 1], text: too_shallow })
  [Font.caption.footprint(too_shallow, spot)]
}

// A way on which she stops lies along her track, so the place where she stops is boxed.
view OtherWay(way: Track, onward: Str) {
  <path class="other-way" d={line_through(way.points) + onward}/>
  if way.departure is some(:grounds | :lingers) and way.points.last() is some(at) {
    <path class="other-way stop" d="M{at.x - 170} {at.y - 170}h340v340h-340z"/>
  }
}
