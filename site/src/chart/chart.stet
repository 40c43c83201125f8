// The chart, which is drawn in meters.
import extra/zoomable { Zoom, Zoomable }
import ../rules/seabed
import ./scenery { Scenery }

pub view Chart() {
  var zoom = Zoom()

  <section class="chart" aria-label="Chart">
    <Zoomable
      label="Chart of Skerrow Strait"
      zoom={edit @zoom}
      most={4.0}
      fills={true}
      wheel_zooms={true}
    >
      <svg
        viewBox="0 0 {seabed.width} {seabed.height}"
        width="1800"
        height="1100"
        style.--zoom={@zoom.scale}
      >
        <Scenery/>
      </svg>
    </Zoomable>
  </section>
}
