// Ways to get from the whole journey to a platform.
import extra/zoomable/buttons
import ../camera
import ../rules/line { Station }
import ../school/moor_line { platform_after_mark, platform_before_mark }
import ../session
import ./frame { Frame }
import ./paths
import ./viewport { Viewport, around }

pub view Places() {
  <div class="places">
    <div class="segmented" role="group" aria-label="Zoom to">
      <Place name="Journey" place={camera.journey}/>
      for station in session.route.line.stops key station.mark {
        <Place name={station.name} place={platform_view(station)}/>
      }
    </div>
    <buttons.Buttons
      can_zoom_in={camera.can_zoom_in}
      can_zoom_out={camera.can_zoom_out}
      on.zoom={camera.zoom(value, camera.shown.middle())}
    />
  </div>
}

view Place(name: Str, place: Viewport) {
  <button aria-pressed={camera.is_showing(place)} on.click={camera.glide_to(place)}>{name}</button>
}

fn platform_view(station: Station) -> Viewport {
  around(station.mark - platform_before_mark, station.mark + platform_after_mark)
}

// The whole journey in miniature, with a box round the part that's shown. Dragging moves the box.
pub view Overview(top_speed: Int) {
  live small = Frame {
    viewport: camera.journey,
    left: 0.0,
    right: 700.0,
    top: 2.0,
    bottom: 30.0,
    top_speed,
  }

  live outline = paths.band(
    @small,
    session.trace.first,
    session.trace.last(),
    at => session.trace.points[at].speed,
    _ => 0,
  )
  var is_dragging = false

  fn follow(event: PointerEvent) {
    if @is_dragging {
      camera.center_on(event.x / event.width * camera.journey.span())
    }
  }

  <svg
    class="overview"
    viewBox="0 0 700 30"
    preserveAspectRatio="none"
    aria-hidden="true"
    on.pointerdown={
      @is_dragging = event.button == 0
      follow(event)
    }
    on.pointermove={follow(event)}
    on.pointerup={@is_dragging = false}
    on.pointercancel={@is_dragging = false}
  >
    <path d={@outline}/>
    <rect
      x={camera.shown.from * @small.pixels_per_meter()}
      width={camera.shown.span() * @small.pixels_per_meter()}
      height="30"
    />
  </svg>
}
