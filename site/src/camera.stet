// Which part of the line the chart is looking at.
import ./chart/viewport { Viewport, least_span }
import ./school/moor_line { moor_line }

const line_length = F64(moor_line.length)
pub const journey = Viewport { from: 0.0, to: line_length }

// In milliseconds.
const glide_time = 450.0

pub var shown = journey

pub live can_zoom_in = @shown.span() > least_span + 0.5
pub live can_zoom_out = @shown.span() < line_length - 0.5

// Goes there at once, as a gesture needs.
pub fn jump_to(wanted: Viewport) {
  glide_to.stop()
  @shown = wanted.within(line_length)
}

pub action glide_to(wanted: Viewport) {
  restart if running

  (start, end) = (@shown, wanted.within(line_length))
  if not Window.matches_media("(prefers-reduced-motion: reduce)") {
    began = await Window.next_frame()
    loop {
      share = (await Window.next_frame() - began) / glide_time
      if share >= 1.0 { break }
      @shown = start.toward(end, share * share * (3.0 - 2.0 * share))
    }
  }

  @shown = end
}

pub fn zoom(scale: F64, fixed: F64) { jump_to(@shown.zoomed(scale, fixed, line_length)) }

pub fn center_on(meters: F64) { jump_to(@shown.moved(meters - @shown.middle())) }

// Keeps up with a moving train, unless the person has gone to look somewhere else.
pub fn keep_up(was_at: Int, now_at: Int) {
  if glide_to.running or not (@shown.from <= F64(was_at) <= @shown.to) { return }
  lead = F64(now_at) - (@shown.from + @shown.span() * 0.7)
  if lead > 0.0 { jump_to(@shown.moved(min(lead, F64(now_at - was_at)))) }
}

pub fn bring_into_view(at: Int) {
  if not (@shown.from <= F64(at) <= @shown.to) { center_on(F64(at)) }
}

pub fn is_showing(wanted: Viewport) -> Bool { @shown == wanted.within(line_length) }
