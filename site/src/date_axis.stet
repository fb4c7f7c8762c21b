// The dates under the panes, along which the keys can point at a day.
import ./days { Span }
import ./frame

// The keys begin at `start` if no day is being pointed at.
pub view DateAxis(shown: Span, pointed: Int?, start: Int, on.point: Int?) {
  live current = (pointed else start).clamp(shown.first, shown.last)

  // Up and down are left to scroll the page, since the panes may not all be in sight.
  fn press(event: KeyEvent) {
    if event.alt or event.ctrl or event.meta { return }
    step = if event.shift { 7 } else { 1 }
    wanted = match event.key {
      "ArrowLeft" => @current - step
      "ArrowRight" => @current + step
      "Home" => shown.first
      "End" => shown.last
      else => return
    }

    event.prevent_default()
    on.point(wanted.clamp(shown.first, shown.last))
  }

  <div
    class="date-axis"
    role="slider"
    tabindex="0"
    aria-label="Day to read out"
    aria-valuemin={shown.first}
    aria-valuemax={shown.last}
    aria-valuenow={@current}
    aria-valuetext={days.format(@current)}
    on.focus={on.point(@current)}
    on.blur={on.point(none)}
    on.keydown={press(event)}
  >
    for tick in frame.ticks(shown, 7) {
      left = frame.left(shown, tick.day)

      // A label any further right would be cut off.
      if left < 90.0 { <span style.left="{left}%">{tick.label}</span> }
    }
    if pointed is some(day) {
      left = frame.left(shown, day)
      <span class="pointed-date" style.left="{left}%" style.translate="{-left}%">
        {days.format(day, "%a %-d %b %Y")}
      </span>
    }
  </div>
}
