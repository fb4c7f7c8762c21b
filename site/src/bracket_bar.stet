// The bracket, which hangs above the panes and reaches down through all of them.
import icons { Icon }
import ./days { Span }
import ./frame
import ./gestures
import ./pane { Band }
import ./promotions { Bracket }
import ./wording { day_count }

// `on.stretch` is given the length of aftermath that a key asked for.
pub view BracketBar(bracket: Bracket, shown: Span, on.grab, on.stretch: Int) {
  live end = bracket.span().last

  fn press(event: KeyEvent) {
    wanted = match event.key {
      "ArrowLeft" | "ArrowDown" => bracket.aftermath_days - 1
      "ArrowRight" | "ArrowUp" => bracket.aftermath_days + 1
      "PageDown" => bracket.aftermath_days - 7
      "PageUp" => bracket.aftermath_days + 7
      "Home" => 0
      "End" => bracket.room
      else => return
    }

    event.prevent_default()
    on.stretch(wanted)
  }

  <Band class="arm bump" shown={shown} span={bracket.promotion.span}>
    <span class="caption">
      <span class="kind">"Offer · "</span>{day_count(bracket.promotion.span.size())}
    </span>
  </Band>
  <Band class="arm dip" shown={shown} span={bracket.aftermath()}>
    <span class="caption">
      <span class="kind">"Aftermath · "</span>{day_count(bracket.aftermath_days)}
    </span>
  </Band>
  if shown.has(@end) {
    <div
      class="handle"
      role="slider"
      tabindex="0"
      aria-label="End of the aftermath"
      aria-valuemin="0"
      aria-valuemax={gestures.longest_stretch(bracket)}
      aria-valuenow={bracket.aftermath_days}
      aria-valuetext="{day_count(bracket.aftermath_days)}, to {days.format(@end)}"
      style.left="{frame.left(shown, @end + 1)}%"
      on.pointerdown={on.grab()}
      on.keydown={press(event)}
    >
      <span class="grip"><Icon name={icons.chevrons_left_right}/></span>
    </div>
  }
}
