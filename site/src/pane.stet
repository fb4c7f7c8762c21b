import ./days { Span }
import ./frame
import ./plot { Layer, Plot }
import ./promotions { Bracket }
import ./tracks { Track }

// One product's sales. `brackets` are all of the shelf's, and `measured` is the one to shade.
pub view Pane(track: Track, shown: Span, brackets: [Bracket], measured: Bracket?, ...div) {
  live plot = Plot(track, shown, measured)
  live name = track.product.name

  <div class="pane" role="group" aria-label={@name} ...>
    <div class="pane-title">
      <h3>{@name}</h3>
    </div>
    <div class="plot">
      for bracket in brackets key bracket.promotion.id() {
        if bracket.promotion.product() != @name { continue }
        <Band class="offer-days" shown={shown} span={bracket.promotion.span}/>
        <Band class="aftermath-days" shown={shown} span={bracket.aftermath()}/>
      }
      <svg
        viewBox="0 {-@plot.top} {shown.size()} {@plot.top}"
        preserveAspectRatio="none"
        role="img"
        aria-label="Daily sales of {@name}, and the expected line"
      >
        <g transform="scale(1 -1)">
          for layer in Layer.all { <path class={layer.css_class} d={@plot.path(layer)}/> }
        </g>
      </svg>
      <span class="axis-top">"{@plot.top.with_commas()} a day"</span>
    </div>
  </div>
}

// Covers as much of a span as is in the frame.
pub view Band(shown: Span, span: Span, children: view(), ...div) {
  live visible = span.within(shown)

  if @visible.size() > 0 {
    <div
      class="band"
      style.left="{frame.left(shown, @visible.first)}%"
      style.width="{frame.width(shown, @visible)}%"
      ...
    >
      children()
    </div>
  }
}

pub view DateAxis(shown: Span) {
  <div class="date-axis" aria-hidden="true">
    for tick in frame.ticks(shown, 7) {
      left = frame.left(shown, tick.day)

      // A label any further right would be cut off.
      if left < 90.0 { <span style.left="{left}%">{tick.label}</span> }
    }
  </div>
}
