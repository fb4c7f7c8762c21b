import ./days { Span }
import ./frame
import ./plot { Layer, Plot }
import ./promotions { Bracket }
import ./seasons
import ./shelves { Shelf }
import ./tracks { Track }
import ./wording

// One product's sales. `measured` is the one of the shelf's brackets to shade.
pub view Pane(shelf: Shelf, track: Track, shown: Span, measured: Bracket?, pointed: Int?, ...div) {
  live plot = Plot(shelf, track, shown, measured)
  live name = track.product.name

  <div class="pane" role="group" aria-label={@name} ...>
    <div class="pane-title">
      <h3>{@name}</h3>
      if pointed is some(day) {
        is_holiday = seasons.is_holiday(shelf.season, day)
        <span class="readout" class.on-holiday={is_holiday}>
          {wording.readout(track, day)}
          <span class.wide-only={not is_holiday}>{wording.sources(track, day)}</span>
        </span>
      } else {
        <span class="axis-top">"Top of scale: {@plot.top.with_commas()} a day"</span>
      }
    </div>
    <div class="plot">
      for bracket in shelf.brackets key bracket.promotion.id() {
        visible = bracket.span().within(shown)
        if visible.size() == 0 or not bracket.products.has(@name) { continue }
        schedule = bracket.promotion.schedule(@name)
        for run in schedule.runs_as(:bump, visible) key run.first {
          <Band class="offer-days" shown={shown} span={run}/>
        }
        for run in schedule.runs_as(:dip, visible) key run.first {
          <Band class="aftermath-days" shown={shown} span={run}/>
        }
      }
      <svg
        viewBox="0 {-@plot.top} {shown.size()} {@plot.top}"
        preserveAspectRatio="none"
        role="img"
        aria-label="Daily sales of {@name}, and the expected line"
      >
        <g transform="scale(1 -1)">
          for layer in Layer.all { <path class={layer.css_class} d={@plot.path(layer)}/> }
        </g>
      </svg>
      // These go over the columns, since a rush can fill the pane.
      for run in days.runs(seasons.holidays_in(shelf.season, shown)) key run.first {
        <Band class="holidays" shown={shown} span={run}/>
      }
      if pointed is some(day) {
        <Comparison track={track} shown={shown} day={day} top={@plot.top}/>
      }
    </div>
  </div>
}

// Marks a day, and lights up the columns of the days that it's compared with.
view Comparison(track: Track, shown: Span, day: Int, top: Int) {
  <Band class="pointed" shown={shown} span={Span { first: day, last: day }}/>
  for source in track.baseline.comparable_days(day) {
    height = F64(track.product.reading(source).units()) * 100.0 / F64(top)
    <Band
      class="source"
      shown={shown}
      span={Span { first: source, last: source }}
      style.height="{height}%"
    />
  }
}

// Covers as much of a span as is in the frame.
pub view Band(shown: Span, span: Span, children: view(), ...div) {
  live visible = span.within(shown)

  if @visible.size() > 0 {
    <div
      class="band"
      style.left="{frame.left(shown, @visible.first)}%"
      style.width="{frame.width(shown, @visible)}%"
      ...
    >
      children()
    </div>
  }
}
