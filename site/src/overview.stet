// All of the shelf's years at a glance, with the frame that the panes show.
import widgets/range_slider { Range }
import ./days { Span }
import ./frame
import ./pane { Band }
import ./plot
import ./viewing
import ./wording

pub view Overview() {
  live records = viewing.records
  live weekly = plot.weekly_line(viewing.saved_shelf.tracks, @records)
  var is_panning = false

  fn pan(event: PointerEvent) {
    viewing.show(frame.centered(viewing.shown, frame.day_at(@records, event.x / event.width)))
  }

  <div class="overview">
    <Markers/>
    <div
      class="years"
      on.pointerdown={
        @is_panning = event.button == 0
        if @is_panning { pan(event) }
      }
      on.pointermove={if @is_panning { pan(event) }}
      on.pointerup={@is_panning = false}
      on.pointercancel={@is_panning = false}
    >
      <Band class="frame" shown={@records} span={viewing.shown}/>
      <svg
        viewBox="0 -4 {@records.size()} 108"
        preserveAspectRatio="none"
        role="img"
        aria-label="The shelf's weekly sales"
      >
        <path d={@weekly}/>
      </svg>
      for tick in frame.ticks(@records, 4) {
        <span style.left="{frame.left(@records, tick.day)}%">{tick.label}</span>
      }
    </div>
  </div>
  <FrameSlider/>
}

view Markers() {
  live records = viewing.records
  live marked = viewing.saved_shelf.brackets.filter(it => it.promotion.span.overlaps(@records))
  live middles = @marked.map(bracket => {
    visible = bracket.promotion.span.within(@records)
    visible.first + visible.size() / 2
  })

  // The style sheet picks the rows that suit the width.
  live narrow = frame.dot_rows(@records, @middles, 15)
  live medium = frame.dot_rows(@records, @middles, 28)
  live wide = frame.dot_rows(@records, @middles, 46)

  <div class="markers">
    for i, bracket in @marked key bracket.promotion.id() {
      promotion = bracket.promotion
      label = "{promotion.title()} on {wording.listed(bracket.products)}, {promotion.span.label()}"
      <button
        class="plain"
        aria-label={label}
        data-tip={label}
        aria-pressed={viewing.bracket?.promotion.id() == promotion.id()}
        style.left="{frame.left(@records, @middles[i])}%"
        style.--narrow-row="{@narrow[i]}"
        style.--medium-row="{@medium[i]}"
        style.--wide-row="{@wide[i]}"
        on.click={viewing.open_offer(promotion.id())}
      ></button>
    }
  </div>
}

// The slider can only edit a var of this file, so that and the frame follow each other.
view FrameSlider() {
  live framed = Range { low: viewing.shown.first, high: viewing.shown.last }
  var range = @framed

  task follow_frame {
    restart on @framed

    @range = @framed
  }

  fn move_frame() {
    viewing.show(Span { first: @range.low, last: @range.high })
    @range = @framed  // A frame that's at its narrowest doesn't move.
  }

  <range_slider.Slider
    class="zoom"
    aria-label="Days shown"
    low_label="First day shown"
    high_label="Last day shown"
    min={viewing.records.first}
    max={viewing.records.last}
    value={edit @range}
    on.input={move_frame()}
  />
}
