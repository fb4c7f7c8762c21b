// The shelf's panes, one above another on the same days.
import ./bracket_bar { BracketBar }
import ./date_axis { DateAxis }
import ./frame
import ./gestures { Request, Target }
import ./offer_dialog
import ./pane { Band, Pane }
import ./viewing

const usual_panes = 6

var shows_all = false

live promoted: List<Text> = viewing.saved_bracket?.products else []

// The promoted products come first, and a long shelf shows only its first few.
live drawn: List<Text> = {
  names = viewing.saved_shelf.tracks.map(track => track.product.name)
  promoted_first = @promoted + names.filter(name => not @promoted.has(name))
  if @shows_all { promoted_first } else { promoted_first.first_items(usual_panes) }
}

fn grant(request: Request) {
  match request {
    :choose(bracket) => viewing.choose(bracket)
    :stretch(bracket, aftermath) => viewing.stretch(bracket, aftermath)
    :no_offer(product, span) => offer_dialog.add(product, span)
  }
}

pub view Chart() {
  // A pane or the handle hears a press first, and the chart then follows the pointer.
  var pressed: Target? = none
  var pointer_id = 0
  var hover: F64? = none
  live pointed: Int? = if @hover is some(fraction) and not viewing.is_dragging {
    frame.day_at(viewing.shown, fraction)
  } else {
    none
  }

  fn press(event: PointerEvent) {
    @hover = event.x / event.width
    target = @pressed.take() else return
    if event.button != 0 or event.ctrl { return }
    @pointer_id = event.id
    viewing.start_drag(target, event.x / event.width)
  }

  fn move(event: PointerEvent) {
    @hover = event.x / event.width
    if event.id == @pointer_id { viewing.move_drag(event.x / event.width) }
  }

  fn release(event: PointerEvent) {
    if event.id != @pointer_id { return }
    request = copy viewing.request
    viewing.cancel_drag()
    if request is some(asked) { grant(asked) }
  }

  <p class="hint">
    <b>"Drag the orange handle"</b>
    " to stretch the bracket, or sweep across any offer. Point at a day to see what it's compared with."
  </p>
  <div
    class="chart"
    on.pointerdown={press(event)}
    on.pointermove={move(event)}
    on.pointerup={release(event)}
    on.pointerleave={if not event.touch { @hover = none }}
    on.pointercancel={viewing.cancel_drag()}
  >
    if viewing.bracket is some(bracket) {
      <BracketBar
        bracket={bracket}
        shown={viewing.shown}
        on.grab={@pressed = :handle(bracket.promotion.id())}
        on.stretch={if not viewing.is_dragging { grant(gestures.stretch(bracket, value)) }}
      />
    }
    for name in @drawn {
      track = viewing.shelf.tracks.first_where(it => it.product.name == name) else continue
      <Pane
        class.promoted={@promoted.has(name)}
        shelf={viewing.shelf}
        track={track}
        shown={viewing.shown}
        measured={viewing.bracket}
        pointed={@pointed}
        on.pointerdown={@pressed = :pane(name)}
      />
    }
    if viewing.request is some(:no_offer(_, span)) {
      <Band class="sweep" shown={viewing.shown} span={span}/>
    }
    <DateAxis
      shown={viewing.shown}
      pointed={@pointed}
      start={viewing.bracket?.promotion.span.first else viewing.shown.first}
      on.point={@hover = value.map(day => frame.fraction_at(viewing.shown, day))}
    />
  </div>
  if viewing.shelf.tracks.size > usual_panes {
    <button class="small" on.click={@shows_all = not @shows_all}>
      if @shows_all {
        "Show fewer products"
      } else {
        "Show all {viewing.shelf.tracks.size} products"
      }
    </button>
  }
  <Legend/>
}

view Legend() {
  <ul class="legend" aria-label="Key">
    <li class="expected">"Expected"</li>
    <li class="ordinary">"Ordinary day"</li>
    <li class="set-aside">"Kept out of the line"</li>
    <li class="bump">"Bump"</li>
    <li class="dip">"Dip"</li>
    <li class="loss">"Neighbor's loss"</li>
    <li class="offset">"Went the other way"</li>
    <li class="out-of-stock">"Out of stock"</li>
    if viewing.shelf.season is not none { <li class="holiday">"Holiday"</li> }
  </ul>
}
