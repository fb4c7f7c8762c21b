// The shelf's panes, one above another on the same days.
import ./pane { DateAxis, Pane }
import ./viewing

pub view Chart() {
  <div class="chart">
    for track in viewing.shelf.tracks key track.product.name {
      <Pane
        track={track}
        shown={viewing.shown}
        brackets={viewing.shelf.brackets}
        measured={viewing.bracket}
      />
    }
    <DateAxis shown={viewing.shown}/>
  </div>
  <Legend/>
}

view Legend() {
  <ul class="legend" aria-label="Key">
    <li class="expected">"Expected"</li>
    <li class="ordinary">"Ordinary day"</li>
    <li class="set-aside">"Kept out of the line"</li>
    <li class="bump">"Bump"</li>
    <li class="dip">"Dip"</li>
    <li class="loss">"Neighbor's loss"</li>
    <li class="offset">"Went the other way"</li>
    <li class="out-of-stock">"Out of stock"</li>
  </ul>
}
