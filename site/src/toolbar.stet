import icons { Icon }
import ./paste_dialog { PasteDialog }
import ./season_dialog { SeasonDialog }
import ./viewing
import ./workspace

action open_sample() {
  skip if running

  if await workspace.open_sample() { viewing.open_first_shelf() }
}

type Direction = back | forward

// Undoes or redoes a change, and shows the offer that it was to, if that isn't showing already.
fn travel(direction: Direction) {
  before = copy workspace.study.offers
  match direction {
    :back => workspace.step_back()
    :forward => workspace.step_forward()
  }

  [changed] = workspace.study.offers.filter(offer => not before.has(offer)) else return
  if viewing.bracket?.promotion.has_offer(changed.id) != true { viewing.open_offer(changed.id) }
}

pub view Toolbar() {
  var is_pasting = false
  var is_setting_season = false

  <div class="row toolbar">
    <button
      class="ghost icon"
      aria-label="Undo"
      data-tip="Undo"
      disabled={not workspace.can_undo}
      on.click={travel(:back)}
    >
      <Icon name={icons.undo_2}/>
    </button>
    <button
      class="ghost icon"
      aria-label="Redo"
      data-tip="Redo"
      disabled={not workspace.can_redo}
      on.click={travel(:forward)}
    >
      <Icon name={icons.redo_2}/>
    </button>
    <button class="season" on.click={@is_setting_season = true}>
      <Icon name={icons.calendar_days}/>
      if workspace.study.season is some(season) { "Holidays: {season.label()}" } else { "Holidays" }
    </button>
    <div class="row toolbar">
      <button on.click={open_sample()}>"Sample years"</button>
      <button class="primary" on.click={@is_pasting = true}>
        <Icon name={icons.clipboard_paste}/>"Paste data"
      </button>
    </div>
  </div>
  if @is_pasting { <PasteDialog on.close={@is_pasting = false}/> }
  if @is_setting_season { <SeasonDialog on.close={@is_setting_season = false}/> }
}
