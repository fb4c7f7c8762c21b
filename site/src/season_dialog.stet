// The form that sets, changes or clears the holiday season.
import time
import widgets/dialog
import ./seasons { MonthDay, Season }
import ./workspace

// One end of the season, as it's being typed.
type Entry { day: Int? = none, month: time.Month = 12 }

fn entry_of(date: MonthDay?) -> Entry {
  if date is some(it) { Entry { day: it.day, month: it.month } } else { Entry {} }
}

type Refusal { message: Text }

fn Entry.to_month_day(self) -> MonthDay {
  day = @day else fail Refusal { message: "Give a first and a last day." }
  name = time.month_names[@month - 1]
  MonthDay.of(@month, day) else fail Refusal {
    message: "No year has {day} {name}. Its days run from 1 to {seasons.most_days_in(@month)}.",
  }
}

pub view SeasonDialog(on.close) {
  var first = entry_of(workspace.study.season?.first)
  var last = entry_of(workspace.study.season?.last)
  var problem = ""

  fn set(season: Season?) {
    workspace.set_season(season)
    on.close()
  }

  fn save() {
    season = (Season { first: @first.to_month_day(), last: @last.to_month_day() }) catch refusal {
      @problem = refusal.message
      return
    }

    set(season)
  }

  <dialog.Dialog aria-label="Holiday season" on.close={on.close()}>
    <form on.submit={save()}>
      <hgroup>
        <h2>"Holiday season"</h2>
        <p>
          "Its days are compared with the same dates in other years, on every shelf. "
          "Both ends are included, and it may cross New Year."
        </p>
      </hgroup>
      <DateFields which="First" entry={edit @first}/>
      <DateFields which="Last" entry={edit @last}/>
      if not @problem.is_empty() { <p class="alert danger" role="alert">{@problem}</p> }
      <footer>
        if workspace.study.season is not none {
          <button type="button" class="ghost danger" on.click={set(none)}>"Clear"</button>
        }
        <button type="button" on.click={on.close()}>"Cancel"</button>
        <button class="primary">"Save"</button>
      </footer>
    </form>
  </dialog.Dialog>
}

view DateFields(which: Str, edit entry: Entry) {
  <div class="columns" style.--column-width="7rem" style.--gap="0.75rem">
    <label>"{which} day" <input inputmode="numeric" value={edit @entry.day}/></label>
    <label>
      "{which} month"
      <select value={edit @entry.month}>
        for i, name in time.month_names key i { <option value="{i + 1}">{name}</option> }
      </select>
    </label>
  </div>
}
