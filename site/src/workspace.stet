// The study that's open, which is kept in the browser, and the changes that can be undone.
import storage
import extra/undo
import widgets/dialog
import ./offers { Aftermath, Offer }
import ./promotions { Promotion }
import ./sample
import ./seasons { Season }
import ./study { Study }

var history = undo.History<Study>.new(max_steps: 30)

// Undoing past another tab's change would erase that change.
live saved = storage.slot("study", sample.years(), on.outside_change: @history.clear())

pub live study = @saved.value
pub live is_unreadable = @saved.is_unreadable
pub live can_undo = @history.can_undo()
pub live can_redo = @history.can_redo()

fn commit(next: Study) {
  if next == @study { return }
  @history.record(@study)
  @saved.set(next)
}

// Undo doesn't outlast a reload, so this asks before her own work goes.
fn may_replace_with(next: Study, accept: Str) -> Bool {
  if @study == next or @study == sample.years().with_season(next.season) { return true }
  also = if @study.season == next.season { "" } else { " So will your holiday season." }
  await dialog.confirm(
    "Replace what's here now?",
    detail: "Its sales and offers will go, with any that you added and the brackets that you stretched.{also}",
    accept: accept,
    is_destructive: true,
  )
}

// Returns false if she declines.
pub fn open_sample() -> Bool {
  if not await may_replace_with(sample.years(), "Open the sample") { return false }
  commit(sample.years())
  true
}

// It keeps the season, which another tab may change while she's asked. Returns false if she
// declines.
pub fn open_paste(pasted: Study) -> Bool {
  if not await may_replace_with(pasted.with_season(@study.season), "Replace") { return false }
  commit(pasted.with_season(@study.season))
  true
}

pub fn set_season(season: Season?) { commit(@study.with_season(season)) }

pub fn stretch(promotion: Promotion, aftermath: Aftermath) {
  var next = copy @study
  next.stretch(promotion, aftermath)
  commit(next)
}

pub fn put_offer(offer: Offer) {
  var next = copy @study
  next.put_offer(offer)
  commit(next)
}

pub fn remove_offer(id: Int) {
  var next = copy @study
  next.remove_offer(id)
  commit(next)
}

pub fn step_back() {
  var restored = copy @study
  if @history.undo(edit restored) { @saved.set(restored) }
}

pub fn step_forward() {
  var restored = copy @study
  if @history.redo(edit restored) { @saved.set(restored) }
}
