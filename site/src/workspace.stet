// The study that's open, which is kept in the browser, and the changes that can be undone.
import storage
import extra/undo
import ./offers { Offer }
import ./sample
import ./study { Study }

var history = undo.History<Study>.new(max_steps: 30)

// Undoing past another tab's change would erase that change.
live saved = storage.slot("study", sample.years(), on.outside_change: @history.clear())

pub live study = @saved.value
pub live can_undo = @history.can_undo()
pub live can_redo = @history.can_redo()

pub fn commit(next: Study) {
  if next == @study { return }
  @history.record(@study)
  @saved.set(next)
}

pub fn put_offer(offer: Offer) {
  var next = copy @study
  next.put_offer(offer)
  commit(next)
}

pub fn remove_offer(id: Int) {
  var next = copy @study
  next.remove_offer(id)
  commit(next)
}

pub fn step_back() {
  var restored = copy @study
  if @history.undo(edit restored) { @saved.set(restored) }
}

pub fn step_forward() {
  var restored = copy @study
  if @history.redo(edit restored) { @saved.set(restored) }
}
