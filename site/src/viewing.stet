// What the analyst is looking at. Her choices are only wishes, and each falls back on something
// that exists, so no change to the study can leave the page pointing at nothing.
import ./days { Span }
import ./frame
import ./promotions { Bracket }
import ./shelves { Shelf }
import ./study { Study }
import ./workspace

var chosen_shelf = ""
var chosen_offer: Int? = none
var chosen_frame: Span? = none

pub live records = workspace.study.span()
pub live shelf_names = workspace.study.shelf_names()

pub live shelf_name: Text = if @shelf_names.has(@chosen_shelf) {
  @chosen_shelf
} else {
  @shelf_names[0]
}

pub live shelf = Shelf(@shelf_name, workspace.study.products, workspace.study.offers)
pub live bracket: Bracket? = chosen_or_latest(@shelf, @chosen_offer)

pub live shown =
  frame.fit(@chosen_frame else frame.around(@bracket?.span() else @records), @records)

fn chosen_or_latest(on_shelf: Shelf, offer_id: Int?) -> Bracket? {
  if offer_id is some(id) and on_shelf.bracket_of(id) is some(chosen) { return chosen }
  on_shelf.brackets.last()
}

pub fn open_shelf(name: Str) {
  (@chosen_shelf, @chosen_offer, @chosen_frame) = (name, none, none)
}

pub fn open_study(next: Study) {
  workspace.commit(next)
  open_shelf(next.products[0].shelf)
}
