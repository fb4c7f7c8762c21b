// What the analyst is looking at. Each of her choices falls back on something that exists, so no
// change to the study can leave the page pointing at nothing.
import ./days { Span }
import ./frame
import ./gestures { Gesture, Request, Target }
import ./offers { Aftermath }
import ./promotions { Bracket }
import ./shelves { Shelf }
import ./study
import ./workspace

var chosen_shelf = ""
var chosen_offer: Int? = none
var chosen_frame: Span? = none
var gesture: Gesture? = none

pub live records = workspace.study.span()
pub live shelf_names = workspace.study.shelf_names()
pub live shelf_name: Text = @shelf_names[@shelf_names.find(@chosen_shelf) else 0]

pub live saved_shelf =
  Shelf(@shelf_name, workspace.study.products, workspace.study.offers, workspace.study.season)

pub live saved_bracket: Bracket? = chosen_or_latest(@saved_shelf, @chosen_offer, @records)

pub live shown =
  frame.fit(@chosen_frame else frame.around(@saved_bracket?.span() else @records), @records)

// A drag is previewed as it goes, and nothing is saved until it ends.
pub live is_dragging = @gesture is not none
pub live request: Request? = @gesture?.request(@saved_shelf.brackets)

pub live shelf: Shelf = if @request is some(:stretch(held, aftermath)) {
  offers = study.stretched(workspace.study.offers, held.promotion, aftermath)
  Shelf(@shelf_name, workspace.study.products, offers, workspace.study.season)
} else {
  @saved_shelf
}

pub live bracket: Bracket? = match @request {
  some(:choose(held)) | some(:stretch(held, _)) => @shelf.bracket_of(held.promotion.id())
  else => @saved_bracket
}

fn chosen_or_latest(on_shelf: Shelf, offer_id: Int?, recorded: Span) -> Bracket? {
  if offer_id is some(id) and on_shelf.bracket_of(id) is some(chosen) { return chosen }
  latest = on_shelf.brackets.find_last_where(it => it.promotion.span.overlaps(recorded))
  on_shelf.brackets.get(latest else 0)
}

pub fn open_shelf(name: Str) {
  (@chosen_shelf, @chosen_offer, @chosen_frame, @gesture) = (name, none, none, none)
}

pub fn open_offer(id: Int) {
  offer = workspace.study.offers.first_where(it => it.id == id) else return
  open_shelf(offer.shelf)
  @chosen_offer = id
}

pub fn show(span: Span) { @chosen_frame = span }

pub fn open_first_shelf() { open_shelf(@shelf_names[0]) }

pub fn start_drag(target: Target, fraction: F64) {
  @gesture = Gesture { target, shown: @shown, from: fraction, to: fraction }
}

pub fn move_drag(fraction: F64) {
  if edit @gesture is some(held) { held.to = fraction }
}

pub fn cancel_drag() { @gesture = none }

// Chooses a bracket without moving the panes from under the pointer.
pub fn choose(chosen: Bracket) {
  @chosen_frame = @shown
  @chosen_offer = chosen.promotion.id()
}

pub fn stretch(chosen: Bracket, aftermath: Aftermath) {
  choose(chosen)
  workspace.stretch(chosen.promotion, aftermath)

  // A week to spare leaves the handle somewhere to be dragged next.
  end = chosen.promotion.span.last + aftermath
  @chosen_frame = @shown.joined(Span { first: end - 7, last: end + 7 }.within(@records))
}
