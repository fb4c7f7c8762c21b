// The form that adds an offer, or changes or removes one.
import time
import widgets/combobox
import widgets/dialog
import ./cells
import ./days { Span }
import ./offers { Aftermath, Offer, usual_aftermath }
import ./viewing
import ./workspace

// An offer as it's being typed. It has no id until it's first saved.
type Entry {
  id: Int? = none,
  name: Text = "",
  shelf: Text,
  products: List<Text>,
  first: time.Date? = none,
  last: time.Date? = none,
  aftermath: Aftermath? = usual_aftermath,
}

type Incomplete { message: Text }

fn Entry.to_offer(self, unused_id: Int) -> Offer {
  if @products.is_empty() { fail Incomplete { message: "Pick at least one product." } }
  (some(first), some(last)) = (day_of(@first), day_of(@last))
    else fail Incomplete { message: "Give a first and a last day, between 1900 and 2199." }
  if last < first {
    fail Incomplete { message: "The offer ends before it starts." }
  }

  aftermath = @aftermath else fail Incomplete { message: "Give the aftermath's length, or 0." }
  name = offers.name_or_default(@name)
  Offer { id: @id else unused_id, name, shelf: @shelf, products: @products, first, last, aftermath }
}

fn day_of(date: time.Date?) -> days.Day? { days.from_date(try date) }

var opened: Entry? = none

// The product is on the shelf that's showing.
pub fn add(product: Str, span: Span? = none) {
  @opened = Entry {
    shelf: viewing.shelf_name,
    products: [product],
    first: span.map(it => days.to_date(it.first)),
    last: span.map(it => days.to_date(it.last)),
  }
}

pub fn change(offer: Offer) {
  @opened = Entry {
    id: offer.id,
    name: offer.name,
    shelf: offer.shelf,
    products: offer.products,
    first: days.to_date(offer.first),
    last: days.to_date(offer.last),
    aftermath: offer.aftermath,
  }
}

// If another tab changes the study, the form's products may be gone, and its id another offer's.
task close_when_outdated {
  restart on workspace.study

  @opened = none
}

pub view OfferDialog() {
  if @opened is some(entry) {
    <dialog.Dialog aria-label="Offer" on.close={@opened = none}>
      <OfferForm initial={entry}/>
    </dialog.Dialog>
  }
}

view OfferForm(initial: Entry) {
  var entry = initial
  var problem = ""

  fn save() {
    offer = @entry.to_offer(workspace.study.unused_id()) catch incomplete {
      @problem = incomplete.message
      return
    }

    workspace.put_offer(offer)
    saved =
      workspace.study.offers.first_where(it => it.is_same_as(offer)) else panic("it was just put")
    viewing.open_offer(saved.id)
    @opened = none
  }

  fn remove(id: Int) {
    workspace.remove_offer(id)
    @opened = none
  }

  <form on.submit={save()}>
    <h2>
      if initial.id is none { "Add an offer" } else { "Change this offer" }
    </h2>
    <label>"Name" <input placeholder="Double points" value={edit @entry.name}/></label>
    <label>
      "Shelf"
      <select value={@entry.shelf} on.change={(@entry.shelf, @entry.products) = (value, [])}>
        for name in viewing.shelf_names { <option value={name}>{name}</option> }
      </select>
    </label>
    <ProductPicker key={@entry.shelf} shelf={@entry.shelf} picked={edit @entry.products}/>
    <div class="columns" style.--column-width="9rem" style.--gap="0.75rem">
      <label>"First day" <input type="date" value={edit @entry.first}/></label>
      <label>"Last day" <input type="date" value={edit @entry.last}/></label>
    </div>
    <label>"Days of aftermath" <input inputmode="numeric" value={edit @entry.aftermath}/></label>
    if not @problem.is_empty() { <p class="alert danger" role="alert">{@problem}</p> }
    <footer>
      if initial.id is some(id) {
        <button type="button" class="ghost danger" on.click={remove(id)}>"Remove"</button>
      }
      <button type="button" on.click={@opened = none}>"Cancel"</button>
      <button class="primary">"Save"</button>
    </footer>
  </form>
}

fn to_option(name: Text) -> combobox.Option { combobox.Option { value: name, label: name } }

view ProductPicker(shelf: Str, edit picked: List<Text>) {
  var search = ""
  live on_shelf: List<Text> =
    workspace.study.products.filter_map(it => if it.shelf == shelf { some(it.name) } else { none })
  live matches = @on_shelf.filter(name => cells.name_key(name).contains(cells.name_key(@search)))

  <div class="picker">
    <div class="row">
      <label for="offer-products">"Products"</label>
      <button type="button" class="small ghost end" on.click={@picked = @on_shelf}>
        "Pick all"
      </button>
    </div>
    <combobox.MultiSelect
      id="offer-products"
      placeholder="Add a product"
      chosen={@picked.map(to_option)}
      options={@matches.map(to_option)}
      on.search={@search = value}
      on.change={@picked = value.map(it => it.value)}
    />
  </div>
}
