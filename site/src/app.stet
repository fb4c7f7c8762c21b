import icons { Icon }
import widgets/dialog
import widgets/tabs
import widgets/toasts
import widgets/tooltips
import ./chart { Chart }
import ./method { Method }
import ./offer_dialog { OfferDialog }
import ./overview { Overview }
import ./ranking { Ranking }
import ./result_panel { ResultPanel, RunningSum }
import ./toolbar { Toolbar }
import ./viewing
import ./workspace

view Page() {
  <div class="page" on.keydown.escape={viewing.cancel_drag()}>
    <header class="masthead">
      <Logo/>
      <hgroup>
        <h1>"Promotion Bump and Dip"</h1>
        <p>"Did the offer sell more, or only sooner and instead of something else?"</p>
      </hgroup>
      <Toolbar/>
    </header>
    if workspace.is_unreadable {
      <p class="alert danger" role="alert">
        "Your saved study couldn't be read, so this is the sample."
      </p>
    }
    <main>
      <section id="sales" class="panel sales" aria-label="Sales">
        <header>
          <tabs.Tabs
            id="shelves"
            aria-label="Shelves"
            items={viewing.shelf_names}
            selected={viewing.shelf_name}
            on.select={viewing.open_shelf(value)}
          >
            view label(name) { {name} }
          </tabs.Tabs>
          <p class="muted study-title">"{workspace.study.title} · {viewing.records.label()}"</p>
          <button class="small" on.click={offer_dialog.add(viewing.shelf.tracks[0].product.name)}>
            <Icon name={icons.plus}/>"Add an offer"
          </button>
        </header>
        <tabs.Panel id="shelves">
          <Overview/>
          <RunningSum/>
          <Chart/>
        </tabs.Panel>
      </section>
      <ResultPanel/>
      <Ranking/>
      <Method/>
    </main>
    <OfferDialog/>
    <dialog.ConfirmDialog/>
    <toasts.ToastList/>
    <tooltips.Tooltips/>
  </div>
}

view Logo() {
  <svg class="logo" viewBox="0 0 44 40" aria-hidden="true">
    <path class="bump" d="M3 24C8 24 7 3 13.5 3S19 24 23 24z"/>
    <path class="dip" d="M23 24c3 0 2 12 7 12s6 -12 11 -12z"/>
    <path class="expected" d="M0 23h44v2H0z"/>
  </svg>
}
