// The figures for the promotion that's in the bracket.
import icons { Icon }
import ./impact { Impact, Verdict }
import ./offer_dialog
import ./offers { Offer }
import ./promotions { Bracket }
import ./tracks { Tally }
import ./viewing
import ./warnings { warnings_about }
import ./waterfall { Bar, Waterfall }
import ./wording { day_count, signed }

const usual_parts = 10

pub view ResultPanel() {
  <section class="panel result" aria-label="Result">
    if viewing.bracket is some(bracket) {
      <Result bracket={bracket}/>
      <OfferList offers={bracket.promotion.offers} promoted={bracket.products}/>
    } else {
      <h2>"No offers on this shelf"</h2>
      <p class="muted">"Add one, or drag across its days in a product's pane."</p>
    }
  </section>
}

// On a narrow screen the panel is out of sight during a drag, so this goes above the bracket.
pub view RunningSum() {
  bracket = viewing.bracket else return
  impact = viewing.shelf.measure(bracket)

  if impact.verdict() == :unmeasured { return }
  <p class="running-sum">
    <span class="bump"><b>{signed(impact.bump)}</b>" bump"</span>
    <span class="dip"><b>{signed(-impact.dip)}</b>" later"</span>
    <span class="loss"><b>{signed(-impact.neighbor_loss)}</b>" neighbors"</span>
    <span class="gain"><b>{signed(impact.net)}</b>" net"</span>
  </p>
}

view Result(bracket: Bracket) {
  live impact = viewing.shelf.measure(bracket)
  live warnings = warnings_about(viewing.shelf, bracket, @impact)

  <hgroup>
    <h2>{bracket.promotion.title()}</h2>
    <p>"{wording.listed(bracket.products)} · {bracket.promotion.span.label()}"</p>
  </hgroup>
  if @impact.verdict() == :unmeasured {
    <p class="alert">"This offer can't be measured. {wording.why_unmeasured(@impact)}"</p>
  } else {
    <Headline impact={@impact}/>
    <Steps impact={@impact}/>
  }
  if not @warnings.is_empty() { <WarningList warnings={@warnings}/> }
}

pub view WarningList(warnings: [Text]) {
  <ul class="warning-list" aria-label="Caveats">
    for warning in warnings { <li>{warning}</li> }
  </ul>
}

view Headline(impact: Impact) {
  <div class="headline">
    <strong class.negative={impact.net < 0}>{signed(impact.net)}</strong>
    <VerdictBadge verdict={impact.verdict()}/>
    <span class="muted give-or-take">
      match impact.give_or_take {
        some(units) => "units net, give or take about {units.with_commas()}"
        none => "units net, from too few days to say how closely"
      }
    </span>
  </div>
  <p class="summary">{wording.summary(impact)}</p>
}

pub view VerdictBadge(verdict: Verdict) {
  <span class="verdict {verdict.tone}">{verdict.label}</span>
}

view Steps(impact: Impact) {
  live bars = Waterfall(impact)
  live promoted = impact.shares.filter(it => it.is_promoted())
  live neighbors = impact.shares.filter(it => not it.beside.is_empty())
  live dip_label = if impact.dip >= 0 { "Borrowed from later" } else { "Carried on afterward" }
  live loss_label = if impact.neighbor_loss >= 0 {
    "Taken from neighbors"
  } else {
    "Gained by neighbors"
  }

  <ol class="steps" style.--zero="{@bars.zero}%">
    <Step class="bump" label="Bump during the offer" units={impact.bump} bar={@bars.bump}>
      <Working tallies={@promoted.map(it => (it.name, it.during))}/>
    </Step>
    <Step class="dip" label={@dip_label} units={-impact.dip} bar={@bars.dip}>
      <Working tallies={@promoted.map(it => (it.name, it.after))}/>
    </Step>
    <Step class="loss" label={@loss_label} units={-impact.neighbor_loss} bar={@bars.loss}>
      <Parts class="neighbors" tallies={@neighbors.map(it => (it.name, it.beside))}>
        if @neighbors.is_empty() { <small>"Nothing else is on this shelf"</small> }
      </Parts>
    </Step>
    <Step
      class={if impact.net < 0 { "bad" } else { "gain" }}
      label="Net gain"
      units={impact.net}
      bar={@bars.net}
    />
  </ol>
}

view Step(label: Str, units: Int, bar: Bar, children: view(), ...li) {
  <li ...>
    <div class="figure"><span>"{label} "</span><b>{signed(units)}</b></div>
    <div class="lane">
      <div class="bar" style.left="{bar.left}%" style.width="{bar.width}%"></div>
    </div>
    children()
  </li>
}

// The promoted products' sales together, and then each one's part if there are several.
view Working(tallies: List<(Text, Tally)>) {
  live sold = tallies.sum(it => it.1.sold)
  live expected = tallies.sum(it => it.1.expected)

  <small class="working">
    "{@sold.with_commas()} sold, {@expected.with_commas()} expected, "
    if tallies is [(_, only)] {
      "over {day_count(only.days)}"
    } else {
      "across {tallies.size} products"
    }
  </small>
  if tallies.size > 1 { <Parts class="products" tallies={tallies}/> }
}

// Each product's part in a figure. A long list shows its first few until she asks for the rest.
view Parts(tallies: List<(Text, Tally)>, children: view(), ...div) {
  var shows_all = false
  live shown = if @shows_all { tallies.size } else { min(tallies.size, usual_parts) }

  <div ...>
    for (name, tally) in tallies[..@shown] key name {
      <small>"{name} {signed(tally.surplus())}"</small>
    }
    if tallies.size > usual_parts {
      <button class="link" aria-expanded={@shows_all} on.click={@shows_all = not @shows_all}>
        if @shows_all { "Show fewer" } else { "Show {tallies.size - usual_parts} more" }
      </button>
    }
    children()
  </div>
}

view OfferList(offers: [Offer], promoted: [Text]) {
  <div class="offers">
    if offers.size > 1 {
      <p>"These {offers.size} offers overlap or touch, so they're reported together."</p>
    }
    for offer in offers {
      <div class="offer">
        <span>
          "{offer.name} "
          <small>
            if offers.size > 1 and promoted.size > 1 {
              "{wording.listed(promoted.filter(it => offer.products.has(it)))} · "
            }
            {offer.span().label()}
          </small>
        </span>
        <button
          class="small ghost"
          aria-label="Change {offer.name}, {offer.span().label()}"
          on.click={offer_dialog.change(offer)}
        >
          <Icon name={icons.pencil}/>"Change"
        </button>
      </div>
    }
  </div>
}
