pub view Method() {
  <section class="method columns" aria-label="How it's measured">
    <div>
      <h3>"The expected line"</h3>
      <p>
        "Each day is compared with the nearest ordinary days of the same weekday: up to four on "
        "each side, within thirteen weeks. A day is ordinary if the product was in stock, and "
        "nothing on its shelf was on offer or in an aftermath. A holiday never is."
      </p>
    </div>
    <div>
      <h3>"Holidays"</h3>
      <p>
        "Each day of your holiday season is compared with the same date in the other years, "
        "whatever the weekday, apart from years when it had an offer, an aftermath or a shortage. "
        "With none left, it isn't counted. Other days' lines pass over holidays, and the “give or "
        "take” is judged without them. The season has fixed dates, and doesn't allow for growth."
      </p>
    </div>
    <div>
      <h3>"The net gain"</h3>
      <p>
        "It's the bump, less the dip in the aftermath, less what the rest of the shelf lost inside "
        "the bracket. An offer on several products adds up their bumps and dips. "
        "Stretch the bracket until sales are back on the line. If it's too short, the "
        "slump is missed and drags the line down, which flatters the offer twice. "
        "A pasted total is left out if it's the sum of its shelf or of the rows beside it, or if it "
        "sells the same as one product and it alone has “total” or “subtotal” in its name. Either "
        "takes ten different daily figures."
      </p>
    </div>
    <div>
      <h3>"The give or take"</h3>
      <p>
        "It's about two standard deviations of the net, judged by ordinary days a week apart. It "
        "allows for busy and quiet days that the shelf's products share, and for a slow seller's "
        "chance sales. It can be too small on holidays, and where busy spells last for days on end."
      </p>
    </div>
    <div>
      <h3>"How far to trust it"</h3>
      <p>
        "A real gain keeps at least half of its bump, and is larger than the “give or take”. "
        "It's unconfirmed if most of its aftermath wasn't counted, if it ran during a neighbor's "
        "offer or aftermath, or if another product has no record or no line on an offer day. Days "
        "before that product's first record or after its last don't count against it. The page "
        "knows nothing of other holidays, weather or prices, and it counts units, not profit."
      </p>
    </div>
    <div>
      <h3>"Rising and falling sales"</h3>
      <p>
        "A line is one-sided if it has only earlier days to go by, or only later ones. If that's so "
        "on more than half of a promoted product's counted offer days, what would be a real gain or "
        "a net loss is unconfirmed. So the latest Christmas waits for the next. A line with few days "
        "on one side can still lag behind a trend, and any line can miss a peak."
      </p>
    </div>
  </section>
}
