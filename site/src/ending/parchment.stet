// How a signed treaty is drawn. reading.stet says when one is out.
import icons { Icon }
import widgets/dialog
import ../picture/bottle_cap { CapFace }
import ../picture/dishes { Thumbnail, verdict_class }
import ../picture/scene { Chart }
import ../play
import ../rules/cloth { Family }
import ../rules/series { Series }
import ../rules/standings { Standings }
import ../rules/survey { Survey }
import ../rules/treaty { Article, Treaty }
import ./ledger { Ledger }
import ./reading
import ./way_on
import ./wording

pub view Parchment() {
  if reading.rereading is some(past) {
    <TreatyDialog series={past} is_current={false}/>
  } else if reading.is_current_out {
    <TreatyDialog series={play.series} is_current={true}/>
  }
}

view TreatyDialog(series: Series, is_current: Bool) {
  <dialog.Dialog
    class="parchment light"
    aria-label={wording.title}
    on.close={reading.press_outside()}
    on.keydown.escape={reading.put_away()}
  >
    <div class="pane">
      <div class="sheet">
        <Terms series={series}/>
        <p class="more" aria-hidden="true">"More below"<Icon name={icons.chevron_down}/></p>
      </div>
    </div>
    <div class="choices">
      // This has to come first, for the reason in way_on.stet.
      if is_current and way_on.label is some(label) {
        <button class="primary" on.click={play.move_on()}>{label}</button>
      }
      <button on.click={reading.put_away()}>"See the table"</button>
      <CopyButton series={series}/>
    </div>
  </dialog.Dialog>
}

// The treaty of the dinner that's on the table in `series`.
view Terms(series: Series) {
  live treaty = series.treaty()
  live standings = series.standings()

  <div class="terms">
    <div class="heading">
      <h2 tabindex="-1" autofocus>{wording.title}</h2>
      if series.is_match() {
        if series.is_at_last_dinner() { <Proclamation standings={@standings}/> }
        <p class="occasion">{wording.which_dinner(series)}</p>
      }
      <p class="outcome">{wording.outcome(@treaty)}</p>
      <p class="preamble">{wording.preamble}</p>
    </div>
    <div class="articles">
      for i, article in wording.printed_articles(@treaty) {
        <Provision index={i} article={article} treaty={@treaty}/>
      }
      <p class="penalty">{wording.penalty(@treaty)}</p>
      if not series.is_at_last_dinner() { <p class="adjournment">{wording.adjournment}</p> }
    </div>
    <div class="annex">
      <Chart dinner={series.game.dinner} survey={Survey(series.game.caps)} treaty={@treaty}/>
      <p>"Annex A: the border, as it fell"</p>
      if series.is_match() {
        <Ledger standings={@standings}/>
        <p>"Annex B: the standings"</p>
      }
      <div class="signatures">
        for family in Family.all {
          <Signature
            family={family}
            signer={series.signed_by().for_family(family)}
            has_won={@treaty.winner() == family}
          />
        }
      </div>
    </div>
  </div>
}

view Proclamation(standings: Standings) {
  <div
    class="proclamation"
    class.town={standings.leader() == Family.town}
    class.country={standings.leader() == Family.country}
  >
    <span class="seal">
      <Icon name={if standings.leader() is none { icons.scale } else { icons.crown }}/>
    </span>
    <p>{wording.summons}</p>
    <h3>{wording.match_outcome(standings)}</h3>
    <p>{wording.decree(standings)}</p>
  </div>
}

view Provision(index: Int, article: Article, treaty: Treaty) {
  <div class="article {verdict_class(article.verdict)}">
    <h3>"{wording.numeral(index)}. {wording.heading(article.verdict, treaty)}"</h3>
    <ul>
      for dish in article.dishes {
        <li><Thumbnail dish={dish}/>{wording.entry(treaty.clause(dish))}</li>
      }
    </ul>
    <p>{wording.provision(article)}</p>
  </div>
}

view Signature(family: Family, signer: Text?, has_won: Bool) {
  <div class="signature {family.name}">
    <svg viewBox="-36 -36 72 72" aria-hidden="true"><CapFace family={family}/></svg>
    if signer is some(name) {
      <span class="named"><bdi>{name}</bdi>{wording.on_behalf_of(family)}</span>
    } else {
      <span>{family.label}</span>
    }
    <small>
      if has_won { "with some smugness" } else { "under protest" }
    </small>
  </div>
}

view CopyButton(series: Series) {
  var label = "Copy the text"

  action copy_text() {
    restart if running

    is_copied = await Clipboard.write(wording.transcript(series))
    @label = if is_copied { "Copied" } else { "Couldn’t copy" }
    await sleep(3s)
    @label = "Copy the text"
  }

  <button class="ghost" aria-live="polite" on.click={copy_text()}>
    <Icon name={icons.clipboard}/>{@label}
  </button>
}
