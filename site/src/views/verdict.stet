// The answer to the page's question, before any of the detail.
import ../rules/study { Study }
import ../state/desk
import ../state/viewer
import ../words/account { caution, headline, no_blow }
import ../words/against { rating_sentence }
import ../words/calendar { duration_text, total_text }
import ../words/holders { holder_sentence }

pub view Verdict() {
  live unrecorded = desk.open.study.timeline.total(:gap)
  live doubt = caution(desk.open.study)
  live rated = if desk.rating is some(rating) {
    rating_sentence(desk.open.study.events, rating)
  } else {
    none
  }

  <section class="verdict">
    <div>
      <p class="shipment">"{desk.open.title} · {desk.open.calendar.period(desk.end)}"</p>
      if desk.open.study.worst() is some(worst) and worst.peak() is some(peak) {
        <h1>{headline(worst)}</h1>
        <p class="finding">
          "The worst event came on {desk.open.calendar.text(worst.time, :minutes)}. Its peak was "
          <strong>{peak.text(:g)}</strong>
          ". "
          if desk.custody.is_stated() { "{holder_sentence(desk.custody, worst)} " }
          <button class="link" on.click={watch_worst()}>"Watch it happen"</button>
        </p>
      } else {
        <h1>"No blow was recorded"</h1>
        <p class="finding">
          {no_blow()}
          if desk.custody.is_stated() and desk.open.study.worst() is some(turn) {
            " The worst event was the {turn.kind.label.lower_ascii()} on {desk.open.calendar.text(turn.time, :minutes)}. "
            {holder_sentence(desk.custody, turn)}
          }
        </p>
      }
      if @rated is some(rated) { <p class="finding rated">{rated}</p> }
      if @doubt is some(doubt) { <p class="finding warning">{doubt}</p> }
      if @unrecorded > 0 {
        <p class="finding warning">
          "The log has nothing for {duration_text(@unrecorded)} of this time."
        </p>
      }
    </div>
    <Totals study={desk.open.study}/>
  </section>
}

fn watch_worst() {
  viewer.start_replay(desk.open.study.ranking.first() else return)
  Window.scroll_into_view("bench")
}

view Totals(study: Study) {
  <dl class="totals">
    <div><dt>"Drops"</dt><dd>{study.count(:drop)}</dd></div>
    <div><dt>"Tips"</dt><dd>{study.count(:tip)}</dd></div>
    <div><dt>"Other blows"</dt><dd>{study.count(:knock) + study.count(:bump)}</dd></div>
    <div><dt>"Riding"</dt><dd>{total_text(study.timeline.total(:ride))}</dd></div>
    <div><dt>"Handled"</dt><dd>{total_text(study.timeline.total(:handling))}</dd></div>
    <div><dt>"Not upright"</dt><dd>{total_text(study.time_not_upright())}</dd></div>
  </dl>
}
