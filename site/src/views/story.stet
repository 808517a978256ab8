// The event that's nearest the cursor, in words.
import icons { Icon }
import ../state/desk
import ../state/viewer
import ../words/account { evidence, headline }
import ../words/holders { holder_sentence }

pub view Story() {
  position = viewer.selected else return
  event = desk.open.study.events[position]
  count = desk.open.study.events.size

  <section class="story panel kind-{event.kind.name}" aria-label="The nearest event">
    <span class="rank">{desk.open.study.rank_of(position)}</span>
    <div>
      <h2>{headline(event)} " " <small>{desk.open.calendar.text(event.time, :seconds)}</small></h2>
      <p>
        {evidence(event).join(" ")}
        if desk.custody.is_stated() { " {holder_sentence(desk.custody, event)}" }
      </p>
    </div>
    <div class="buttons">
      <button
        class="icon"
        aria-label="Earlier event"
        data-tip="Earlier event"
        disabled={position == 0}
        on.click={viewer.visit(position - 1)}
      >
        <Icon name={icons.chevron_left}/>
      </button>
      <button
        class="primary"
        on.click={if viewer.replay.running { viewer.halt() } else { viewer.start_replay(position) }}
      >
        if viewer.replay.running {
          <Icon name={icons.pause}/>
          "Stop"
        } else {
          <Icon name={icons.play}/>
          "Replay slowly"
        }
      </button>
      <button
        class="icon"
        aria-label="Later event"
        data-tip="Later event"
        disabled={position == count - 1}
        on.click={viewer.visit(position + 1)}
      >
        <Icon name={icons.chevron_right}/>
      </button>
    </div>
  </section>
}
