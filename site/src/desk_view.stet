// An editor's first screen: the verses that are on offer to their publisher.
import icons
import ./desk_ticks { desk_ticks }
import ./offer_card { OfferCard }
import ./parts { Empty }
import ./pass_dialog { PassSeveral }
import ./ticking { Tick, TickBar }
import ./timed_desk { TurnId, timed_desk }
import ./wording

pub view DeskView(publisher: Str) {
  live desk = timed_desk()
  live ticks = desk_ticks(@desk)

  <title>"On offer"</title>
  <header>
    <hgroup>
      <h1>"On offer to {publisher}"</h1>
      <p>"No other publisher can see these while they're with you."</p>
    </hgroup>
  </header>
  if @desk.answer is some(answer) {
    if answer.offers.is_empty() {
      <Empty icon={icons.inbox} title="Nothing to read just now">
        <p>"When it's your turn with a verse, it will be here, and we'll email you."</p>
      </Empty>
    } else if @desk.current_turns.is_empty() {
      <Empty icon={icons.refresh_cw} title="Checking what's still on offer">
        <p>"A turn may have ended, so offers are hidden until this page can reach the studio."</p>
      </Empty>
    } else {
      <PassBar desk={@desk} ticks={@ticks}/>
    }
    <div class="offers">
      for item in answer.offers key TurnId(item) {
        <OfferCard item={item} now={answer.now} is_current={@desk.is_current(item)}>
          <Tick
            ticks={@ticks.shown}
            item={TurnId(item)}
            title={item.offer.title}
            on.change={@ticks.set(value)}
          />
        </OfferCard>
      }
    </div>
  }
  if @ticks.is_passing {
    <PassSeveral
      desk={@desk}
      items={@ticks.offers}
      on.passed={@ticks.clear()}
      on.close={@ticks.stop_passing()}
    />
  }
}

view PassBar(desk: timed_desk, ticks: desk_ticks) {
  <TickBar ticks={ticks.shown} shown={desk.current_turns} on.change={ticks.set(value)}>
    <button disabled={ticks.shown.is_empty()} on.click={ticks.start_passing()}>
      if ticks.shown.is_empty() {
        "Pass on several…"
      } else {
        "Pass on {wording.verses(ticks.shown.size)}…"
      }
    </button>
  </TickBar>
}
