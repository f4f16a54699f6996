// The server's last answer about an editor's desk, and which of its offers may still be shown.
import ../../src/desk { OnDesk }

const check_interval = 1s

pub helper timed_desk() {
  pub live answer = Server.desk.offers()
  pub live offers = @answer?.offers else []

  // How old the answer will be at the next check, so that no verse is dropped late.
  var age = check_interval

  // The monotonic clock may stop while a device sleeps, and the other can be set back.
  task count_age {
    restart on @answer

    (heard, heard_at) = (Clock.monotonic(), Clock.now())
    loop {
      @age = max(Clock.monotonic() - heard, Clock.now() - heard_at) + check_interval
      await sleep(check_interval)
    }
  }

  // Nothing about an offer may be shown unless this is true.
  pub fn is_current(item: OnDesk) -> Bool { @age <= item.show_for }

  pub live current_turns = @offers.filter(item => is_current(item)).map(item => TurnId(item))
}

// One turn with one verse. A second look has another id, so no tick or open question carries over
// to it.
pub data TurnId { verse_id: Text, earlier_looks: Int }

pub fn TurnId.new(item: OnDesk) -> TurnId {
  TurnId { verse_id: item.offer.id, earlier_looks: item.offer.earlier_looks }
}
