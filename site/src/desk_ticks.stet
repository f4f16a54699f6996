// The offers that an editor has ticked, to pass on together.
import ./timed_desk { TurnId, timed_desk }

pub helper desk_ticks(desk: timed_desk) {
  var all: List<TurnId> = []
  pub var is_passing = false

  // An offer that isn't current keeps its tick, but that isn't shown or counted.
  pub live shown = @all.filter(it => desk.current_turns.has(it))
  pub live offers = desk.offers.filter(item => @all.has(TurnId(item)))

  task drop_stale_ticks {
    restart on desk.offers

    @all.retain(it => desk.offers.any(item => TurnId(item) == it))
    if @all.is_empty() { @is_passing = false }
  }

  pub fn set(ticks: List<TurnId>) { @all = ticks }

  pub fn start_passing() { (@all, @is_passing) = (@shown, true) }

  pub fn stop_passing() { @is_passing = false }

  pub fn clear() { (@all, @is_passing) = ([], false) }
}
