// Ticking verses for a batch, in a writer's list or on an editor's desk.
import icons { Icon }
import ../../share/batch { largest_batch }

// `shown` are those on the screen that can be ticked, and `children` is the button that acts on the
// ticks.
pub view TickBar<T: Equal + Copy + Owned>(
  ticks: List<T>,
  shown: List<T>,
  children: view(),
  on.change: List<T>,
) {
  live with_all = with_ticks(ticks, shown)

  <div class="row tick-bar">
    <button disabled={@with_all == ticks} on.click={on.change(@with_all)}>
      <Icon name={icons.list_checks}/>
      "Tick all"
    </button>
    if not ticks.is_empty() {
      <button class="ghost" on.click={on.change([])}>"Clear"</button>
    }
    <span class="end">children()</span>
    if ticks.size >= largest_batch {
      <small class="muted" role="status">
        "A batch can't have more than {largest_batch} verses."
      </small>
    }
  </div>
}

pub view Tick<T: Equal + Copy + Owned>(ticks: List<T>, item: T, title: Str, on.change: List<T>) {
  <label class="tick">
    <input
      type="checkbox"
      aria-label="Tick {title}"
      checked={ticks.has(item)}
      disabled={ticks.size >= largest_batch and not ticks.has(item)}
      on.change={on.change(
        if checked { with_ticks(ticks, [copy item]) } else { ticks.filter(it => it != item) }
      )}
    />
  </label>
}

fn with_ticks<T: Equal + Copy + Owned>(ticks: [T], more: [T]) -> List<T> {
  var all = ticks + more.filter(it => not ticks.has(it))
  all.truncate(largest_batch)
  all
}

expect with_ticks([3, 1], [1, 2]) == [3, 1, 2]
expect with_ticks([99], List.filled_by(60, i => i)) == [99] + List.filled_by(49, i => i)
