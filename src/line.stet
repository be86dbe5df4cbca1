// Waits in line for the lock on a folder.
//
// A lock can only be tried again and again. With `io.lock`, newcomers try most often, so in a crowd
// they take most of the processor and keep out those who have waited longest. Here each waiter has
// a place, which is a locked file in the folder, and sleeps until those ahead may have had their
// turns. The line only sets the order: it's still the lock that keeps others out.
import io
import tasks

const place_suffix = ".waiting"

// This is about as long as a command holds a lock for.
const pause_per_place = 3ms

// The longest that the first in line waits between tries.
const max_front_pause = 16ms

// A waiter passes those ahead, who may be suspended, once it has found the lock free this many
// times and none of them has moved. That takes a tenth of a second or more. The first one loses its
// place.
const max_times_free = 48

const warning_wait = 10s

pub fn lock(folder: io.Folder) -> io.Lock {
  ahead = folder.list_names().into_filtered(name => name.ends_with(place_suffix))
  if ahead.is_empty() and try_lock(folder, 0s) is some(free) { return free }

  // These names are listed in order of arrival.
  own = "{Clock.now().micros().zero_pad(20)}-{Random.below(1 << 40)}{place_suffix}"
  place = folder.create_new(own, replacing: none)
  place.lock()
  held = wait_behind(folder, ahead)
  folder.remove(own, durable: false)
  held
}

fn wait_behind(folder: io.Folder, ahead: [Text]) -> io.Lock {
  start = Clock.monotonic()
  var left = ahead, last_moved = start, times_free = 0, has_warned = false
  loop {
    gone = left.find_where(name => not clear_if_gone(folder, name)) else left.size
    now = Clock.monotonic()
    if gone > 0 { (left, last_moved, times_free) = (left[gone..], now, 0) }

    if (left.is_empty() or gone == 0) and try_lock(folder, 0s) is some(held) {
      if left.is_empty() { return held }

      times_free += 1
      if times_free == max_times_free {
        folder.remove(left[0], durable: false)
        return held
      }
    }

    if now - start >= warning_wait and not has_warned {
      Log.line("waiting for the lock on {folder.name}/, which another command has")
      has_warned = true
    }

    var pause = pause_for(left.size, now - last_moved)
    if times_free > 0 { pause = min(pause, max_front_pause) }
    if tasks.sleep(pause) is not :woke { fail folder.error("", :canceled) }
  }
}

fn pause_for(count_ahead: Int, time_unmoved: Duration) -> Duration {
  at_front = max(1ms, min(time_unmoved / 16, max_front_pause))
  max(at_front, pause_per_place * (count_ahead - 1))
}

// Returns whether the waiter has gone. If it was killed, this removes its place.
fn clear_if_gone(folder: io.Folder, name: Str) -> Bool {
  place = folder.open(name) catch io.Error { reason: :missing, .. } { return true }
  place.lock(0s, shared: true) catch io.Error { reason: :busy, .. } { return false }
  folder.remove(name, durable: false)
  true
}

// Takes no place in the line. Returns none if others held the lock for all of `wait`.
pub fn try_lock(folder: io.Folder, wait: Duration) -> io.Lock? {
  folder.lock(wait) catch io.Error { reason: :busy, .. } { return none }
}
