// The launch windows, and whether the countdown can meet one.
import ./countdown { Reading }
import ./units { Instant }

// Both ends are included, so a window may be a single instant.
pub data Window { opens: Instant, closes: Instant } where opens <= closes

pub type Windows = List<Window> where every i in 1..it.size { it[i - 1].closes < it[i].opens }

// How much longer the current hold can last. While the count runs, it's about a hold called now.
pub data Margin {
  window: Window,  // The window that liftoff is in, or else the next, or else the last.
  hold_min: Int,   // Any shorter, and liftoff is before that window.
  hold_max: Int,   // Any longer, and liftoff is after it.
  hold_last: Int,  // Any longer, and liftoff is after every window.
}

pub data Outlook {
  is_in_window: Bool,  // Whether the projected liftoff is in a window.
  can_meet: Bool,      // Whether it could be, if the current hold were longer or shorter.
  margin: Margin?,     // There's none if no window can be met, or after liftoff.
}

pub fn assess(windows: Windows, reading: Reading) -> Outlook {
  proved require reading.is_consistent()
  spec earliest = reading.earliest_liftoff

  claim result.is_in_window == is_open(windows, reading.liftoff)
  claim if reading.count < 0 {
    result.can_meet == windows.any(window => earliest <= window.closes)
      and result.can_meet == (result.margin is not none)
  } else {
    result.can_meet == result.is_in_window and result.margin is none
  }

  // A hold of any length that's offered meets a window.
  claim if result.margin is some(margin) {
    windows.has(margin.window)
      and 0 <= margin.hold_min <= margin.hold_max <= margin.hold_last
      and margin.window.opens <= reading.liftoff_after(margin.hold_min)
      and reading.liftoff_after(margin.hold_max) == margin.window.closes
      and windows.any(window => reading.liftoff_after(margin.hold_last) == window.closes)
  }

  // The margins are for the right window, and leave out no length of hold that meets it.
  claim if result.margin is some(margin) {
    is_aimed_at(margin.window, windows, reading.liftoff) and every length: Int {
      (margin.hold_min <= length <= margin.hold_max)
        == (length >= 0
          and margin.window.opens <= reading.liftoff_after(length) <= margin.window.closes)
    }
  }

  // The director is never told to give up while a window can still be met.
  claim if reading.count < 0 {
    every window in windows {
      if window.closes >= earliest {
        result.margin is some(margin)
          and window.closes < reading.liftoff_after(margin.hold_last + 1)
      }
    }
  }

  is_in_window = any_contains(windows, reading.liftoff)
  if reading.count >= 0 {
    return Outlook { is_in_window, can_meet: is_in_window, margin: none }
  }

  margin = find_margin(windows, reading)
  Outlook { is_in_window, can_meet: margin is not none, margin }
}

pub fn any_contains(windows: Windows, liftoff: Int) -> Bool {
  claim result == is_open(windows, liftoff)

  windows.any(window => window.opens <= liftoff <= window.closes)
}

// Aims at the window that the projected liftoff is in, or else the next. If liftoff is after them
// all, a shorter hold may still meet the last.
fn find_margin(windows: Windows, reading: Reading) -> Margin? {
  last = try windows.last()
  if last.closes < reading.earliest_liftoff { return none }
  window = windows.first_where(each => reading.liftoff <= each.closes) else last
  Margin {
    window,
    hold_min: max(longest_hold(reading, window.opens - 1) + 1, 0),
    hold_max: longest_hold(reading, window.closes),
    hold_last: longest_hold(reading, last.closes),
  }
}

// The longest hold that has liftoff no later than `limit`. It's negative if there's no such hold.
fn longest_hold(reading: Reading, limit: Int) -> Int {
  if reading.aim is some(aim) and aim.slack is some(slack) and limit >= aim.at {
    return slack + limit - aim.at
  }

  limit - reading.earliest_liftoff
}

pub spec fn is_open(windows: [Window], instant: Int) -> Bool {
  any i in 0..windows.size { windows[i].opens <= instant <= windows[i].closes }
}

// Whether this is the window that liftoff is in, or else the next one, or else the last.
pub spec fn is_aimed_at(aim: Window, windows: [Window], liftoff: Int) -> Bool {
  windows.has(aim)
    and if is_open(windows, liftoff) {
      aim.opens <= liftoff <= aim.closes
    } else if windows.any(window => liftoff < window.opens) {
      liftoff < aim.opens and not windows.any(window => liftoff < window.opens < aim.opens)
    } else {
      windows.all(window => window.opens <= aim.opens)
    }
}
