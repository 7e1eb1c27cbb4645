// What a watcher tells its debugger: the failures and the reports, with their wording.

import ./value { Value }

// A watcher numbers its paths from 1, and never uses a number again.
pub type PathId = distinct Int

// Covering the active paths, along with any that was asked for, takes at least `needed` watches.
// `slots` doesn't count those that are set aside.
pub data NoRoom { needed: i128, slots: Size }

NoRoom is Shown {
  fn text(self) -> Text {
    "it takes at least {watch_count(@needed)}, and the machine has {@slots}"
  }
}

// A target has more bytes, padding included, than the watcher's `max_target_size`.
pub data TooLarge { size: Size, limit: Size }

TooLarge is Shown {
  fn text(self) -> Text {
    "it has {@size} bytes, and the watcher's max_target_size is {@limit}"
  }
}

// The debugger asked to set aside more watches than the machine has in all.
pub data TooMany { count: Size, total: Size }

TooMany is Shown {
  fn text(self) -> Text {
    "can't set aside {@count} of the machine's {watch_count(@total)}"
  }
}

fn watch_count(count: i128) -> Text {
  if count == 1 { "1 watch" } else { "{count} watches" }
}

pub data UnknownPath { id: PathId }

UnknownPath is Shown {
  fn text(self) -> Text { "there's no path {Int(@id)}" }
}

pub data Change { id: PathId, path: Text, before: Value, after: Value }

// A path has moved to where the watches can't cover it, and isn't watched until it's resumed.
pub data Suspension { id: PathId, path: Text, reason: NoRoom }

// A write or a refresh has left a path stepped for this `reason`, or if there's none, has put it
// back on the watches.
pub data Notice { id: PathId, path: Text, reason: NoRoom? }

pub type Report = changed(Change) | suspended(Suspension) | notice(Notice)

Change is Shown {
  fn text(self) -> Text { "{@path} changed from {@before} to {@after}" }
}

Report is Shown {
  fn text(self) -> Text {
    match self {
      :changed(change) => "{change}"
      :suspended(suspension) => "{suspension.path} is no longer watched: {suspension.reason}"
      :notice(notice) => match notice.reason {
        some(reason) => "{notice.path} needs stepping: {reason}"
        none => "{notice.path} no longer needs stepping"
      }
    }
  }
}
