// What has happened to the scripts. This is the one place that decides what counts as a save.
import io
import unix { ChangeKind }
import ./folder
import ./listing { Listed }

// Either makes a snapshot out of date, but only a save earns a failed step more tries. Otherwise a
// command that sets its script's mode would be run forever.
pub type News =
  | change  // It may be no more than a new mode, owner or hard link.
  | save    // A script was written, touched, added, renamed or removed.

// Returns none unless an event in the folder of scripts is about a script or the whole folder.
pub fn in_event(name: Str, kind: ChangeKind) -> News? {
  if kind is not :watch_ended and not folder.is_script_name(name) { return none }
  if kind is :metadata_changed | :closed_after_write { :change } else { :save }
}

// Returns none if the listings are the same.
pub fn between(before: List<Listed>?, now: List<Listed>?) -> News? {
  if now == before { return none }
  if signs_of_saving(now) == signs_of_saving(before) { :change } else { :save }
}

// The part of a listing that only a save alters. That leaves out `changed`, which a new mode or
// another hard link also moves.
fn signs_of_saving(listing: List<Listed>?) -> List<(Text, io.Stat)>? {
  (try listing).map(entry => (copy entry.name, entry.stat))
}

// Only the events could tell a new mode from a `cp -p`, so without them any change is a save.
pub fn after_lost_events(news: News?) -> News? {
  if news is none { none } else { :save }
}
