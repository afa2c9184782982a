// Removes a kept trip's files.
import ./device { TripFiles }
import ./patience { in_time }
import ./rules/keepsake { head_key }
import ./turns

// Removes the trip that she has gone home from, and returns false if that has to be tried again.
// What has been played since, in another tab, stays.
pub fn remove_trip() -> Bool {
  claim never uses Storage except [TripFiles, Storage.get]

  :listed(keys) = await TripFiles.keys() else return false
  if not keys.has(head_key) { return true }
  :found(file) = await TripFiles.get(head_key) else return false
  if keepsake.read_head(file) is some(head) and not turns.may_replace(head.played_at) {
    // If it's still this trip's head, the other tab has yet to replace it.
    return head.played_at != turns.played_at()
  }

  if await TripFiles.remove(head_key) is not :done { return false }
  _ = await remove_files(keys.filter(key => key != head_key))
  true
}

// Returns false if the browser went silent. They go one at a time, since a long trail's would hold
// up every other call for so long that it seemed to have.
pub fn remove_files(keys: [Text]) -> Bool {
  for key in keys {
    answer = await in_time(patience.for_each_call, () => await TripFiles.remove(key))
    if answer is none { return false }
  }

  true
}
