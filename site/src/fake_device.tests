// A device whose files and clock a test can upset. All of the test's tabs share it.
import ./device { TripFiles, WallClock }
import ./rules/caves { CaveNumber }
import ./rules/fixtures { files_of }
import ./rules/keepsake { head_key }
import ./rules/trip { Trip }

// `unreadable` lists the files, but won't give their contents.
pub type Fault = silent | refusing | unreadable | one_failed_read

pub port Faults {
  set(fault: Fault?)
  go_silent_after(calls: Int)
  move_clock(by: Duration)
  stored() readonly -> Map<Text, List<u8>>
}

pub shared type FaultyDevice {
  pub files: Map<Text, List<u8>> = Map(),
  pub fault: Fault? = none,
  pub calls_to_silence: Int? = none,
  pub clock_error: Duration = 0s,
}

pub FaultyDevice is Faults {
  fn set(edit self, fault: Fault?) { @fault = fault }
  fn go_silent_after(edit self, calls: Int) { @calls_to_silence = calls }
  fn move_clock(edit self, by: Duration) { @clock_error += by }
  fn stored(self) -> Map<Text, List<u8>> { @files }
}

pub FaultyDevice is WallClock {
  fn now(self) -> Moment { Clock.now() + @clock_error }
}

// A call that's answered with :timed_out goes on waiting, and is tried again later.
pub FaultyDevice is TripFiles {
  fn keys(edit self) -> TripFiles.keys {
    if @is_silent() { return :timed_out }
    if @fails_to_read() { :refused } else { :listed(@files.keys()) }
  }

  fn get(edit self, key: Str) -> TripFiles.get {
    if @is_silent() { return :timed_out }
    if @fails_to_read() { return :refused }
    contents = @files.get(key) else return :missing
    if @fault == :unreadable { :refused } else { :found(contents) }
  }

  fn get_all(edit self) -> TripFiles.get_all {
    if @is_silent() { return :timed_out }
    if @fails_to_read() { return :refused }
    var found = Map<Text, List<u8>?>()
    for key, contents in @files {
      found[key] = if @fault == :unreadable { none } else { contents }
    }

    :found(found)
  }

  fn put(edit self, key: Str, contents: [u8]) -> TripFiles.put {
    if @is_silent() { return :timed_out }
    if @fault == :refusing { return :refused }
    @files[key] = contents
    :done
  }

  fn remove(edit self, key: Str) -> TripFiles.remove {
    if @is_silent() { return :timed_out }
    if @fault == :refusing { return :refused }
    _ = @files.swap_remove(key)
    :done
  }
}

fn FaultyDevice.is_silent(edit self) -> Bool {
  if @calls_to_silence.take() is some(calls) {
    if calls == 0 { @fault = :silent } else { @calls_to_silence = calls - 1 }
  }

  @fault == :silent
}

fn FaultyDevice.fails_to_read(edit self) -> Bool {
  if @fault != :one_failed_read { return @fault == :refusing }
  @fault = none
  true
}

// Keeps a trip that's made by the test, as a page that has since been closed would have.
pub fn leave_on_device(trip: Trip) {
  for key, contents in files_of(trip, WallClock.now() - 1s) {
    expect TripFiles.put(key, contents) is :done
  }
}

pub fn stored_cave() -> CaveNumber? {
  keepsake.read_head(try Faults.stored().get(head_key))?.trip.number
}
