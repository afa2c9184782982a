// What the keeper needs of the device. These are ports so that a test can make the browser's files
// fail or go silent, and can change the clock.
import ./rules/keepsake

// A tab's calls happen in the order that they were made, even if their caller has been stopped.
pub port TripFiles {
  keys() within forever -> listed(List<Text>) | refused
  get(key: Str) within forever -> found(List<u8>) | missing | refused

  // They're all as they were at one moment. It has none for a file that the browser wouldn't read.
  get_all() within forever -> found(Map<Text, List<u8>?>) | refused
  put(key: Str, contents: [u8]) keeps within forever -> done | refused
  remove(key: Str) keeps within forever -> done | refused
}

pub port WallClock {
  now() -> Moment
}

pub data Browser {}

// The logbook is among the texts in storage, and this reaches only the files.
pub Browser is TripFiles {
  fn keys(self) -> TripFiles.keys {
    claim never uses Storage except [Storage.files]

    files = await Storage.files(keepsake.folder) else return :refused
    :listed(files.map(((key, _)) => key))
  }

  fn get(self, key: Str) -> TripFiles.get {
    claim never uses Storage except [Storage.get_file]

    match await Storage.get_file(key) {
      :found(file) => :found(await Files.read_bytes(file) else return :refused)
      :missing => :missing
      :failed(_) => :refused
    }
  }

  fn get_all(self) -> TripFiles.get_all {
    claim never uses Storage except [Storage.files]

    files = await Storage.files(keepsake.folder) else return :refused
    contents = await all_of(files, ((key, file)) => (copy key, await Files.read_bytes(file)))
    :found(Map.of(contents, it => it))
  }

  fn put(self, key: Str, contents: [u8]) -> TripFiles.put {
    claim never uses Storage except [Storage.set_file]

    file = Files.from_bytes("trip", "application/octet-stream", contents)
    if await Storage.set_file(key, file) { :done } else { :refused }
  }

  fn remove(self, key: Str) -> TripFiles.remove {
    claim never uses Storage except [Storage.set_file]

    if await Storage.set_file(key, none) { :done } else { :refused }
  }
}

pub Browser is WallClock {
  fn now(self) -> Moment { Clock.now() }
}
