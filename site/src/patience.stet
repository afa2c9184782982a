// How long the page waits for the browser's files, which may never answer.

// This is for each call as a trip is kept or cleared away. A longer wait counts as a refusal.
pub const for_each_call = 5s

// After this, the first screen shows its button without knowing whether a trip is kept.
pub const for_first_look = 5s
pub const for_first_look_after_going_home = 1s

// After this, Go underground says that it can't tell whether a trip is kept.
pub const for_setting_out = 2s

// After this, Carry on gives up.
pub const for_carrying_on = 10s

// A look or a drop that has failed is tried again this often.
pub const between_tries = 1s

// This is none if the browser takes longer to answer, not counting while the page is hidden.
pub fn in_time<T: Owned>(limit: Duration, ask: fn() -> T) -> T? {
  await race(
    () => some(await ask()),
    () => {
      // One long sleep would run out while the page was frozen.
      var waited = 0s
      while waited < limit {
        await sleep(1s)
        if Window.is_visible() { waited += 1s }
      }

      none
    },
  )
}
