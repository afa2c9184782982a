// Lets a task answer what happens on a trip. One that runs while a trip is under way, and waits
// here, hears only of changes, and not of whatever a kept trip has brought with it.

// Waits for a value to change, and returns what it has become.
pub fn next_change<T: Equal + Owned>(value: fn() -> T) -> T {
  earlier = value()
  await until value() != earlier
  value()
}
