// What the page tells the player about how she's getting on.
import ./body { Pose }
import ./trip { Trip }
import ./trouble { Trouble }
import ./vector { Vector }

pub fn posture(pose: Pose) -> Str {
  facing = pose.facing()
  if pose.twist > 0.0 { return "rolling over" }
  if facing.y > 0.5 { return "on her front" }
  if facing.y < -0.5 { return "on her back" }
  if facing.x > 0.0 { "facing right" } else { "facing left" }
}

pub fn whereabouts(trip: Trip) -> Text {
  meters = trip.caver.pose().helmet / 100.0
  "The caver is {meters.x.to_fixed(1)} m east of the entrance and {meters.y.to_fixed(1)} m down."
}

pub type Tip = first_steps | root_near | snagged | too_tight | trouble(Trouble)

pub table words(tip: Tip) -> Str {
  :first_steps               => "Press and hold ahead of her helmet to crawl. Point behind her to back out."
  :root_near                 => "Mind that root. Keep the pointer close, or hold Shift, to ease her bag over it."
  :snagged                   => "Her bag has snagged. Back up until her boots can kick it free."
  :too_tight                 => "That's too tight even with empty lungs. Back out, and try another way."
  :trouble(:chest_too_thick) => "Too tight for her chest. Breathe out, and keep going!"
  :trouble(:out_of_breath)   => "Out of breath, with no room to take another. Back out and try again."
  :trouble(:held_at_corner)  => "Her back won't arch that far. Back out to somewhere roomy, and roll over."
  :trouble(:no_room_to_roll) => "No room for her shoulders. Find a wider, straighter place to roll."
  :trouble(:rock_ahead)      => "That's solid rock. Steer round it, or back out."
}

pub fn Tip.is_urgent(self) -> Bool {
  self is not :first_steps | :root_near | :trouble(:rock_ahead)
}

// Her helmet stops well within this distance of the middle of a slot.
const slot_reach = 70.0

pub fn tip(trip: Trip) -> Tip? {
  // At the slot there's just one tip, whatever her lungs or her bag are doing, and it's only there.
  claim (result == :too_tight)
    == (trip.hollow.slot is some(slot) and slot.distance_to(trip.caver.pose().helmet) < 70.0)

  claim if result == :trouble(:held_at_corner) { trip.trouble() == :held_at_corner }

  if trip.hollow.slot is some(slot) and slot.distance_to(trip.caver.pose().helmet) < slot_reach {
    return :too_tight
  }

  if trip.bag.snagged_on is not none { return :snagged }
  if trip.trouble() is some(trouble) { return :trouble(trouble) }
  if trip.hollow.roots.any(root => threatens(root, trip)) { return :root_near }
  if trip.caver.odometer < 80.0 { :first_steps } else { none }
}

fn threatens(root: Vector, trip: Trip) -> Bool {
  not trip.bag.snapped_roots.has(root)
    and trip.caver.pose().parts().any(part => part.center.distance_to(root) < 100.0)
}

// A time such as 2:05.
pub fn clock(seconds: Int) -> Text { "{seconds / 60}:{(seconds % 60).zero_pad(2)}" }

expect clock(125) == "2:05"
