// What's keeping her from getting on. The tip, her face and the ring that marks the spot all go by
// this.
import ./caver { Caver }
import ./corner { Attempt }

pub type Trouble = no_room_to_roll | held_at_corner | out_of_breath | rock_ahead | chest_too_thick

// She can feel the others for herself, but a corner feels like any other rock. So it takes her
// attempt at it to tell, which is none if she isn't at a corner the wrong way up.
pub fn of(caver: Caver, attempt: Attempt?) -> Trouble? {
  if caver.has_failed_to_roll() { return :no_room_to_roll }
  if attempt?.is_held == true { return :held_at_corner }
  if caver.is_out_of_breath() { return :out_of_breath }
  if caver.is_against_rock() { return :rock_ahead }
  if caver.is_jammed() and not caver.is_holding_breath() { :chest_too_thick } else { none }
}
