// What an audit says about one write.
import ./fates { Fate }
import ./history { Position, Write }

pub data Entry {
  position: Position,
  write: Write,
  logged_fate: Fate,  // By the logs alone.
  fate: Fate,         // By the logs and the lookups.
  was_found: Bool?,   // Just what was answered about this write, with nothing inferred.
  is_resent: Bool,
}

// What the staff may still have to do about a write.
pub type Duty = resend | look_up | check_for_duplicate

pub fn Entry.duty(self) -> Duty? {
  // Nobody is asked to send a write for a second time, or one that's known to have survived.
  claim if @is_resent or @fate is :surviving { result is not :resend | :look_up }

  if @is_resent {
    return if @fate is :stranded { none } else { :check_for_duplicate }
  }

  if not @write.is_acknowledged { return none }
  match @fate {
    :stranded => :resend
    :undetermined(_) => :look_up
    :surviving => none
  }
}
