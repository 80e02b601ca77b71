// The budgeting rule: how the time that's left is divided among the stages that are still running.

// A length of time, or a time since the chain was launched.
pub type Millis = Int where 0 <= it

// The time that's allowed for a killed stage and its descendants to disappear.
pub const kill_time = 250

// What a stage needs, however little input is waiting for it.
pub data Allowance {
  finish: Millis,  // to wrap up once its input has ended
  grace: Millis,   // between being asked to stop and being killed
}

pub fn Allowance.minimum(self) -> Millis { @finish + @grace + kill_time }
