// What became of one stage, which is all that the verdict, the report and the saving go by.
import ./budget { Millis }
import ./countdown { Force }

pub type Exit = exited(code: Int) | killed(signal: Int)

// `left_strays` says that some of the stage's descendants outlived it, and had to be stopped.
pub data Ending { exit: Exit, left_strays: Bool = false }

pub data Outcome {
  name: Text,
  ended_at: Millis,
  ending: Ending?,  // none if it was still there after it was killed
  force: Force,
  received: Int,               // the size of its saved input and what the stage above passed on
  undelivered: List<u8>,       // the last of those, which it never read or didn't handle
  read_ahead: Size? = none,    // how many of those it did read, if its lines were being kept
  was_input_open: Bool,        // its input was never closed
  exited_early: Bool = false,  // its own process was seen gone while its input was open
  was_output_open: Bool,       // something still held its output open when it was gone
}
