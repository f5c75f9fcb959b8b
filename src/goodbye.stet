// Why the server closes a connection. The words are what its viewer prints, and what the log says
// of a session's end.
import time

pub type Goodbye =
  | detached  // This is the only one that its viewer has asked for.
  | attached_elsewhere
  | bad_message
  | message_out_of_order
  | program_exited(code: Int)
  | program_killed(signal: Int)
  | stopped
  | stopped_by_force(waited: time.Seconds)

pub fn Goodbye.text(self) -> Text {
  match self {
    :detached => "you left the session, which is still running"
    :attached_elsewhere => "you attached from somewhere else"
    :bad_message => "the server got a bad message"
    :message_out_of_order => "the server got a message out of order"
    :program_exited(code) => "the program exited with code {code}"
    :program_killed(signal) => "the program was killed by signal {signal}"
    :stopped => "the session was stopped"
    :stopped_by_force(waited) =>
      "the session was stopped, and its program was killed since it hadn't ended in {waited}"
  }
}
