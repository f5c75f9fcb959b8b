// What somebody is told of things that have just happened to them, and how long that stays. It uses
// no ports.
import ./protocol { Refusal }

pub type Notice =
  | refused(Refusal)
  | not_typed  // They pressed a key without holding the keyboard.
  | went_idle

pub fn Notice.text(self) -> Text {
  match self {
    :refused(refusal) => explain(refusal)
    :not_typed => "You didn't have the keyboard, so that wasn't typed."
    :went_idle => "You were idle while somebody was waiting, so the keyboard moved on."
  }
}

table explain(refusal: Refusal) -> Str {
  :late_keys          => "Your turn had ended, so what you typed was discarded."
  :guarded            => "Somebody else's line was open, so some of your keys were refused."
  :log_failed         => "The session log can't be written, so what you typed was discarded."
  :not_holder         => "You can only pass during your turn."
  :nobody_waiting     => "Nobody is waiting, so you still have the keyboard."
  :choice_out_of_turn => "That wasn't during your turn, so nothing was changed."
  :choice_not_logged  => "The session log can't be written, so nothing was changed."
  :no_guard           => "No line is being guarded, so there's nothing to continue or set aside."
  :unknown_line       => "That line's text isn't known, so it can't be set aside. Ctrl-C cancels it."
  :alternate_screen   => "A line can't be brought back in a full-screen program."
  :line_open          => "A line can't be brought back while another is open."
  :nothing_kept       => "No line is being kept for you."
}

// Whether it's out of date once anybody's turn begins.
fn Notice.is_about_turn(self) -> Bool {
  self is :not_typed | :refused(:late_keys | :log_failed | :not_holder | :nobody_waiting)
}

// Word that the guard refused some keys mustn't be missed. So no other notice takes its place, and
// nothing takes it away until it has been drawn.
fn Notice.is_from_guard(self) -> Bool { self is :refused(:guarded) }

data Posted { notice: Notice, is_drawn: Bool = false }

pub type Notices { posted: List<Posted> = [] }

pub fn Notices.new() -> Notices { Notices {} }

pub fn Notices.post(edit self, notice: Notice) {
  @posted.retain(earlier => earlier.notice.is_from_guard() != notice.is_from_guard())
  @posted.push(Posted { notice })
}

pub fn Notices.note_drawn(edit self) {
  for edit posted in @posted { posted.is_drawn = true }
}

// Call this at this person's every key, and when their turn begins.
pub fn Notices.dismiss(edit self) {
  @posted.retain(posted => posted.notice.is_from_guard() and not posted.is_drawn)
}

// Call this when anybody's turn begins.
pub fn Notices.note_new_turn(edit self) {
  @posted.retain(posted => not posted.notice.is_about_turn())
}

pub fn Notices.has_refused_keys(self) -> Bool {
  @posted.any(posted => posted.notice.is_from_guard())
}

// Returns the latest notice, apart from word of refused keys.
pub fn Notices.latest(self) -> Notice? {
  @posted.first_where(posted => not posted.notice.is_from_guard())?.notice
}
