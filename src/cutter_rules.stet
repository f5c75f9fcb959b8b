// What a Cutter promises, in terms of what terminals send and not of how it cuts.
part of cutter

spec fn is_stamped_right(bytes: [u8], stamp: Int?, before: Cutter, byte: u8, turn: Int?) -> Bool {
  (bytes == [byte] and stamp == turn)
    or (not before.front.is_empty()
      and (bytes == before.front or bytes == before.front + [byte])
      and stamp == before.began_in)
}

// An arrow, a function key or the like, as xterm sends it: Esc, [ or O, any numbers, and a letter
// or a sign. A paste's opening mark has this form too, and "Esc [ [" begins a longer key.
spec fn is_special_key(sent: [u8]) -> Bool {
  sent.size >= 3
    and sent[0] == 0x1b
    and sent[1] is '[' | 'O'
    and (every i in 2..sent.size - 1 { sent[i] is '0'..='9' | ';' })
    and sent[sent.size - 1] is '@'..='~'
    and sent != "\u{1b}[200~".bytes
    and sent != "\u{1b}[[".bytes
}

// Any bytes at all, from an opening mark to the first closing mark.
spec fn is_marked_paste(sent: [u8]) -> Bool {
  sent.starts_with("\u{1b}[200~")
    and sent.ends_with("\u{1b}[201~")
    and every size in 0..sent.size { not sent[..size].ends_with("\u{1b}[201~") }
}

// The turn in which a byte came, and whether the wait for the next one then ran out.
pub data Arrival { turn: Int?, is_given_up: Bool }

// Gives a cutter one special key or paste. It's only here for its claims.
pub fn cut_one_input(take cutter: Cutter, sent: [u8], arrivals: [Arrival]) -> List<Piece> {
  proved require not cutter.is_mid_input() and arrivals.size == sent.size
  proved require is_special_key(sent) or is_marked_paste(sent)

  // However the turns change as it arrives, it's one piece, of the turn in which it began.
  claim if arrivals.all(arrival => not arrival.is_given_up) {
    result.size == 1
      and result[0].bytes == sent
      and result[0].given == 0
      and result[0].turn == arrivals[0].turn
  }

  // Even if its front is given up on, none of it gets a later turn, and a paste is still a paste.
  claim if sent[1] == '[' {
    result.all(piece => piece.turn == arrivals[0].turn) and result.last()?.bytes == sent
  }

  var pieces = List<Piece>()
  for at, byte in sent {
    invariant if sent[1] == '[' or arrivals[..at].all(arrival => not arrival.is_given_up) {
      pieces.all(piece => piece.turn == arrivals[0].turn)
        and if at == 0 {
          not cutter.is_mid_input()
        } else if at < sent.size {
          cutter.front == sent[..at] and cutter.began_in == arrivals[0].turn
        } else {
          pieces.last()?.bytes == sent
        }
    }

    invariant if arrivals[..at].all(arrival => not arrival.is_given_up) {
      if at < sent.size {
        pieces.is_empty() and (at == 0 or cutter.given == 0)
      } else {
        pieces.size == 1 and pieces[0].given == 0
      }
    }

    proof ends_at_last_byte(sent, at + 1)
    pieces.append(cutter.push(byte, arrivals[at].turn))
    if arrivals[at].is_given_up and cutter.give_up() is some(piece) { pieces.push(piece) }
  }

  pieces
}

proof fn ends_at_last_byte(sent: [u8], size: Int) {
  require is_special_key(sent) or is_marked_paste(sent), 0 < size <= sent.size <= 1 << 48

  claim is_whole(sent[..size]) == (size == sent.size)
}
