// The server's copy of the shared screen: what the program prints on it, and its size.
part of server

const first_size = ScreenSize { columns: 80, rows: 24 }

fn Server.show_output(edit self, take bytes: List<u8>) {
  @lines.note_output(bytes)
  replies = @pane.push(bytes)
  if not replies.is_empty() and @peers.unsent_bytes(:program) < max_backlog_bytes {
    _ = @peers.send(:program, replies)
  }

  @broadcast(:output(bytes))
}

// Makes the screen as large as every viewer has room for.
fn Server.fit_screen(edit self) {
  rooms = @present().map(person => person.room)
  columns = rooms.map(room => room.columns).min() else return
  rows = rooms.map(room => room.rows).min() else return
  if columns == @pane.columns and rows == @pane.rows { return }

  @refresh_pointers()

  // A new width wraps the lines again, and the alternate screen's are only numbered by their rows.
  @resizes.add(renumbers: columns != @pane.columns or @lines.screen.is_alternate)
  @pane.resize(columns, rows)
  _ = Exec.resize(@terminal, rows, columns)  // It only fails once the terminal has closed.
  @broadcast(@snapshot())
}

fn Server.snapshot(self) -> ToViewer {
  :snapshot(Snapshot {
    size: ScreenSize { columns: @pane.columns, rows: @pane.rows },
    resizes: @resizes,
    top_line: @pane.lines_scrolled,
    bytes: @pane.snapshot(protocol.scrollback_lines),
  })
}
