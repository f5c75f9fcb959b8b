// Pointing at a line, which also scrolls this person's view back to keep that line in sight.
// Lines go by the server's numbers, so a pointer stays on its text as the screen scrolls.
part of seat

// `top` is the first line in view.
data Pointing { line: Int, top: Int }

fn Seat.live_top(self) -> Int { @first_line + @pane.lines_scrolled }

fn Seat.oldest_line(self) -> Int { @live_top() - @pane.scrollback_size() }

fn Seat.view_top(self) -> Int {
  :pointing(pointing) = @mode else return @live_top()
  pointing.top.clamp(@oldest_line(), @live_top())
}

fn Seat.start_pointing(edit self) {
  own = @status.pointers.first_where(pointer => pointer.name == @name)?.line
  cursor_row = @pane.frame(0).cursor.map(cursor => cursor.1) else @pane.rows - 1
  @point_at(own else @live_top() + cursor_row)
}

fn Seat.point_at(edit self, wanted: Int) {
  claim @outbox.size == old @outbox.size + 1 and @outbox.last() is some(:point(_))
  claim @outbox[..old @outbox.size] == old @outbox

  line = wanted.clamp(@oldest_line(), @live_top() + @pane.rows - 1)
  @mode = :pointing(Pointing { line, top: @view_top().clamp(line - @pane.rows + 1, line) })
  @outbox.push(:point(line))
}

fn Seat.move_pointer(edit self, line: Int, event: tui.Event) {
  :key(key, _) = event else return
  match key {
    :up | :char('k') => @point_at(line - 1)
    :down | :char('j') => @point_at(line + 1)
    :page_up => @point_at(line - @pane.rows)
    :page_down => @point_at(line + @pane.rows)
    :tab => {
      others = @other_pointers().map(pointer => pointer.line)
      nearest_above = others.filter(other => other < line).max()
      if (nearest_above else others.max()) is some(other) { @point_at(other) }
    }
    :enter => {
      @point_at(line)  // The server may have put the pointer out while it stood still.
      @mode = :normal
    }
    :escape | :char('q') => {
      @mode = :normal
      @outbox.push(:point(none))
    }
    else => if is_menu_key(event) { @mode = :menu }
  }
}

fn Seat.other_pointers(self) -> List<Pointer> {
  @status.pointers.filter(pointer => pointer.name != @name)
}

const pointed_style = tui.Style { color: :numbered(16), background: :numbered(229) }
const pointer_style = tui.Style { color: :numbered(16), background: :numbered(220), bold: true }

fn Seat.draw_pointers(self, edit screen: tui.Frame) {
  // This person's own pointer moves at once, without waiting for the server.
  pointers = if @mode is :pointing(own) {
    @other_pointers() + [Pointer { name: @name, line: own.line }]
  } else {
    @status.pointers
  }

  if pointers.is_empty() { return }
  top = @view_top()
  for row, runs in screen.runs() {
    names = pointers.filter(pointer => pointer.line == top + row).map(pointer => pointer.name)
    if names.is_empty() { continue }
    text = runs.map(run => run.text).join("").trim_end()
    tag = " < {@labels(names)} "
    screen.put(0, row, " ".repeat(screen.columns), pointed_style)
    screen.put(0, row, text, pointed_style)
    tag_column = min(tui.display_width(text) + 1, screen.columns - tui.display_width(tag))
    screen.put(tag_column, row, tag, pointer_style)
  }
}

// Returns somebody who's pointing at a line that has scrolled out of view.
fn Seat.pointer_above(self) -> Text? {
  @other_pointers().first_where(pointer => @oldest_line() <= pointer.line < @view_top())?.name
}
