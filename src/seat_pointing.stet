// Pointing at a line, which also scrolls this person's view back to keep that line in sight.
// Lines go by the server's numbers, so a pointer stays on its text as the screen scrolls.
part of seat

// `top` is the first line in view.
data Pointing { spot: Spot, top: Int }

fn Seat.live_top(self) -> Int { @first_line + @pane.lines_scrolled }

fn Seat.oldest_line(self) -> Int { @live_top() - @pane.scrollback_size() }

fn Seat.cursor_line(self) -> Int {
  @live_top() + (@pane.frame(0).cursor.map(cursor => cursor.1) else @pane.rows - 1)
}

fn Seat.text_of(self, line: Int) -> Text { spot.text_of(@pane, line - @first_line) }

fn Seat.is_in_place(self, pointed: Spot) -> Bool {
  pointed.is_in_place(@resizes, @text_of(pointed.line))
}

// Returns the line that this person is pointing at, unless a resize has put their pointer out. They
// go on pointing even then, or the keys that they meant for the pointer would be typed.
fn Seat.pointed_line(self) -> Int? {
  :pointing(pointing) = @mode else return none
  if @is_in_place(pointing.spot) { pointing.spot.line } else { none }
}

fn Seat.refresh_pointing(edit self) {
  if edit @mode is :pointing(pointing) {
    pointing.spot.refresh(@resizes, spot.text_of(@pane, pointing.spot.line - @first_line))
  }
}

fn Seat.view_top(self) -> Int {
  :pointing(pointing) = @mode else return @live_top()
  line = @pointed_line() else return @live_top()
  max(pointing.top, line - @pane.rows + 1).clamp(@oldest_line(), @live_top())
}

fn Seat.start_pointing(edit self) {
  own = @pointers().first_where(pointer => pointer.name == @name)?.spot.line
  @point_at(own else @cursor_line())
}

fn Seat.point_at(edit self, wanted: Int) {
  claim @outbox.size == old @outbox.size + 1 and @outbox.last() is some(:point(_))
  claim @outbox[..old @outbox.size] == old @outbox

  line = wanted.clamp(@oldest_line(), @live_top() + @pane.rows - 1)
  pointed = Spot { line, text: @text_of(line), resizes: @resizes.count }
  top = @view_top().clamp(line - @pane.rows + 1, line)
  @mode = :pointing(Pointing { spot: pointed, top })
  @outbox.push(:point(pointed))
}

fn Seat.move_pointer(edit self, event: tui.Event) {
  :key(key, _) = event else return
  line = @pointed_line() else @cursor_line()
  match key {
    :up | :char('k') => @point_at(line - 1)
    :down | :char('j') => @point_at(line + 1)
    :page_up => @point_at(line - @pane.rows)
    :page_down => @point_at(line + @pane.rows)
    :tab => {
      others = @other_pointers().map(pointer => pointer.spot.line)
      nearest_above = others.filter(other => other < line).max()
      if (nearest_above else others.max()) is some(other) { @point_at(other) }
    }
    :enter if @pointed_line() is not none => {
      @point_at(line)  // The server may have put the pointer out while it stood still.
      @mode = :normal
    }
    :enter | :escape | :char('q') => {
      @mode = :normal
      @outbox.push(:point(none))
    }
    else => if is_menu_key(event) { @mode = :menu }
  }
}

// Returns the pointers that are lit. This person's own moves without waiting for the server.
fn Seat.pointers(self) -> List<Pointer> {
  all = if @mode is :pointing(own) {
    @status.pointers.filter(pointer => pointer.name != @name)
      + [Pointer { name: @name, spot: own.spot }]
  } else {
    @status.pointers
  }

  all.filter(pointer => @is_in_place(pointer.spot))
}

fn Seat.other_pointers(self) -> List<Pointer> {
  @pointers().filter(pointer => pointer.name != @name)
}

const pointed_style = tui.Style { color: :numbered(16), background: :numbered(229) }
const pointer_style = tui.Style { color: :numbered(16), background: :numbered(220), bold: true }

fn Seat.draw_pointers(self, edit screen: tui.Frame) {
  pointers = @pointers()
  if pointers.is_empty() { return }
  top = @view_top()
  for row, runs in screen.runs() {
    names = pointers.filter(pointer => pointer.spot.line == top + row).map(pointer => pointer.name)
    if names.is_empty() { continue }
    text = runs.map(run => run.text).join("").trim_end()
    tag = " < {@labels(names)} "
    screen.put(0, row, " ".repeat(screen.columns), pointed_style)
    screen.put(0, row, text, pointed_style)
    tag_column = min(tui.display_width(text) + 1, screen.columns - tui.display_width(tag))
    screen.put(tag_column, row, tag, pointer_style)
  }
}

// Returns somebody who's pointing at a line that has scrolled out of view.
fn Seat.pointer_above(self) -> Text? {
  @other_pointers().first_where(pointer => @oldest_line() <= pointer.spot.line < @view_top())?.name
}
