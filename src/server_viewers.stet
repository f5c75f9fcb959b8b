// The viewers' connections: taking them on, reading from them, writing to them and closing them.
part of server

type Viewer {
  inbox: Inbox,
  person: Person? = none,   // It's none until they've said hello.
  is_behind: Bool = false,  // They've missed a message, and get a snapshot once they catch up.
}

data Person { name: Name, room: ScreenSize }

fn Server.accept(edit self, take connection: net.Conn) {
  if folder.is_same_user(connection) and @peers.add(:viewer(@next_id), connection) {
    @viewers[@next_id] = Viewer { inbox: Inbox.new() }
    @next_id += 1
  }
}

fn Server.receive(edit self, id: Int, bytes: [u8]) {
  // A connection's bytes go into no inbox but its own.
  claim every other, viewer in @viewers {
    other == id
      or ((old @viewers).get(other) is some(before) and identical(viewer.inbox, before.inbox))
  }

  if edit @viewers.get(id) is some(viewer) { viewer.inbox.push(bytes) }
  if @viewers.get(id)?.person is some(person) { @hear_from(person.name) }
  loop {
    next = @next_message(id) catch _ { return @dismiss(id, :bad_message) }
    @handle_message(id, next else return)
  }
}

fn Server.next_message(edit self, id: Int) -> ToServer? {
  claim before Inbox.next<ToServer>(inbox) {
    (old @viewers).get(id) is some(viewer) and identical(inbox, viewer.inbox)
  }

  claim if succeeds and result is not none {
    last Inbox.next<ToServer> returned next and next == result
  }

  edit viewer = @viewers.get(id) else return none
  viewer.inbox.next<ToServer>()
}

// A name has one connection. The newer one wins, since the older may be a link that has silently
// died.
fn Server.welcome(edit self, id: Int, person: Person) {
  claim @name_of(id) == person.name
  claim every other, viewer in @viewers {
    (old @viewers).get(other) is some(before)
      and identical(viewer.inbox, before.inbox)
      and (other == id or viewer.person == before.person)
  }

  ids = @viewers.keys()
  for at, other in ids {
    invariant only_loses_viewers(old self, self)
    invariant every done in ids[..at] { @name_of(done) != person.name }

    if @viewers.get(other)?.person?.name == person.name { @dismiss(other, :attached_elsewhere) }
  }

  edit viewer = @viewers.get(id) else panic("only a viewer says hello")
  viewer.person = person
  @note_arrival(person.name)
  @send_everything(id)
}

fn Server.note_arrival(edit self, name: Str) {
  claim only_loses_viewers(old self, self)

  @rotation.reconnect(name)
  @journal.note(:attached, name)
  @fit_screen()
}

// Closes a viewer's connection, after telling them why.
fn Server.dismiss(edit self, id: Int, reason: Goodbye) {
  claim not @viewers.has(id) and only_loses_viewers(old self, self)

  @peers.set_max_unsent(:viewer(id), system.no_limit)
  @resend_if_behind(id)
  @tell(id, :goodbye(reason))
  @remove_viewer(id, :left)
}

fn Server.remove_viewer(edit self, id: Int, how: journal.Event) {
  claim not @viewers.has(id) and only_loses_viewers(old self, self)

  @peers.close(:viewer(id))
  viewer = @viewers.swap_remove(id) else return
  person = viewer.person else return
  has_dropped_already = @links.swap_remove(person.name)?.is_silent == true
  if not has_dropped_already { @note_departure(person.name, how) }
}

fn Server.note_departure(edit self, name: Str, how: journal.Event) {
  claim only_loses_viewers(old self, self)

  @clear_pointer(name)
  @journal.note(how, name)
  @rotation.disconnect(name, Clock.monotonic())
  @fit_screen()
}

// Sends a message that no snapshot would make up for, even to a viewer who's behind.
fn Server.tell(edit self, id: Int, message: ToViewer) {
  @peers.set_max_unsent(:viewer(id), system.no_limit)
  _ = @peers.send(:viewer(id), protocol.encode(message))
  @peers.set_max_unsent(:viewer(id), max_backlog_bytes)
}

fn Server.broadcast(edit self, message: ToViewer) {
  claim only_loses_viewers(old self, self)

  line = protocol.encode(message)
  ids = @viewers.filter_map((id, viewer) => if viewer.person is none { none } else { id })
  for id in ids { @send(id, line) }
}

fn Server.send(edit self, id: Int, messages: Str) {
  claim only_loses_viewers(old self, self)

  edit viewer = @viewers.get(id) else panic("only a viewer is sent anything")
  if not viewer.is_behind {
    viewer.is_behind = @peers.send(:viewer(id), messages) is :full
  }
}

fn Server.resend_if_behind(edit self, id: Int) {
  edit viewer = @viewers.get(id) else return
  if replace(edit viewer.is_behind, false) { @send_everything(id) }
}

// It's one write, or a large snapshot would leave no room for the status, again and again.
fn Server.send_everything(edit self, id: Int) {
  @send(id, protocol.encode(@snapshot()) + protocol.encode(ToViewer.status(@status)))
}
