// How the server notices that somebody's link has gone silent, and that it's back. A viewer may be
// stuck writing to such a link, so it reports signs of life, and the server times the silence.
part of server

// A working link is silent for 10s at most: 2 before it's checked, 4 for the round trip and 4 in a
// stall. A dead one has to be noticed within 15s, though what was on its way may still arrive.
const silence_limit = 12s

// Without a stall, it's silent for 6s at most.
const stalled_silence = 7s

data Link {
  heard_at: MonotonicTime,
  caught_up_at: MonotonicTime = MonotonicTime.distant_past(),
  is_silent: Bool = false,       // They count as dropped, though they're still connected.
  has_lost_place: Bool = false,  // Their grace period ran out, and they haven't asked again.
}

fn Server.is_silent(self, name: Str) -> Bool { @links.get(name)?.is_silent == true }

// Returns the people who are attached, and don't count as dropped.
fn Server.present(self) -> List<Person> {
  @viewers.filter_map((_, viewer) => viewer.person).filter(person => not @is_silent(person.name))
}

// Everything that a viewer sends follows from something that their terminal did.
fn Server.hear_from(edit self, name: Str) {
  claim not @is_silent(name)

  edit link = @links.get(name) else return
  now = Clock.monotonic()

  // Nobody chooses to leave the keyboard unused while their screen is frozen.
  if now - link.heard_at > stalled_silence { @rotation.reset_idle_count(name) }
  link.heard_at = now
  if replace(edit link.is_silent, false) { @note_arrival(name) }
}

fn Server.note_caught_up(edit self, name: Str) {
  if edit @links.get(name) is some(link) { link.caught_up_at = Clock.monotonic() }
}

// `read_at` is a time by which all that had been sent has been read, so that a server which was
// held up itself blames nobody else.
fn Server.drop_silent_links(edit self, read_at: MonotonicTime) {
  while @first_silent(read_at) is some(name) {
    edit link = @links.get(name) else panic("only a link is found to be silent")
    link.is_silent = true
    @note_departure(name, :dropped)
  }
}

// Returns somebody in the rotation who has yet to be dropped for their silence.
fn Server.first_silent(self, read_at: MonotonicTime) -> Text? {
  // Nobody is found whose link works, and nobody is missed whose link has been dead for 13s.
  claim if result is some(name) {
    @links.get(name) is some(link) and not link.is_silent and read_at - link.heard_at > 10s
  }

  claim if result is none {
    every member in @rotation.members {
      if @links.get(member.name) is some(link) { link.is_silent or read_at - link.heard_at < 13s }
    }
  }

  @rotation.members.first_where(member => {
    @links.get(member.name) is some(link)
      and not link.is_silent
      and read_at - link.heard_at >= silence_limit
  })?.name
}

fn Server.set_lost_place(edit self, name: Str, has_lost_place: Bool) {
  if edit @links.get(name) is some(link) { link.has_lost_place = has_lost_place }
}
