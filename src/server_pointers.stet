// Keeps where each person is pointing. Whether a pointer is still on its text is for each viewer to
// judge.
part of server

// A pointer goes out after this long, since the text under it may have been drawn over.
const pointer_time = 1m

data LitPointer { spot: Spot, until: MonotonicTime }

fn Server.light_pointer(edit self, name: Str, pointed: Spot) {
  @pointers[name] = LitPointer { spot: pointed, until: Clock.monotonic() + pointer_time }
}

fn Server.clear_pointer(edit self, name: Str) { _ = @pointers.swap_remove(name) }

fn Server.clear_old_pointers(edit self, now: MonotonicTime) {
  @pointers.retain((_, pointer) => now < pointer.until)
}

// Call this just before a resize, to note what each pointer's line has on it by then.
fn Server.refresh_pointers(edit self) {
  for _, edit pointer in @pointers {
    pointer.spot.refresh(@resizes, spot.text_of(@pane, pointer.spot.line))
  }
}
