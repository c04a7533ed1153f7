// Taking taps back, and putting them back. The Book keeps those that are left to redo.
part of tally

// Takes back the latest tap, if there is one.
pub fn Tally.undo(edit self) {
  claim never panics
  claim if old @taps.last() is some(last) {
    @taps + [last] == old @taps
      and if last.deed is :mark(mark) {
        sets_stage(old self, self, mark.server, mark.was)
      } else {
        @servers == old @servers
      }
  } else {
    identical(self, old self)
  }

  tap = @taps.last() else return
  if tap.deed is :mark(mark) {
    place = @place_of(mark.server) else panic("every tap's server is in the batch")
    @servers[place].stage = mark.was
  }

  _ = @taps.pop()
}

spec fn after_undo(tally: Tally) -> Tally {
  var earlier = tally
  earlier.undo()
  earlier
}

// Whether the log could go on with these taps, as it could with any that were undone from it.
pub fn Tally.can_replay(self, later: [Tap]) -> Bool {
  log = @taps + later
  for i, tap in later {
    if tap.server() is some(id) and @get(id) is none { return false }
    if not can_follow(log[..@taps.size + i], tap) { return false }
  }

  true
}

// Puts back a tap that was undone, with its own time. It isn't a new start, so it needn't fit.
pub fn Tally.redo(edit self, tap: Tap) {
  proved require @can_replay([tap])

  claim @taps == old @taps + [tap] and after_undo(self) == old self

  if tap.deed is :mark(mark) {
    place = @place_of(mark.server) else panic("every tap's server is in the batch")
    @servers[place].stage = mark.became
  }

  @taps.push(tap)
}

// The page never calls this. It's here for its claims, which are about undoing any number of taps,
// whatever edits came between or after them.
pub fn undo_back_to(earlier: Tally, later: Tally) -> Tally {
  // Tally claims that this is so after any taps and edits.
  proved require later.taps.starts_with(earlier.taps)

  claim result.taps == earlier.taps

  // The edits stay, and each server is back where it stood, or waiting if it's new.
  claim result.servers.size == later.servers.size and every i, server in later.servers {
    result.servers[i] == Server { ..server, stage: earlier.get(server.id)?.stage else :waiting }
  }

  // No server that had been touched by then is missing.
  claim every server in earlier.servers {
    server.stage == :waiting or result.get(server.id)?.stage == server.stage
  }

  var tally = later
  for _ in earlier.taps.size..later.taps.size { tally.undo() }
  tally
}
