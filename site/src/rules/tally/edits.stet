// Edits to the batch. None of them makes or loses a tap.
part of tally

// Two servers with one name would be tapped in mistake for each other.
pub fn Tally.is_name_taken(self, name: Str, except_by: Int? = none) -> Bool {
  claim result == any server in @servers {
    server.id != except_by and unicode.name_key(server.plan.name) == unicode.name_key(name)
  }

  wanted = unicode.name_key(name)
  @servers.any(server => server.id != except_by and unicode.name_key(server.plan.name) == wanted)
}

pub fn Tally.add(edit self, plan: Plan) {
  claim if old @is_name_taken(plan.name) {
    identical(self, old self)
  } else {
    @servers == old @servers + [Server { id: old @next_id, plan, stage: :waiting }]
  }

  claim @taps == old @taps
  claim @reserve() == old @reserve()

  if @is_name_taken(plan.name) { return }
  @servers.push(Server { id: @next_id, plan })
  @next_id += 1
}

pub fn Tally.revise(edit self, id: Int, plan: Plan) {
  claim @servers.map(server => server.stage) == old @servers.map(server => server.stage)
  spec is_refused = old @is_name_taken(plan.name, except_by: id)
  claim every i, server in old @servers {
    @servers[i]
      == if server.id == id and not is_refused { Server { ..server, plan } } else { server }
  }

  claim @taps == old @taps

  if @is_name_taken(plan.name, except_by: id) { return }
  place = @place_of(id) else return
  @servers[place].plan = plan
}

// Once a server has been tapped it stays, or the reserve could be shrunk by deleting it.
pub fn Tally.remove(edit self, id: Int) {
  claim @servers == (old @servers).filter(server => server.id != id or server.stage != :waiting)
  claim (@get(id) is not none) == any tap in @taps { tap.server() == id }
  claim @taps == old @taps
  claim @reserve() == old @reserve()

  place = @place_of(id) else return
  if @servers[place].stage == :waiting { _ = @servers.remove(place) }
  proof same_plans_same_timings(old self, self, @taps)
}

// Puts a server just ahead of another, or at the end.
pub fn Tally.move(edit self, id: Int, ahead_of: Int?) {
  claim is_permutation(@servers, old @servers)
  claim @servers.filter(server => server.id != id)
    == (old @servers).filter(server => server.id != id)
  claim every i, server in @servers {
    if server.id == id and ahead_of != id {
      @servers.get(i + 1) == (old @servers).first_where(other => other.id == ahead_of)
    }
  }

  claim @taps == old @taps
  claim @reserve() == old @reserve()

  place = @place_of(id) else return
  moved = @servers.remove(place)
  spec others = @servers.filter(server => server.id != id)
  prove others == (old @servers).filter(server => server.id != id)
  new_place = @servers.find_where(server => server.id == ahead_of) else @servers.size
  @servers.insert(new_place, moved)
  prove others == @servers.filter(server => server.id != id)
  proof same_plans_same_timings(old self, self, @taps)
}

pub fn Tally.revision(self, plans: [Plan]) -> Revision {
  proved require has_no_repeats(plans)

  Revision(@servers, plans, @next_id)
}

// Makes the batch this list. Returns false if that would drop a server that has been tapped.
pub fn Tally.relist(edit self, plans: [Plan]) -> Bool {
  proved require has_no_repeats(plans)

  claim result == every server in old @servers {
    server.stage == :waiting or is_listed(old @servers, server, plans)
  }

  claim if result {
    @servers.map(server => server.plan) == plans
  } else {
    identical(self, old self)
  }

  claim if result {
    every now in @servers {
      if namesake(old @servers, now.plan.name) is some(was) {
        now.id == was.id and now.stage == was.stage
      } else {
        old @get(now.id) is none and now.stage == :waiting
      }
    }
  }

  claim @taps == old @taps

  // No server's taps pass to a host of another name.
  claim every was in old @servers {
    if was.stage != :waiting and unicode.name_key(was.plan.name) returns name {
      any now in @servers { now.id == was.id and unicode.name_key(now.plan.name) == name }
    }
  }

  claim if plans == old @servers.map(server => server.plan) { result and self == old self }

  prove if plans == @servers.map(server => server.plan) {
    every i, server in @servers { namesake(@servers, plans[i].name) == server }
  }

  revised = @revision(plans)
  if revised.tapped_but_dropped() is not none { return false }
  @servers = revised.servers
  @next_id += revised.added
  true
}
