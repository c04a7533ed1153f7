// What a list of plans would make of the batch.
import unicode
import ./server { Plan, Server }

pub data Revision { servers: List<Server>, added: Int, changed: Int, dropped: List<Server> }

// New servers are numbered from `next_id`.
pub fn Revision.new(batch: [Server], plans: [Plan], next_id: Int) -> Revision {
  proved require has_no_repeats(plans) and has_sound_ids(batch, next_id)

  claim result.servers.size == plans.size and every i, now in result.servers {
    if namesake(batch, plans[i].name) is some(was) {
      now == Server { ..was, plan: plans[i] }
    } else {
      now.plan == plans[i] and now.stage == :waiting and now.id >= next_id
    }
  }

  claim has_sound_ids(result.servers, next_id + result.added)

  // What the form says before she saves.
  claim result.added == plans.count(plan => namesake(batch, plan.name) is none)
  claim result.changed
    == plans.count(plan => namesake(batch, plan.name) is some(was) and was.plan != plan)
  claim result.dropped == batch.filter(was => not is_listed(batch, was, plans))

  keys = batch.map(server => unicode.name_key(server.plan.name))
  var servers = List<Server>(), added = 0, changed = 0
  for plan in plans {
    if place_of(plan.name, batch, keys) is some(place) {
      servers.push(Server { ..batch[place], plan })
      if plan != batch[place].plan { changed += 1 }
    } else {
      servers.push(Server { id: next_id + added, plan })
      added += 1
    }
  }

  dropped = batch.filter(was => not servers.any(now => now.id == was.id))
  Revision { servers, added, changed, dropped }
}

// An early save may have two names with one key, so an exact spelling comes first.
fn place_of(name: Str, batch: [Server], keys: [Text]) -> Size? {
  batch.find_where(server => server.plan.name == name) else try keys.find(unicode.name_key(name))
}

// The first server that it would drop although it has been tapped.
pub fn Revision.tapped_but_dropped(self) -> Server? {
  @dropped.first_where(server => server.stage != :waiting)
}

pub spec fn has_no_repeats(plans: [Plan]) -> Bool {
  every later in 0..plans.size {
    every earlier in 0..later {
      unicode.name_key(plans[earlier].name) != unicode.name_key(plans[later].name)
    }
  }
}

spec fn has_sound_ids(servers: [Server], next_id: Int) -> Bool {
  every later, server in servers {
    server.id < next_id and every earlier in 0..later { servers[earlier].id != server.id }
  }
}

// The server that a listed name means, if it's in the batch.
pub spec fn namesake(batch: [Server], name: Str) -> Server? {
  if batch.first_where(server => server.plan.name == name) is some(server) { return server }
  batch.first_where(server => unicode.name_key(server.plan.name) == unicode.name_key(name))
}

pub spec fn is_listed(batch: [Server], server: Server, plans: [Plan]) -> Bool {
  any plan in plans { namesake(batch, plan.name) == server }
}
