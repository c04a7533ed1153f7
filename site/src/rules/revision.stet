// What a list of plans would make of the batch.
import unicode
import ./server { Plan, Server }

pub data Revision { servers: List<Server>, added: Int, changed: Int, dropped: List<Server> }

// New servers are numbered from `next_id`.
pub fn Revision.new(batch: [Server], plans: [Plan], next_id: Int) -> Revision {
  keys = batch.map(server => unicode.name_key(server.plan.name))
  var servers = List<Server>(), added = 0, changed = 0
  for plan in plans {
    if place_of(plan.name, batch, keys) is some(place) {
      servers.push(Server { ..batch[place], plan })
      if plan != batch[place].plan { changed += 1 }
    } else {
      servers.push(Server { id: next_id + added, plan })
      added += 1
    }
  }

  dropped = batch.filter(was => not servers.any(now => now.id == was.id))
  Revision { servers, added, changed, dropped }
}

// An early save may have two names with one key, so an exact spelling comes first.
fn place_of(name: Str, batch: [Server], keys: [Text]) -> Size? {
  batch.find_where(server => server.plan.name == name) else try keys.find(unicode.name_key(name))
}

// The first server that it would drop although it has been tapped.
pub fn Revision.tapped_but_dropped(self) -> Server? {
  @dropped.first_where(server => server.stage != :waiting)
}

pub spec fn has_no_repeats(plans: [Plan]) -> Bool {
  every later in 0..plans.size {
    every earlier in 0..later {
      unicode.name_key(plans[earlier].name) != unicode.name_key(plans[later].name)
    }
  }
}
