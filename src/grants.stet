// Grants slots to the waiting claims, after a release, a marking or a restart.
part of cart

// Serves waiting claims until none that's left can be served. One free slot may serve several,
// since an urgent claim that comes to the front of its station's queue may bump.
fn serve_waiting(edit rack: Rack, edit waiting: List<Claim>) -> List<Notice> {
  proved require can_wait(rack, waiting)
  claim can_wait(rack, waiting) and rack.layout == old rack.layout
  claim terminates
  claim every waiter in waiting { not rack.has_room_for(waiter.station) }
  claim no_bump_is_due(rack, waiting)
  claim every station: Position {
    queue_length(waiting, station) <= queue_length(old waiting, station)
  }

  spec start = picture_of(old rack, old waiting)
  claim start.replay(result) == picture_of(rack, waiting)
  claim start.explains_moves(rack.layout, result)
  claim start.serves_in_turn(rack.layout, result)
  claim start.spares_urgent_claims(rack.layout, result)

  var notices = List<Notice>()
  loop {
    decreases waiting.size

    // The notices so far already meet the claims.
    invariant start.replay(notices) == picture_of(rack, waiting)
    invariant start.explains_moves(rack.layout, notices)
    invariant start.spares_urgent_claims(rack.layout, notices)

    (served, placement) = serve_next(edit rack, edit waiting) else return notices
    notices.append(bump_notices(placement))
    notices.push(:granted(served, placement.slot))
  }
}

// Of the claims that are first at their station and can have a slot, serves the oldest urgent one,
// or else the oldest normal one. From here on, the claims are only steps toward `serve_waiting`'s.
fn serve_next(edit rack: Rack, edit waiting: List<Claim>) -> (Claim, Placement)? {
  proved require can_wait(rack, waiting)
  claim can_wait(rack, waiting) and rack.layout == old rack.layout
  claim if result is none {
    waiting == old waiting
      and rack == old rack
      and no_bump_is_due(rack, waiting)
      and every waiter in waiting { not rack.has_room_for(waiter.station) }
  }

  claim if result is some((served, placement)) and placement.bump is not none {
    not (old rack).has_room_for(served.station)
  }

  claim if result is some((served, placement)) {
    rack.follows_from(old rack, served, placement) and any at in 0..(old waiting).size {
      (old waiting)[at] == served
        and waiting == (old waiting).without(at)
        and is_first_in_queue(old waiting, at)
    }
  }

  claim if result is some((served, _)) {
    picture_of(old rack, old waiting).is_turn_of(rack.layout, served)
  }

  spec start = picture_of(rack, waiting)
  prove every station: Position {
    start.has_room_for(rack.layout, station) == rack.has_room_for(station)
  }

  prove every at in 0..waiting.size {
    if start.can_serve(rack.layout, at) {
      is_first_in_queue(waiting, at) and has_way_in(rack, waiting[at])
    }
  }

  candidates = turn_order(waiting)
  for tried, at in candidates {
    invariant rack == old rack
    invariant every i in candidates[..tried] { not has_way_in(rack, waiting[i]) }

    prove every other in 0..waiting.size {
      if goes_before(waiting, other, at) { not start.can_serve(rack.layout, other) }
    }

    if rack.place(waiting[at]) is some(placement) { return (waiting.remove(at), placement) }
  }

  none
}

// Where each station's first claim is in `waiting`. The urgent ones come first, and each kind is
// oldest first.
fn turn_order(waiting: [Claim]) -> List<Int> {
  claim every at in result { is_first_in_queue(waiting, at) }
  claim every at in 0..waiting.size {
    if is_first_in_queue(waiting, at) { result.has(at) }
  }

  claim every waiter in waiting {
    any at in result { waiting[at].station == waiter.station }
  }

  claim every i in 0..result.size {
    every j in i + 1..result.size { goes_before(waiting, result[i], result[j]) }
  }

  var urgent = List<Int>(), normal = List<Int>(), has_first = [false; max_slots]
  for at, waiter in waiting {
    invariant every first in urgent {
      first < at and is_first_in_queue(waiting, first) and waiting[first].is_urgent
    }

    invariant every first in normal {
      first < at and is_first_in_queue(waiting, first) and not waiting[first].is_urgent
    }

    // `has_first` marks just the stations that have been seen.
    invariant every i in 0..at { has_first[waiting[i].station] }
    invariant every station in 0..max_slots {
      if has_first[station] {
        any first in urgent + normal { waiting[first].station == station }
      }
    }

    if has_first[waiter.station] { continue }
    has_first[waiter.station] = true
    if waiter.is_urgent { urgent.push(at) } else { normal.push(at) }
  }

  urgent + normal
}

fn bump_notices(placement: Placement) -> List<Notice> {
  if placement.bump is some(move) { [:moved(move)] } else { [] }
}
