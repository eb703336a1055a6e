// Holds lamps at the levels that a cue locks them at, or says why it can't.
import ./dimmer { Dimmer }
import ./show { Lamp, Lock }
import ./syntax { Mistake }

pub spec fn can_all_hold(lamps: [Lamp], locks: [Lock]) -> Bool {
  every lock in locks {
    lock.lamp < lamps.size
      and lamps[lock.lamp].dimmer.allows(lock.level)
      and every other in locks { other.lamp != lock.lamp or other.level == lock.level }
  }
}

// Says that these are the lamps' own dimmers, changed only by the locks.
spec fn are_locked(dimmers: [Dimmer], lamps: [Lamp], locks: [Lock]) -> Bool {
  dimmers.size == lamps.size
    and (every at in 0..lamps.size {
      dimmers[at].range == lamps[at].dimmer.range
        and (dimmers[at] == lamps[at].dimmer
          or not lamps[at].dimmer.is_locked and any lock in locks { lock.lamp == at })
    })
    and every lock in locks {
      lock.lamp < lamps.size
        and dimmers[lock.lamp].is_locked
        and dimmers[lock.lamp].level == lock.level
    }
}

pub fn with_locks(lamps: [Lamp], locks: [Lock]) -> List<Dimmer> {
  claim succeeds == can_all_hold(lamps, locks)
  claim if succeeds { are_locked(result, lamps, locks) }

  var dimmers = lamps.map(lamp => lamp.dimmer)
  for done, lock in locks {
    invariant are_locked(dimmers, lamps, locks[..done])

    dimmers[lock.lamp] = dimmers[lock.lamp].locked_at(lock.level)
      else fail refusal(lock, lamps[lock.lamp].name, dimmers[lock.lamp])
  }

  dimmers
}

pub fn check_locks(lamps: [Lamp], locks: [Lock]) {
  claim succeeds == can_all_hold(lamps, locks)

  _ = with_locks(lamps, locks)
}

fn refusal(lock: Lock, name: Str, held: Dimmer) -> Mistake {
  reason = if held.is_locked {
    "is already locked at {held.level}"
  } else {
    "only goes from {held.range.low} to {held.range.high}"
  }

  Mistake { line: lock.line, message: "lamp '{name}' {reason}" }
}
