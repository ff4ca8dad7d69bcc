// Rules that span several changes to a volume, and lemmas. The server never calls any of this.
part of volumes

// A decay that runs 25 minutes after one was due leaves every score at zero, unless there has been
// a report or a probe since. It doesn't matter what else has happened, or how late or often the job
// has run.
pub fn forgives_in_time(take volume: Volume, changes: [(Change, Moment)], now: Moment) -> Bool {
  proved require volume.is_sound()
  claim if succeeds { result }

  if volume.header.decays_at is some(due) and now - due < 25m { return true }
  prove every name, path in volume.paths { volume.decayed_score(name, now) == 0 } by {
    scores.gone_in_time(path.score, volume.periods_ended(now))
  }

  for (change, at) in changes {
    invariant volume.is_sound() and volume.has_decayed_away(now)

    if not (change is :report(_, _) | :probe(_, _)) and at <= now { _ = volume.apply(change, at) }
  }

  _ = volume.apply(:decay, now)
  volume.has_only_zero_scores()
}

// What a decay takes off a score now, and what's due after that, add up to all that was due.
proof fn stays_on_course(was: Volume, decayed: Volume, name: Text, now: Moment) {
  require was.paths.has(name), decayed.paths.has(name)
  require decayed.paths[name].score == was.decayed_score(name, now)
  require decayed.header.decays_at == was.next_decay(now) or decayed.paths[name].score == 0
  claim every later: Moment {
    if now <= later {
      decayed.decayed_score(name, later) <= was.decayed_score(name, later)
    }
  } by {
    scores.decay_adds_up(
      was.paths[name].score,
      was.periods_ended(now),
      decayed.periods_ended(later),
    )
  }
}
