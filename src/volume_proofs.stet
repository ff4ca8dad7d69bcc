// Rules that span several changes to a volume, and the lemmas and terms that only proofs need. The
// server never calls any of this.
part of volumes

// ## Over several changes

// A decay that runs 25 minutes after one was due leaves every score at zero, unless there has been
// a report or a probe since. It doesn't matter what else has happened, or how late or often the job
// has run.
pub fn forgives_in_time(take volume: Volume, changes: [(Change, Moment)], now: Moment) -> Bool {
  proved require volume.is_sound()
  claim if succeeds { result }

  if volume.header.decays_at is some(due) and now - due < 25m { return true }
  prove every name, path in volume.paths { volume.decayed_score(name, now) == 0 } by {
    scores.gone_in_time(path.score, volume.periods_ended(now))
  }

  for (change, at) in changes {
    invariant volume.is_sound() and volume.has_decayed_away(now)

    if not (change is :report(_, _) | :probe(_, _)) and at <= now { _ = volume.apply(change, at) }
  }

  _ = volume.apply(:decay, now)
  volume.has_only_zero_scores()
}

// What a decay takes off a score now, and what's due after that, add up to all that was due.
proof fn stays_on_course(was: Volume, decayed: Volume, name: Text, now: Moment) {
  require was.paths.has(name), decayed.paths.has(name)
  require decayed.paths[name].score == was.decayed_score(name, now)
  require decayed.header.decays_at == was.next_decay(now) or decayed.paths[name].score == 0
  claim every later: Moment {
    if now <= later {
      decayed.decayed_score(name, later) <= was.decayed_score(name, later)
    }
  } by {
    scores.decay_adds_up(
      was.paths[name].score,
      was.periods_ended(now),
      decayed.periods_ended(later),
    )
  }
}

// ## Partway through a change

// The active path may have been left out, if the volume is about to move.
spec fn Volume.can_settle(self) -> Bool {
  @is_sound_but_may_lack_active_path()
    and (@paths.has(@header.active_path) or (queues.is_drained(@queue) and @should_leave()))
}

// These four say what `make` has done to the volume that it was given. They're all that the proof
// of `apply` needs to know of it.
spec fn Volume.has_made_header(self, was: Volume, change: Change, now: Moment) -> Bool {
  @header.active_path == was.header.active_path
    and @header.pinned_path == (if change is :pin(path) { path } else { was.header.pinned_path })
    and @header.last_command_id - was.header.last_command_id
      == (if change is :submit(_, operations) { operations.size } else { 0 })
    and @header.decays_at
      == if change.charges() and was.header.decays_at is none {
        some(now + 10s)
      } else {
        was.header.decays_at
      }
}

spec fn Volume.has_made_paths(self, was: Volume, change: Change) -> Bool {
  (every name: Text { @paths.has(name) == change.has_path_after(was, name) })
    and (if change is :set_paths(_) and any _, path in was.paths { path.is_up() } {
      any _, path in @paths { path.is_up() }
    })
    and (every name, path in @paths { was.paths.has(name) or identical(path, Path {}) })
    and every name, path in was.paths {
      if change.keeps(name) {
        @paths[name].is_disabled == change.is_disabled_after(name, path)
          and (every host_id: Int {
            @paths[name].standing(host_id) == change.standing_after(name, path, host_id)
          })
          and @paths[name].score == match change {
            :report(host_id, reports) if name == was.header.active_path =>
              charged(path.score, counted(was.queue, host_id, reports))
            :probe(_, probes) => probed(path.score, name, probes)
            else => path.score
          }
      }
    }
}

spec fn Volume.has_made_queue(self, was: Volume, change: Change, ids: [Int]) -> Bool {
  (if was.is_well_planned() { @is_well_planned() })
    and (every id, command in was.queue {
      if change.is_cleared_after(command) {
        if command.is_queued_barrier() {
          @queue.get(id) is some(kept) and kept == Command { ..command, is_cleared: true }
        } else {
          not @queue.has(id)
        }
      } else if change.reports_on(id, command) {
        if @queue.get(id) is some(kept) {
          change.retries(id, command)
            and kept.in_flight_on is none
            and still_has(@queue, id, command)
        } else {
          change.finishes(id, command)
        }
      } else if change is :dispatch(_, _) and ids.has(id) {
        @queue.get(id) == some(command.sent_on(was.header.active_path))
      } else {
        @queue.get(id) == some(command)
      }
    })
    and (every id, command in @queue {
      if was.queue.get(id) is some(before) {
        command.position == before.position
      } else {
        change is :submit(_, _)
          and ids.has(id)
          and id > was.header.last_command_id
          and command.position == id
      }
    })
    and (every id, barrier in was.queue {
      if barrier.operation.value is :barrier and not @queue.has(id) {
        every other_id, _ in @queue { other_id > id }
      }
    })
}

spec fn Volume.has_returned(self, was: Volume, change: Change, ids: [Int]) -> Bool {
  match change {
    :submit(host_id, operations) => ids.size == operations.size
      and every at, operation in operations {
        ids[at] == was.header.last_command_id + 1 + at
          and is_new(@queue, ids[at], host_id, operation)
      }
    :dispatch(host_id, limit) => ids.size <= limit
      and (every id in ids {
        queues.is_ready(was.queue, id, host_id) and ids.count_of(id) == 1
      })
      and if was.should_leave() or was.paths[was.header.active_path].is_disabled {
        ids.is_empty()
      } else {
        ids.size == limit
          or every id, _ in was.queue { ids.has(id) or not queues.is_ready(was.queue, id, host_id) }
      }
    :report(host_id, reports) => {
      heard = counted(was.queue, host_id, reports)
      ids == heard.map(report => report.id)
        and (every report in heard { is_settled(@queue, report) })
        and every id, command in was.queue {
          if command.in_flight_on is not none
              and @queue.get(id) is some(kept)
              and kept.in_flight_on is none {
            any report in heard { report.outcome != :ok }
          }
        }
    }
    :clear(host_id) => queues.lists_uncleared(ids, was.queue, host_id)
    else => true
  }
}

// The command is untouched, or one of these reports sent it back to the queue or finished it.
spec fn is_accounted_for(
  queue: Queue,
  id: Int,
  command: Command,
  host_id: Int,
  reports: [Report],
) -> Bool {
  queue.get(id) == some(command) or any report in reports {
    is_about(report, host_id, id, command)
      and if report.outcome == :error {
        still_has(queue, id, command) and queue[id].in_flight_on is none
      } else {
        not queue.has(id)
      }
  }
}

// No command that one of these reports is about has been left as it was.
spec fn is_each_heard(was: Queue, now: Queue, host_id: Int, reports: [Report]) -> Bool {
  every id, command in was {
    every report in reports {
      if is_about(report, host_id, id, command) { now.get(id) != some(command) }
    }
  }
}

// The active path's score has risen by these reports, and the other paths are as they were.
spec fn Volume.has_charged(self, was: Volume, reports: [Report]) -> Bool {
  every name: Text {
    if name == was.header.active_path {
      was.paths.get(name) is some(path)
        and @paths.get(name) is some(now)
        and now.score == charged(path.score, reports)
        and identical(now, Path { ..path, score: now.score })
    } else {
      identical(@paths.get(name), was.paths.get(name))
    }
  }
}

// The paths are as they should be after these probes of the host's.
spec fn Volume.has_counted(self, was: Volume, host_id: Int, probes: [Probe]) -> Bool {
  (every name: Text { @paths.has(name) == was.paths.has(name) }) and every name, path in was.paths {
    @paths.get(name) is some(now)
      and now.score == probed(path.score, name, probes)
      and now.is_disabled == path.is_disabled
      and now.standing(host_id) == path.standing(host_id).after(outcomes_on(name, probes))
      and every other: Int {
        other == host_id or now.standing(other) == path.standing(other)
      }
  }
}
