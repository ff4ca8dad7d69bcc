// What every change to a volume guarantees, by subject. The body is under the last heading. Apart
// from the steps of its proof, it only calls `decay`, `make` and `settle` in volumes.stet.
part of volumes

// Returns the ids of the commands that were queued, sent, reported on or cleared.
pub fn Volume.apply(edit self, change: Change, now: Moment) -> List<Int> {
  proved require @is_sound()
  claim if succeeds { @is_sound() }

  // ## What's refused

  claim fails == (old self).refuses(change)

  // ## Submitting

  // A submission queues each of its commands, under ids that have never been used.
  claim if succeeds and change is :submit(host_id, operations) {
    result.size == operations.size and every at, operation in operations {
      result[at] == (old self).header.last_command_id + 1 + at
        and is_new(@queue, result[at], host_id, operation)
    }
  }

  claim if succeeds {
    @header.last_command_id - (old self).header.last_command_id
      == if change is :submit(_, operations) { operations.size } else { 0 }
  }

  // No command appears in any other way.
  claim every id, _ in @queue {
    if succeeds and not (old self).queue.has(id) { change is :submit(_, _) and result.has(id) }
  }

  // ## No command is lost

  // A command that's in flight stays as it is, until its own host reports on that attempt or is
  // cleared.
  claim every id, command in (old self).queue {
    if succeeds
        and command.in_flight_on is not none
        and not change.reports_on(id, command)
        and not change.clears(command) {
      @queue.get(id) == some(command)
    }
  }

  // No command is lost, altered or marked as cleared, unless its own host is cleared.
  claim every id, command in (old self).queue {
    if succeeds and not change.finishes(id, command) and not change.is_cleared_after(command) {
      still_has(@queue, id, command)
    }
  }

  // A queued command waits until it's handed out, which counts as a new attempt.
  claim every id, command in (old self).queue {
    if succeeds and command.in_flight_on is none and not change.is_cleared_after(command) {
      @queue.get(id) is some(kept)
        and if change is :dispatch(_, _) and result.has(id) {
          kept.in_flight_on == some(@header.active_path) and kept.attempts == command.attempts + 1
        } else {
          kept.in_flight_on is none and kept.attempts == command.attempts
        }
    }
  }

  // ## Dispatching

  claim if change is :dispatch(_, limit) { succeeds and result.size <= limit }

  // No host is sent another's command, or one that's already in flight or was cleared.
  claim if change is :dispatch(host_id, _) {
    succeeds and every id in result {
      result.count_of(id) == 1
        and (old self).queue.get(id) is some(command)
        and command.host_id == host_id
        and command.in_flight_on is none
        and not command.is_cleared
    }
  }

  // The harms that this is all meant to prevent, in words that share nothing with `queues`: nothing
  // is in flight on another path, or ahead of a command that it has to follow.
  claim every id, command in @queue {
    if succeeds and command.in_flight_on is some(path) {
      path == @header.active_path and every earlier_id, earlier in @queue {
        if earlier_id < id {
          not ordering.conflict(earlier.operation.value, command.operation.value)
        }
      }
    }
  }

  // Nothing more is sent on a path that's disabled or that the volume should leave.
  claim if change is :dispatch(_, _) and (old self).is_halted(now) {
    succeeds and result.is_empty()
  }

  // The harm, in words that don't use `is_halted`: nothing is sent on a disabled path.
  claim every id, command in @queue {
    if succeeds and command.in_flight_on is some(name) and @paths[name].is_disabled {
      (old self).queue.get(id) == some(command)
    }
  }

  // Otherwise a host gets only its own commands that are ready, and all of those, up to its limit.
  claim if change is :dispatch(host_id, limit) and not (old self).is_halted(now) {
    succeeds and every id: Int {
      if result.has(id) {
        queues.is_ready((old self).queue, id, host_id) and @queue[id].in_flight_on is not none
      } else {
        result.size == limit or not queues.is_ready((old self).queue, id, host_id)
      }
    }
  }

  // The harm of a stall, in words that share nothing with `queues`: a host's command waits only for
  // a drain, a disabled path, its limit or one that it has to follow.
  claim every id, command in (old self).queue {
    if change is :dispatch(host_id, limit)
        and command.host_id == host_id
        and command.in_flight_on is none
        and not command.is_cleared {
      succeeds
        and (result.has(id)
          or result.size == limit
          or (old self).is_halted(now)
          or any earlier_id, earlier in (old self).queue {
            earlier_id < id and ordering.conflict(earlier.operation.value, command.operation.value)
          })
    }
  }

  // ## Reporting

  // The first report on an attempt decides it: an error queues the command again, and anything else
  // removes it.
  claim if change is :report(host_id, reports) {
    succeeds
      and every report in counted((old self).queue, host_id, reports) { is_settled(@queue, report) }
  }

  claim if change is :report(host_id, reports) {
    succeeds and result == counted((old self).queue, host_id, reports).map(report => report.id)
  }

  // The harm, in words that don't use `counted`: a command that's reported on is no longer in
  // flight, and it isn't run again unless its host said that it failed.
  claim every id, command in (old self).queue {
    if succeeds and change.reports_on(id, command) and @queue.get(id) is some(kept) {
      kept.in_flight_on is none and change.retries(id, command)
    }
  }

  // ## Clearing a host

  // A cleared host's commands all go, except for a barrier with a command ahead of it. That stays,
  // marked, until the change that leaves nothing ahead.
  claim every id, command in (old self).queue {
    if succeeds and change.is_cleared_after(command) {
      @queue.has(id) == (command.operation.value is :barrier and queues.has_work_ahead(@queue, id))
    }
  }

  claim every id, command in (old self).queue {
    if succeeds and change.is_cleared_after(command) and @queue.get(id) is some(kept) {
      kept == Command { ..command, is_cleared: true, position: kept.position }
    }
  }

  // A clear returns each command that it cleared, in the order that they had been planned.
  claim if change is :clear(host_id) {
    succeeds and queues.lists_uncleared(result, (old self).queue, host_id)
  }

  // The harm that clearing could do: a barrier only ever goes once all that was ahead of it has.
  claim every barrier_id, barrier in (old self).queue {
    if succeeds and barrier.operation.value is :barrier and not @queue.has(barrier_id) {
      every id, _ in @queue { id > barrier_id }
    }
  }

  // ## Moving to another path

  // The volume only moves once the old path has drained, and only to a path that's up. That's the
  // pinned one, or else the best, which has to be clearly better unless the old one isn't up or is
  // gone.
  claim if succeeds and @header.active_path != (old self).header.active_path {
    queues.is_drained(@queue)
      and @may_move((old self).header.active_path, @header.active_path)
      and (@header.pinned_path is not none or @is_best(@header.active_path))
  }

  // The harms, in words that don't use a path's state: it never moves to a path that's disabled or
  // that any host has marked, and never leaves its pinned path.
  claim if succeeds and @header.active_path != (old self).header.active_path {
    @header.pinned_path != some((old self).header.active_path)
      and not @paths[@header.active_path].is_disabled
      and every host_id: Int {
        not @paths[@header.active_path].marks.value.down_for.has(host_id)
      }
  }

  // It moves as soon as that path has drained.
  claim if succeeds and @should_leave() { not queues.is_drained(@queue) }

  // The harm of a stall, in words that share nothing with `queues`: a drain waits only for a
  // command in flight.
  claim if succeeds and @should_leave() {
    any _, command in @queue { command.in_flight_on is not none }
  }

  // ## The planned order

  // The plan never puts a command ahead of one that it has to follow.
  claim if succeeds and (old self).is_well_planned() { @is_well_planned() }

  // In the spec's words: ahead of a barrier are just the commands submitted before it.
  claim every barrier_id, barrier in @queue {
    if succeeds and (old self).is_well_planned() and barrier.operation.value is :barrier {
      every id, command in @queue { (command.position < barrier.position) == (id < barrier_id) }
    }
  }

  // A move replans the queue.
  claim if succeeds and @header.active_path != (old self).header.active_path {
    queues.is_sorted_by_block(@queue)
      and every _, command in @queue { 0 <= command.position < @queue.size }
  }

  // Unless the volume moves, commands keep their places, and new ones join the end in their order.
  claim every id, command in @queue {
    if succeeds and @header.active_path == (old self).header.active_path {
      if (old self).queue.get(id) is some(was) {
        command.position == was.position
      } else {
        every other_id, other in @queue {
          if (old self).is_well_planned() and other_id < id { other.position < command.position }
        }
      }
    }
  }

  // ## Pins, disabling and marks

  // Only an administrator pins the volume, or lifts the pin.
  claim if succeeds {
    @header.pinned_path == if change is :pin(path) { path } else { (old self).header.pinned_path }
  }

  // Only an administrator disables a path, or ends that.
  claim every name, path in (old self).paths {
    if succeeds and change.keeps(name) {
      @paths[name].is_disabled == change.is_disabled_after(name, path)
    }
  }

  // A host's probes of a path count in order, a clear or an enabling forgets them, and nothing else
  // touches its mark or its count while the path stays.
  claim every name, path in (old self).paths {
    every host_id: Int {
      if succeeds and change.keeps(name) {
        @paths[name].standing(host_id) == change.standing_after(name, path, host_id)
      }
    }
  }

  // The harm: only the host that made a mark, or an administrator, lifts it.
  claim every name, path in (old self).paths {
    every host_id: Int {
      if succeeds
          and path.marks.value.down_for.has(host_id)
          and not (@paths.get(name) is some(kept) and kept.marks.value.down_for.has(host_id)) {
        match change {
          :probe(by, _) | :clear(by) => by == host_id
          :enable(enabled) => enabled == name
          :set_paths(names) => not names.has(name)
          else => false
        }
      }
    }
  }

  // ## Changing the paths

  // Setting the paths leaves just those listed, and no path comes or goes in any other way.
  claim every name: Text {
    if succeeds { @paths.has(name) == change.has_path_after(old self, name) }
  }

  // A new path is up at 0, with no marks or counts.
  claim every name, path in @paths {
    if succeeds and not (old self).paths.has(name) {
      path.score == 0
        and path.is_up()
        and every host_id: Int { path.standing(host_id) == Standing {} }
    }
  }

  // The harms that setting the paths could do: it never drops a path that a command is in flight
  // on, or leaves no path up where there was one.
  claim every _, command in (old self).queue {
    if succeeds and command.in_flight_on is some(name) { @paths.has(name) }
  }

  claim if succeeds
      and change is :set_paths(_)
      and any _, path in (old self).paths { path.is_up() } {
    any _, path in @paths { path.is_up() }
  }

  // ## Scores

  // A change takes an eighth off each score for every period that has ended. That's all it does to
  // a score, unless it's a report or a probe.
  claim every name, _ in (old self).paths {
    if succeeds and change.keeps(name) and not change.charges() {
      @paths[name].score == (old self).decayed_score(name, now)
    }
  }

  // So does a report, which then charges the path that its commands were on, and no other.
  claim every name, _ in (old self).paths {
    if change is :report(host_id, reports) {
      succeeds
        and @paths[name].score
          == if name == (old self).header.active_path {
            charged(
              (old self).decayed_score(name, now),
              counted((old self).queue, host_id, reports),
            )
          } else {
            (old self).decayed_score(name, now)
          }
    }
  }

  // So do probes, each of which then charges the path that it names.
  claim every name, _ in (old self).paths {
    if succeeds and change is :probe(_, probes) {
      @paths[name].score == probed((old self).decayed_score(name, now), name, probes)
    }
  }

  // No report or probe lowers a score, and a command that has to be retried always costs its path.
  claim every name, _ in (old self).paths {
    if succeeds and change.keeps(name) { @paths[name].score >= (old self).decayed_score(name, now) }
  }

  claim every id, command in (old self).queue {
    if succeeds
        and command.in_flight_on is some(name)
        and @queue.get(id) is some(kept)
        and kept.in_flight_on is none {
      @paths[name].score >= min((old self).decayed_score(name, now) + 50_000, scores.worst)
    }
  }

  // ## When decay is due

  // The next decay is due when the current period ends. None is due only if all scores are zero.
  claim if succeeds and @header.decays_at is some(due) {
    some(due) == (old self).next_decay(now)
      or (change.charges() and (old self).has_decayed_away(now) and due == now + 10s)
  }

  // So a decay that was due is never put off, or left to a job that may not get its turn.
  claim if succeeds and @header.decays_at is some(due) {
    (now < due or is_end_of_time(now))
      and (due <= now + 10s or some(due) == (old self).header.decays_at)
  }

  // After any change but a report or a probe, a score is on course to fall as soon as it was
  // before.
  claim every name, _ in (old self).paths {
    every later: Moment {
      if succeeds and not change.charges() and now <= later {
        @decayed_score(name, later) <= (old self).decayed_score(name, later)
      }
    }
  }

  // ## The body

  // The decay job passes over a volume that's locked, as a busy one always is. So each change
  // catches up, before it uses a score or adds to one.
  @decay(now)
  prove @should_leave() == (old self).should_leave_by(now)
  prove every name, path in (old self).paths { identical(@paths[name].marks, path.marks) }
  ids = @make(change, now)
  @settle()
  prove queues.is_in_order(@queue)
  ids
}
