# Notes

## Rules that must always hold
1. A volume and its queued commands leave a path only once nothing is in flight on it. They leave only for the pinned path, for a clearly better one, or because their own isn't up or is left out of the list. A volume never leaves its pinned path.
2. Each volume has exactly one active path at any time, and whatever is in flight is on it.
3. A volume never moves to a path that's down or disabled, and nothing is handed out on a disabled one.
4. No command is lost, is in flight twice, or passes an overlapping write or a barrier, even a cleared one. A command stays until its own host reports that it's finished, or an administrator clears that host while it has no working key. Replanning returns a permutation of the queue in which every command stays in the same segment.
5. Decay never increases a score, and eventually takes it to zero, however busy the volume is.
6. Only the host that marked a path down, or an administrator, can lift that mark.
7. Once a change of paths is accepted, the volume's paths are exactly those listed, and those that stay keep their scores, their states, and every host's marks and counts. A refused change saves nothing.
8. A retry of a saved clear gets the first reply, whatever keys its host has by then, and clears nothing more.
9. An ended session, a revoked key or a removed administrator can do nothing more. A host reaches only its own volumes and commands.
10. Nobody ends a colleague's sessions without giving their own password, and at least one administrator always remains.
11. Changes that are waiting for their volumes don't hold up another volume, even while a key or a session is being ended.

## Other rules
- A score is a penalty, so lower is better. It's in thousandths of a millisecond, up to 1,000,000,000. A command that took longer than the score raises it by an eighth of the difference, an error adds 50,000 more, and no report lowers it. A probe charges the path that it names in the same way, whatever that path's state.
- A score loses an eighth, rounded toward zero, every 10 seconds, including while the service is down.
- A path is clearly better if it's up, and the active one scores at least twice as much, plus the cost of two errors.
- A path is `disabled` if an administrator has disabled it, else `down` if any host has marked it, else `up`. A path that nobody probes stays up, and its score decays to zero whether or not it works, so a volume can still move to a dead one.
- Three `error` probes in a row from one host on one path mark it down for that host, and three `ok`s in a row from that host lift the mark. Other hosts' probes, command reports and time affect neither the mark nor the count.
- A request's probes count in order, and any move is decided after the last. If one names an unknown path, none counts.
- An unpinned volume whose path isn't up drains to the up path with the lowest score, and then the first name, with no margin.
- A volume with nowhere to go stays, and isn't draining. It goes on handing out commands if its path is down, and hands out none if it's disabled.
- Only a path that's up can be pinned, even if it's pinned already. The pin stays if that path goes down. A volume that's on it stays there, and one that isn't yet has nowhere to go until it's up again, even if its own path is disabled and a third is up.
- The pinned path can't be disabled, and another can only be while some other path is up. Disabling a disabled path is always accepted, and changes nothing.
- Enabling works on any path. It ends a disabling, and forgets every host's marks and counts on that path. The score stays.
- A path that's added starts up at 0, with no marks or counts, even if the volume once had one of that name. One that's left out is gone at once, and naming it gets 400 `unknown_path`. The list's order doesn't matter, and the list that the volume already has is always accepted, and changes nothing.
- A volume whose own path is left out moves in that change, as if the path weren't up. Otherwise the usual rules decide on the new list, so adding a path can start a drain or a move.
- A list that leaves a path out gets the first of these 409s that applies: `path_pinned` if that's the pinned path, `last_path` if no listed path would be up, and if it's the volume's own path, `pinned_path_down` if the volume is waiting for a pinned path that's down, or `path_in_use` if a command is in flight. None of them starts a drain.
- A retry under the same idempotency key gets the first reply, so it may name a path that has been left out since.
- A volume starts on the first path listed. Of several clearly better paths it takes the lowest score, and then the first name. It doesn't go back to a recovered path unless that's clearly better.
- There's no timeout and no forced move, since the old controller could still carry out a write. A command that's never reported stays in flight, and holds up the drain.
- A drain is called off if its reason goes away first, because the scores have decayed, the pin was lifted, or a path's state or the list of paths changed. Decay can't call off a drain from a path that isn't up, though it can change which path is best.
- The queue is replanned when the volume moves: each segment is sorted by block, as far as overlaps allow. Otherwise commands keep their places, even after an error.
- Commands that share a block keep their order, unless both are reads.
- A volume's hosts share one queue, so one host's barrier holds back the others' commands.
- A failed command is retried for as long as its host reports `error`. An abandoned one counts as finished, so what follows it goes ahead.
- A report that isn't about an attempt of that host's in flight is ignored, and left out of the reply's `recorded`. Finished commands aren't kept.
- Clearing a host removes its unfinished commands on that volume, queued or in flight, forgets its marks and counts there, and raises no score. If that allows a move, the volume moves in the same change. The host stays attached, and its reports on those commands are ignored.
- A cleared barrier stays while any command is ahead of it. It counts as queued, also toward the queue's limit, holds back what follows, and is never handed out. It goes in the change that leaves nothing ahead of it.
- A volume has up to 64 paths, 256 hosts and 1,000 unfinished commands. A batch that doesn't fit is refused whole, with 409 `queue_full`. Its hosts are fixed when it's made.
- A clear also gets 409 `host_has_keys` if the host is given a key while the clear waits for its turn or for a stuck volume. Once it has the volume, making a key waits for it.
- Hosts have no quota, so one can fill a shared volume's queue.
- A volume's changes take turns. One that has had no turn after 25 seconds, or whose volume is still stuck after 28, gets 503 `busy`, saves nothing, and can be sent again. One whose session or key is ended while its volume is stuck gets 401.
- All administrators have the same rights. A session lasts a week, or 12 hours if it's idle, and a 21st session ends the least recently used. A colleague whose sessions were ended can sign in again, and the pins and host keys that they made stay. Ending them ignores an idempotency key, so a repeat ends the new ones too.
- An administrator can remove any colleague, but not themselves. The colleague's login is then refused like an unknown name's, even after a restart with that name in `ADMIN_NAME`. The pins and host keys that they made stay, and a colleague can give the name to a new account.
- A change that's under way when its session or key is ended is either saved before the ending is answered, or refused. That includes the login that ends a 21st session, so a login waits for its administrator's changes that are being saved. A session that runs out of time counts as ended here once a request has been refused for it.
- A password that's refused gets 401 if its session has ended by then, and not 403 or 429. If the session ends in the instant that the password is looked up, the try still counts toward the limit on wrong ones.
- A replaced host key works until it's revoked.
