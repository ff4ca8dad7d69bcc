# Notes

## Rules that must always hold
1. A volume and its queued commands leave a path only once nothing is in flight on it. They leave only for the pinned path, for a clearly better one, or because their own isn't up or is left out of the list. A volume never leaves its pinned path.
2. Each volume has exactly one active path at any time, and whatever is in flight is on it.
3. A volume never moves to a path that's down or disabled, and nothing is handed out on a disabled one.
4. No command is lost, is in flight twice, or passes an overlapping write or a barrier, even a cleared one. A command stays until its own host reports that it's finished, or an administrator clears that host while it has no working key. Replanning returns a permutation of the queue in which every command stays in the same segment.
5. Decay never increases a score, and eventually takes it to zero, however busy the volume is.
6. Only the host that marked a path down, or an administrator, can lift that mark.
7. Once a change of paths is accepted, the volume's paths are exactly those listed, and those that stay keep their scores, their states, and every host's marks and counts. A refused change saves nothing.
8. A retry of a saved clear gets the first reply, whatever keys its host has by then, and clears nothing more.
9. An ended session, a revoked key or a removed administrator can do nothing more. A host reaches only its own volumes and commands.
10. Nobody ends a colleague's sessions without giving their own password, and at least one administrator always remains.
11. Changes that are waiting for their volumes don't hold up another volume, even while a key or a session is being ended.

## Other rules

Scores:
- A score is a penalty, so lower is better. It's in thousandths of a millisecond, up to 1,000,000,000. A command or a probe that took longer than its path's score raises that by an eighth of the difference, and an error or an abandoned command adds 50,000 more. A probe counts whatever its path's state, and a clear costs no path anything.
- A score loses an eighth, rounded toward zero, every 10 seconds, including while the service is down. A volume that's kept locked by refused requests alone may show old scores, until a change is accepted.
- A path is clearly better if it's up, and the active one scores at least twice as much, plus the cost of two errors. A change goes by the scores as its transaction begins.

Moves:
- A volume starts on the first path listed. Of paths that score the same, it moves to the first by name. It doesn't go back to a recovered path unless the usual rules take it there.
- There's no timeout and no forced move, since the old controller could still carry out a write. A command that's never reported stays in flight, and holds up the drain.
- A drain is called off, or turns to another path, if its reason goes away first: the scores have decayed, the pin was lifted, or a path's state or the list of paths changed.
- A volume whose path is down, and that has nowhere to go, isn't draining and goes on handing out commands.
- Only a path that's up can be pinned, even if it's pinned already. The pin stays if that path goes down. A volume that isn't on it yet then has nowhere to go, even if its own path is disabled and a third is up.

Paths:
- A path is `disabled` if an administrator has disabled it, else `down` if any host has marked it, else `up`.
- A request's probes count in order, and any move is decided after the last. If one names an unknown path, none counts. Other hosts' probes, command reports and time affect neither a host's mark nor its count toward one.
- Enabling works on any path, and forgets every host's marks and counts there, but not the score. Clearing a host forgets its marks and counts on that volume.
- Disabling gets 409 `path_pinned` for the pinned path, and `last_path` if no other path is up. A path that's already disabled is always accepted.
- A path that's added starts up at 0, with no marks or counts, even if the volume once had one of that name. So it can start a drain or a move, and a dispatch can name it before the host has probed it. One that's left out is gone at once, and naming it gets 400 `unknown_path`.
- A list of paths may be in any order, and one that leaves nothing out is always accepted. Any other gets the first of these 409s that applies: `path_pinned` if it leaves out the pinned path, and `last_path` if no listed path would be up. If it leaves out the volume's own path, it gets `pinned_path_down` while the volume is waiting for a pinned path that's down, or `path_in_use` while a command is in flight, and otherwise the volume moves in that change.

Commands:
- A volume's hosts are fixed when it's made. They share one queue, so one host's barrier holds back the others' commands. A batch that doesn't fit is refused whole, with 409 `queue_full`.
- The queue is replanned when the volume moves: each segment is sorted by block, as far as overlaps allow. A failed command keeps its place, and is retried for as long as its host reports `error`.
- A different request under an idempotency key that has been used gets 409 `key_reused`, and saves nothing.
- A report that isn't about an attempt of that host's in flight is ignored, and left out of the reply's `recorded`. Of several on one attempt, the first decides. Finished commands aren't kept.
- A cleared host stays attached, and the volume moves in the same change if the clear allows that. A cleared barrier that stays is shown as `cleared`, and counts as queued, also toward the queue's limit.
- A clear also gets 409 `host_has_keys` if the host is given a key while the clear waits for its turn or for a stuck volume. Once it has the volume, making a key waits for it.

Sessions and keys:
- All administrators have the same rights. A session lasts a week, or 12 hours if it's idle, and a 21st session ends the least recently used.
- A colleague whose sessions were ended can sign in again. Ending them ignores an idempotency key, so a repeat ends the new ones too. Pins and host keys outlast the sessions and the account of whoever made them.
- An administrator can remove any colleague, but not themselves. The colleague's login is then refused like an unknown name's, even after a restart with that name in `ADMIN_NAME`, but a colleague can give the name to a new account.
- A change that's under way when its session or key is ended is either saved before the ending is answered, or gets 401, as one that's waiting for a stuck volume does. That includes the login that ends a 21st session, so a login waits for its administrator's changes that are being saved. A session that runs out of time counts as ended here once a request has been refused for it.
- A password that's refused gets 401 if its session has ended by then, and not 403 or 429. If the session ends in the instant that the password is looked up, the try still counts toward the limit on wrong ones.
