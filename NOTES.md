# Notes

## Open questions
- **Which way does a score point?** The spec says that it decays to zero, but not whether zero is good. Here it's a penalty, so lower is better, and a path's old faults are forgiven.
- **How much is "clearly better"?** The spec gives no numbers. Here the active path has to score at least twice as much as the other, plus the cost of two errors.
- **Should an idle path be trusted?** Its score decays to zero whether or not it works. So a volume whose commands take 100 ms or more keeps trying its other paths: at 150 ms, it drained and moved to a dead path every 270 seconds. A pin stops that. Hosts could probe idle paths instead, which would need a new kind of report.
- **May replanning swap any two commands of a segment?** The spec only forbids crossing a barrier, but swapping two writes to one block would lose write order. So commands that overlap keep their order too, unless both are reads.
- **What if a host never reports a command?** It stays in flight, and holds up the drain. There's no timeout and no forced move, since the old controller could still carry out the write. Once the scores have decayed the drain is called off, and the flaky path gets commands again.
- **Should an administrator be able to clear a dead host?** One barrier of its own stops every host of the volume. Clearing it takes acting as that host (below), and each abandoned command counts as an error, so two can move the volume off a healthy path. A route could drop a fenced host's commands without charging the path.
- **Should hosts be limited?** One host can fill a shared volume's queue. And each submission or dispatch, even an empty one, keeps about 600 bytes for a day, which is 0.5 GB for a host that polls ten times a second. There's no quota, since the spec gives no rates.
- **Should an administrator be removable?** The spec only asks to end their sessions, so someone who has left can sign in again.

## Rules that must always hold
1. Queued commands move to a new path only when the old path has no commands in flight.
2. Each volume has exactly one active path at any time, and whatever is in flight is on it.
3. No command passes a barrier or an overlapping write. Replanning returns a permutation of the queue in which every command stays in the same segment.
4. No command is lost or in flight twice: it stays until its own host reports that it's finished.
5. Decay never increases a score, and eventually takes it to zero, however busy the volume is.
6. A volume leaves its path only for a pinned path or a clearly better one, and never leaves a pinned path.
7. An ended session or a revoked key stops working at once, and a host reaches only its own volumes and commands.
8. Changes that are waiting for one volume don't hold up another volume.

## Other rules
- A score is in thousandths of a millisecond, up to 1,000,000,000. A command that took longer than the score raises it by an eighth of the difference, an error adds 50,000 more, and no report lowers it.
- A score loses an eighth, rounded toward zero, every 10 seconds, including while the service is down.
- A volume starts on the first path listed. Of several clearly better paths it takes the lowest score, and then the first name. It doesn't go back to a recovered path unless that's clearly better.
- A drain is called off if its reason goes away first, because the scores have decayed or the pin was lifted.
- The queue is replanned when the volume moves: each segment is sorted by block, as far as overlaps allow. Otherwise commands keep their places, even after an error.
- A volume's hosts share one queue, so one host's barrier holds back the others' commands.
- A failed command is retried for as long as its host reports `error`. An abandoned one counts as finished, so what follows it goes ahead.
- A report that isn't about an attempt of that host's in flight is ignored, and left out of the reply's `recorded`. Finished commands aren't kept.
- To clear a dead host's commands, fence it, revoke its keys, make a new one, and report them as abandoned. Its queued ones have to be dispatched first.
- A volume has up to 64 paths, 256 hosts and 1,000 unfinished commands. A batch that doesn't fit is refused whole, with 409 `queue_full`. Its paths and hosts are fixed when it's made.
- A volume's changes take turns. One that has had no turn after 25 seconds gets 503 `busy`, saves nothing, and can be sent again.
- All administrators have the same rights. A session lasts a week, or 12 hours if it's idle, and a 21st session ends the least recently used. A colleague whose sessions were ended can sign in again, and the pins and host keys that they made stay.
- A change that's under way when its session or key is ended is either saved before the ending is answered, or refused.
- A replaced host key works until it's revoked.
