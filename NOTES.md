# Notes

## Open questions
- **Which way does a score point?** The spec says that it decays to zero, but not whether zero is good. Here it's a penalty, so lower is better, and a path's old faults are forgiven.
- **How much is "clearly better"?** The spec gives no numbers. Here the active path has to score at least twice as much as the other, plus the cost of two errors.
- **May replanning swap any two commands of a segment?** The spec only forbids crossing a barrier, but swapping two writes to one block would lose write order. So commands that overlap keep their order too, unless both are reads.
- **What if a host never reports a command?** It stays in flight, and holds up the drain. There's no timeout and no forced move, since the old controller could still carry out the write.

## Rules that must always hold
1. Queued commands move to a new path only when the old path has no commands in flight.
2. Each volume has exactly one active path at any time, and whatever is in flight is on it.
3. No command passes a barrier or an overlapping write. Replanning returns a permutation of the queue in which every command stays in the same segment.
4. No command is lost or in flight twice: it stays until its own host reports that it's finished.
5. Decay never increases a score, and eventually takes it to zero.
6. A volume leaves its path only for a pinned path or a clearly better one, and never leaves a pinned path.
7. An ended session or a revoked key stops working at once, and a host reaches only its own volumes and commands.
