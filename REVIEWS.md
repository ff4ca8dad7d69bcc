# Reviews

## 2027-01-07, of 88fe91b

I ran the built program on Postgres, as one copy and as two. I tried:

- Strangers, revoked keys and unattached hosts, malformed bodies and ids, and 200 random lists of path names such as `NULL`, `{a,b}`, quotes and backslashes.
- Retries across replaced keys, and keys whose maker was removed.
- Revoking a key that's in heavy use, and removing an administrator whose clear, revocation or change of paths was waiting.
- Killing a copy 122 times while two hosts worked through 1,200 commands and the paths changed. None was lost or finished twice. I also froze a copy under load.
- 64 of the longest paths with 256 hosts' marks and 1,000 commands in flight (at most 0.2 s for each request, sent alone), 3,060 requests waiting for one volume, and 3,000 volumes decaying at once.

### Bugs

I found one.

**1. A clear's retry is refused, and doesn't show the writes in doubt, once the host has a new key.**

- Input: a host submits writes to blocks 1 and 2, and takes the first. Revoke its key. Send `POST /volumes/1/hosts/1/clear` with an `Idempotency-Key`. It's saved, but suppose that the reply is lost. Make the host a new key, as a colleague who's rebuilding it would. Send the same clear again, under the same `Idempotency-Key`.
- Right answer: 200 with the first `cleared` list, where command 1 is `in_flight`. README.md says "Send an `Idempotency-Key` to get the same list from a retry", and nothing else shows which writes are in doubt.
- What it did: 409 `host_has_keys`, just as for a clear that never happened, with no header to say that it had. The list only comes back if the new key is revoked and the same `Idempotency-Key` is sent. Revoking it and clearing afresh gets `"cleared":[]`, as if no write were in doubt.

### For the owner to decide

I saw each of these. They look deliberate, or need unusual conditions, but could hurt a user.

1. **Seven stuck volumes hold up the rest.** I held their rows locked from psql for 10 s, with two submissions waiting on each. A submission to an idle volume then took 8.8 s, while `/healthz` gave 200. With six it took 0.01 s. With no outside lock, but 16 volumes polled hard enough to load the machine, it took up to 1.7 s. Should rule 8 in NOTES.md cover several volumes at once?
2. **A key that's revoked first can't be replaced.** `replaces` then gets 404, and a submission that's retried under a new key is queued twice. So after a leak, make the replacement before you revoke. README.md doesn't give that order.
3. **A dispatch's retry can name a path that's gone.** A host took a write on a, reported an error, and a was left out. A retry of that dispatch still showed the write `in_flight` on a. A host that replays old requests after a restart could send it again there.
4. **What follows a barrier can go with no flush.** Host H queued a write, G a barrier, and H another write. Once G was cleared, H got its second write, and the barrier was never handed to anyone. A barrier also goes ahead after an `abandoned` write, and other hosts aren't told.
5. **Disabling can stop a volume that has a healthy path.** It was on a, and pinned to b, which went down before it got there. Disabling a got 200, and nothing more was handed out, though c was up. Leaving a out is refused in that state.
6. **A busy volume's own path can't be left out without disabling it first,** although the ticket asks for that. It gets 409 `path_in_use`, and commands are still handed out on it. This is the open question in NOTES.md.
7. **A new or unprobed path is taken on trust.** With a at 100,000, adding a path named `typo` moved the volume there at once.
8. **One host can hurt the others on its volume.** After G marked b and c, the volume stayed on a through ten of H's errors. G's 1,000 barriers got H's write 409 `queue_full`.
9. **Ending a colleague's sessions doesn't keep them out.** They signed in again at once. Only removal does.
10. **A change goes by the scores from before it waited for its volume's lock.** A pin was lifted while I held the lock for 14 s. The volume left a for its score of 100,000, which by then should have been 87,500.
