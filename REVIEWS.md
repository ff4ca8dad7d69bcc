# Reviews

## 2027-01-07, of 88fe91b

I ran the built program on Postgres, as one copy and as two. I tried:

- Strangers, revoked keys and unattached hosts, malformed bodies and ids, and 200 random lists of path names such as `NULL`, `{a,b}`, quotes and backslashes.
- Retries across replaced keys, and keys whose maker was removed.
- Revoking a key that's in heavy use, and removing an administrator whose clear, revocation or change of paths was waiting.
- Killing a copy 122 times while two hosts worked through 1,200 commands and the paths changed. None was lost or finished twice. I also froze a copy under load.
- 64 of the longest paths with 256 hosts' marks and 1,000 commands in flight (at most 0.2 s for each request, sent alone), 3,060 requests waiting for one volume, and 3,000 volumes decaying at once.

### Bugs

I found one.

**1. A clear's retry is refused, and doesn't show the writes in doubt, once the host has a new key.**

- Input: a host submits writes to blocks 1 and 2, and takes the first. Revoke its key. Send `POST /volumes/1/hosts/1/clear` with an `Idempotency-Key`. It's saved, but suppose that the reply is lost. Make the host a new key, as a colleague who's rebuilding it would. Send the same clear again, under the same `Idempotency-Key`.
- Right answer: 200 with the first `cleared` list, where command 1 is `in_flight`. README.md says "Send an `Idempotency-Key` to get the same list from a retry", and nothing else shows which writes are in doubt.
- What it did: 409 `host_has_keys`, just as for a clear that never happened, with no header to say that it had. The list only comes back if the new key is revoked and the same `Idempotency-Key` is sent. Revoking it and clearing afresh gets `"cleared":[]`, as if no write were in doubt.

### For the owner to decide

I saw each of these. They look deliberate, or need unusual conditions, but could hurt a user.

1. **Seven stuck volumes hold up the rest.** I held their rows locked from psql for 10 s, with two submissions waiting on each. A submission to an idle volume then took 8.8 s, while `/healthz` gave 200. With six it took 0.01 s. With no outside lock, but 16 volumes polled hard enough to load the machine, it took up to 1.7 s. Should rule 8 in NOTES.md cover several volumes at once?
2. **A key that's revoked first can't be replaced.** `replaces` then gets 404, and a submission that's retried under a new key is queued twice. So after a leak, make the replacement before you revoke. README.md doesn't give that order.
3. **A dispatch's retry can name a path that's gone.** A host took a write on a, reported an error, and a was left out. A retry of that dispatch still showed the write `in_flight` on a. A host that replays old requests after a restart could send it again there.
4. **What follows a barrier can go with no flush.** Host H queued a write, G a barrier, and H another write. Once G was cleared, H got its second write, and the barrier was never handed to anyone. A barrier also goes ahead after an `abandoned` write, and other hosts aren't told.
5. **Disabling can stop a volume that has a healthy path.** It was on a, and pinned to b, which went down before it got there. Disabling a got 200, and nothing more was handed out, though c was up. Leaving a out is refused in that state.
6. **A busy volume's own path can't be left out without disabling it first,** although the ticket asks for that. It gets 409 `path_in_use`, and commands are still handed out on it. This is the open question in NOTES.md.
7. **A new or unprobed path is taken on trust.** With a at 100,000, adding a path named `typo` moved the volume there at once.
8. **One host can hurt the others on its volume.** After G marked b and c, the volume stayed on a through ten of H's errors. G's 1,000 barriers got H's write 409 `queue_full`.
9. **Ending a colleague's sessions doesn't keep them out.** They signed in again at once. Only removal does.
10. **A change goes by the scores from before it waited for its volume's lock.** A pin was lifted while I held the lock for 14 s. The volume left a for its score of 100,000, which by then should have been 87,500.

## 2027-01-07, a second review, of a5cb6fd

I ran the built program on Postgres, as two copies, and looked where the first review didn't. Its bug and its ten questions aren't repeated here. I tried:

- What else waits while one volume is locked: logins, logouts, handovers, and making, replacing and revoking keys. Also waits of over 30 s, twin requests, and clients that hang up.
- Administrators against each other, removing oneself by another spelling of one's id, 184 administrators, 1,000 keys for one host, and a clear's retry after a new login or password.
- Paths that differ only in case or look like UUIDs or numbers, the largest blocks and latencies, odd JSON and idempotency keys, and README.md's examples.
- Ending every database connection 38 times while 556 commands ran. None was lost or handed out twice, and decay went on. Also a restore from a backup, and four copies starting at once on an empty schema.
- The largest volume, with five callers at once (at most 0.5 s for a request), and sweeping 500,000 expired idempotency keys, which outpaced new ones.

### Bugs

I found two. Both need a change that's kept waiting for its volume, and neither loses a command.

**1. Revoking a key lets one stuck volume hold up other hosts on other volumes.**

- Input: host H is on volume 1, and shares volume 2 with G. Hold volume 1 for 10 s, from psql: `begin; select 1 from volume where id = 1 for update; select pg_sleep(10); commit`. Then send these, 0.4 s apart and to one copy, without waiting for replies: H submits to volume 1, an administrator revokes H's key, H submits twice to volume 2, and G submits to volume 2.
- Right answer: G gets 201 at once, by rule 8 in NOTES.md: "Changes that are waiting for one volume don't hold up another volume." It takes 0.01 s if the revocation is left out.
- What it did: G waited 8.1 s, until volume 1 was free. When H instead dispatched once on each of 12 volumes of its own, G waited 10.4 s on a volume that H isn't even attached to, while `/healthz` gave 200.
- It doesn't need psql. H polled volume 1 and 16 others, and I froze the other copy with SIGSTOP while that was serving volume 1. Revoking H's key then held up G's own volume on the healthy copy for 5.8 s, three times out of three, against 0.04 s with no revocation. With volume 1 merely busy, it was under 0.1 s. Unlike the first review's first question, this takes only one stuck volume.

**2. A change is saved after a 21st login has ended its session.** This one is minor.

- Input: hold a volume in the same way for 5 s. An administrator sends a pin, which waits. They then log in 20 more times, which ends the pin's session.
- Right answer: the pin is saved before the last login is answered, or is refused. NOTES.md says "A change that's under way when its session or key is ended is either saved before the ending is answered, or refused", and that "a 21st session ends the least recently used".
- What it did: the logins were all answered within 0.4 s. The old token then got 401, and the volume had no pin. About 4 s later the pin got 200. A logout, a handover and a removal each wait for such a pin.

### For the owner to decide

I saw each of these.

1. **One session can keep a colleague out, with no password.** It sent `DELETE /admins/:id/sessions` for them in a loop. Against one such connection, the colleague logged in and tried to remove its owner 200 times, and never succeeded, in four runs. Against four connections, they couldn't end its sessions either. Their right password sometimes got 403 `bad_password`, and then 429 for too many wrong ones. A stolen session could do this to each administrator, for up to its week. Should ending a colleague's sessions take a password, or have a rate limit?
2. **A request that its client gave up on can undo a later one.** While a volume was locked, I sent three enablings of a to one copy, under different idempotency keys, and hung up on each. I then disabled a through the other copy, and got 200. A second later a was `up`, so the volume could move to a controller that's being serviced.
3. **Restoring a backup hands out finished writes again.** I took a dump while a write to block 7 was queued, and finished that write and a newer one to the same block. After the restore, the host was handed the older write, its next command got an id that had been used, and a key that had been revoked worked again. README.md says nothing of backups.
4. **A removed administrator can keep two ways in.** The host keys that they made still work, as NOTES.md says, and so does an account that they added, under the `initial_password` that they chose. Nothing makes its holder change that, and `GET /admins` doesn't say who added whom.
5. **Nothing lasting says what a clear dropped.** The log's line names the caller and `POST /volumes/:volume_id/hosts/:host_id/clear`, but not the volume, the host or the commands. A colleague who takes over and sends the same clear, under the same `Idempotency-Key`, gets 200 with `"cleared":[]`, as if no write were in doubt. README.md doesn't say that the retry has to be the same administrator's.
6. **A volume keeps moving between equally slow paths.** Every command took 200 ms on either path, and every probe 0.3 ms. It moved after 2, 66 and 172 s, and each move needs a drain.
