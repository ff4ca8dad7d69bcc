# Multipath Drain Scheduler

An HTTP service on Postgres that moves a storage volume's queued commands to a healthier controller, once those in flight have drained. SPEC.md describes it.
