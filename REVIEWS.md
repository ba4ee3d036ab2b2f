# Reviews

## 2027-01-09, at cf212cf
**No bug found.**

### For the owner to decide
1. **A schedule's `liftoff` isn't flagged when it misses every window.** Give `start T-01:00:00`, one window that closes in 30 minutes, and `resume`. A sample has `in_window=no`, but a schedule has the same `liftoff` with no warning. SPEC.md says that such a liftoff is "always flagged", as does rule 3 in NOTES.md. The ticket lists the schedule's fields exactly, and has no flag, so this isn't counted as a bug. Should a schedule carry `in_window`, or is the rule only about samples?
2. **A schedule doesn't say when the server's clock is off.** After a restart with the machine's clock set back an hour (simulated), a sample has `clock=off`. A schedule's times are then an hour from the machine's, with no warning. That's also as the ticket has it. Should it carry `clock`?
3. **Displays that poll `schedule` can crowd out an order.** With the server paused, as in a slow save, a `hold` behind 150 requests of 8,192 bytes was dropped. It got through behind 100 of them, or 300 samples. The console sends it again: with 200 such requests a second, and stalls of 1.5 s, all 15 holds got through within 1.4 s, which is no worse than with samples. Another client has to send it again too.

README.md already names these gaps. Each could hurt, and each behaved as it says.
- **A clock that's fast by under 30 minutes.** A count that was running at T-00:10:00 was restarted with the clock 20 minutes fast (simulated). It came back at T+00:08:00 with `clock=ok`, its planned hold had gone by, and `hold` got `lifted_off`. Correcting the clock didn't undo that.
- **A full disk.** With one display polling, the spare room lasted about four hours (simulated), and the replies were `ok` until then. After that the count ran on and couldn't be held, until space was freed.
- **One key on two servers.** A copy of a `hold` for one held the other too.
- **A history that's cut short after a crash.** A confirmed `hold` was lost, and the count was running again. NOTES.md has this as decided.

### What was tried
On the built programs, unless it says simulated.
- **The count:** 7,500 random orders, against a separate model that ticks each millisecond and flies every length of hold. All 11,391 schedules and 1,500 past samples agreed, through restarts.
- **Callers at once:** two directors and four displays, through 30 kills and stops. About 13,000 samples, as many schedules' liftoffs, and 4,577 repeated orders kept their answers. So did schedules that raced a `plan` under simulated faults.
- **Input:** the edges of sizes, counts and years; leap seconds and offsets; odd names, keys and console words; cut and altered signatures; IPv6, and listening on every address.
- **The folder:** removed, moved, replaced or emptied while in use, when no order was confirmed; cut short or damaged; reached through a link; and written by an earlier release. `--confirm-time` was tried on both sides of its 5 minutes.
- **Size:** with 100 flexible holds, 5,000 orders of 191 windows each took at most 8 ms apiece. A restart with that history took a second.

### Small things
- README.md's bash example can't be stretched to 8,192 bytes. Here, `printf '%-8192s'` sent two datagrams of 4,096, so a schedule of 100 holds got `short`. The console is fine.
- A `DIRECTOR_KEY` that begins with `base64:` isn't used as it's written, so a client that signs with that text gets `forbidden`. The console works with it.
- A start that's refused for its time does write to an earlier release's folder. The release from before flexible holds still opened it, with the same count.
