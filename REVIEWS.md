# Reviews
The owner has answered every question in the two reviews of 2027-01-09. README.md and NOTES.md say what holds now.

## 2027-01-09, at cf212cf
**No bug found.**

### For the owner to decide
1. **A schedule's `liftoff` isn't flagged when it misses every window.** Give `start T-01:00:00`, one window that closes in 30 minutes, and `resume`. A sample has `in_window=no`, but a schedule has the same `liftoff` with no warning. SPEC.md says that such a liftoff is "always flagged", as does rule 3 in NOTES.md. The ticket lists the schedule's fields exactly, and has no flag, so this isn't counted as a bug. Should a schedule carry `in_window`, or is the rule only about samples?
2. **A schedule doesn't say when the server's clock is off.** After a restart with the machine's clock set back an hour (simulated), a sample has `clock=off`. A schedule's times are then an hour from the machine's, with no warning. That's also as the ticket has it. Should it carry `clock`?
3. **Displays that poll `schedule` can crowd out an order.** With the server paused, as in a slow save, a `hold` behind 150 requests of 8,192 bytes was dropped. It got through behind 100 of them, or 300 samples. The console sends it again: with 200 such requests a second, and stalls of 1.5 s, all 15 holds got through within 1.4 s, which is no worse than with samples. Another client has to send it again too.

README.md already names these gaps. Each could hurt, and each behaved as it says.
- **A clock that's fast by under 30 minutes.** A count that was running at T-00:10:00 was restarted with the clock 20 minutes fast (simulated). It came back at T+00:08:00 with `clock=ok`, its planned hold had gone by, and `hold` got `lifted_off`. Correcting the clock didn't undo that.
- **A full disk.** With one display polling, the spare room lasted about four hours (simulated), and the replies were `ok` until then. After that the count ran on and couldn't be held, until space was freed.
- **One key on two servers.** A copy of a `hold` for one held the other too.
- **A history that's cut short after a crash.** A confirmed `hold` was lost, and the count was running again. NOTES.md has this as decided.

### What was tried
On the built programs, unless it says simulated.
- **The count:** 7,500 random orders, against a separate model that ticks each millisecond and flies every length of hold. All 11,391 schedules and 1,500 past samples agreed, through restarts.
- **Callers at once:** two directors and four displays, through 30 kills and stops. About 13,000 samples, as many schedules' liftoffs, and 4,577 repeated orders kept their answers. So did schedules that raced a `plan` under simulated faults.
- **Input:** the edges of sizes, counts and years; leap seconds and offsets; odd names, keys and console words; cut and altered signatures; IPv6, and listening on every address.
- **The folder:** removed, moved, replaced or emptied while in use, when no order was confirmed; cut short or damaged; reached through a link; and written by an earlier release. `--confirm-time` was tried on both sides of its 5 minutes.
- **Size:** with 100 flexible holds, 5,000 orders of 191 windows each took at most 8 ms apiece. A restart with that history took a second.

### Small things
- README.md's bash example can't be stretched to 8,192 bytes. Here, `printf '%-8192s'` sent two datagrams of 4,096, so a schedule of 100 holds got `short`. The console is fine.
- A `DIRECTOR_KEY` that begins with `base64:` isn't used as it's written, so a client that signs with that text gets `forbidden`. The console works with it.
- A start that's refused for its time does write to an earlier release's folder. The release from before flexible holds still opened it, with the same count.

## 2027-01-09, a second review, at a3fade3
**No bug found.** The three questions above are still open.

### For the owner to decide
1. **The spare room lasts about a minute if whatever filled the disk is still writing.** With the count running and one display polling, the disk was filled, and another writer went on taking any space that came free.

   | The other writer's pace | Time until requests got `unavailable` |
   |-|-|
   | Stopped | 4.5 to 7 hours |
   | 1 KB a second | 11 minutes |
   | 10 KB a second | 84 seconds |
   | 100 KB a second or more | 72 seconds |

   Then `console hold` exited with 3, and the count ran on. About half of the spare room (state.room) was still unused. Nothing was lost, and it recovered as soon as space was freed. README.md says that a `hold` goes on "on a disk that has just filled", until the room is used up, so this isn't counted as a bug. But it doesn't say that another program can use it up, and a runaway log would. Should the data have a disk of its own?
2. **A clock that's slow at a restart isn't caught, if it's slow by less than the length of the stop.** A count was holding at T-00:30:00, with 5 minutes of hold left in its window. The server was down for 12 minutes, and came back with the machine's clock 10 minutes slow. A sample had `in_window=yes`, `can_meet=yes`, `hold_max` of 3 minutes and `clock=ok`, though by the true time the window had been lost 7 minutes before. README.md says that nothing proves the clock right, but only warns of a fast one. Should it warn of this too?
3. **The console gives an order with no warning while `clock=off`.** In that same run, once the machine's clock was corrected, `console resume` printed just its `time` and exited with 0. The count was then running by a clock that was 10 minutes slow, so the restart that NOTES.md advises took it from T-00:30:00 to T-00:20:00 at once. Should the console pass on the `clock=off` in the `status` that it reads?
4. **A `hold` can lose to a routine order, and the console doesn't try again.** While a script gave `plan` orders without a pause, 4 of 100 `console hold` calls got `out_of_turn` and exited with 1. The director is told, but has to give the hold again. Should the console do that itself, for `hold` alone?

### What was tried
The first review only simulated clocks and disks, and had no network faults. This one used the built programs, and changed the results of their system calls. So the full disk was a quota put on the server's writes, and not a real volume. Power cuts weren't tried.
- **A bad network:** 1,000 orders from two consoles at a time, with datagrams lost, copied and delayed by up to 8 s, while the server was killed and its disk failed. Every exit code was true: each 0 was carried out once, and no 1 or 3 ever was. All 21,894 samples kept their answers.
- **A failing disk or socket:** failed writes, syncs, reads and sends, for up to a minute. Samples came back as soon as the fault ended, and none was contradicted. Nothing was lost in 52 starts that were killed or failed at a write or a sync.
- **A slow disk:** saves of 1.5 and 1.95 s, steady or alternating with fast ones, under up to 500 samples a second. All 96 holds were carried out, though for one the console exited with 4.
- **The clock:** reset while running, by 200 ms up to centuries; a restart in 1970; and gaps of 29:49 and 30:11.
- **A long run:** seven days on a fast clock, with 100 flexible holds, an aim and 566,000 samples. Those that were checked kept to the first schedule. Memory stayed under 10 MB, and the folder under 5 MB.
- **Size:** 120,000 orders took under 2 ms each, and didn't push the time ahead. A million requests didn't add to memory. With memory full, `windows` got `unavailable`, and `hold` still worked.
- **Mistakes and strangers:** a second server on the same port, `DATA_THERE`, a data folder with other files in it, and datagrams from port 0 or from the server's own port.
