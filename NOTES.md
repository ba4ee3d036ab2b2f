# Notes

## Open questions about the spec
None.

## Rules that must always hold
1. The count stays exactly still during a hold.
2. A past instant always maps to the count that was in force then, even after a restart.
3. A projected liftoff outside an open window is always flagged, in every reply that gives one.
4. If I end a hold within the time that I was given, liftoff is in the window, with or without an aim.
5. The count only stops or starts when the displays were told it would, or when the director says so. It never jumps, except back to a milestone.
6. Only the director can change the countdown. An order is carried out at most once, and a confirmed one is never lost.
7. Nobody can use the server to flood someone else: no reply is larger than its request.
8. The server never takes a leap of more than 30 minutes at startup unless the operator confirms the time.
9. The size of the plan never decides whether the director can stop the count.
10. With an aim, liftoff is exactly on it whenever the flexible holds ahead allow that, and is otherwise as near as they allow.
11. A flexible hold stays within its limits, and ends when displays were told, unless the director overrides it.
12. A schedule that I'm shown has every hold that's ahead, and no other.
13. Unless the director gives another order, or the count is in a hold with no set end, it stops and starts just when the schedule said.
14. One `hold` from the console is carried out at most once, and its exit code tells me the truth about whether it was.

## Other rules
- A data folder has one count, and `start` works once. The count can never be moved forward. For another launch, recycle to a milestone or use a new folder.
- Only a milestone can be given before `start`. Naming one again moves it.
- At zero the count runs on as T+. It can't be held then, but it can be recycled, as after a misfire.
- A `hold` or a `resume` during a planned hold takes the place of what's left of it, even beyond a flexible hold's limits.
- After a recycle, the planned holds after the milestone apply again. One at the milestone itself doesn't, since the count is already holding there.
- There can be 100 planned holds, fixed and flexible together, including those passed, and one for each count. Planning another at the same count replaces it.
- A count or a hold is under 10,000 hours, and a time in a request is in the years 1970 to 8999.
- The margins and `can_meet` judge each length of the current hold by the liftoff that it would really give, under the present aim. With no aim, later holds last their LENGTH, even if a shorter one would meet a window.
- A flexible hold's length is settled when the count reaches it. No `aim`, `plan` or `cancel` changes it after that, even one in the same millisecond.
- An aim is accepted even if it's out of reach or outside every window, and the holds follow it, even out of a window.
- Only `aim none` and a recycle drop the aim. It stays set once its time has passed, and after liftoff, when `aim none` is refused too.
- A schedule that's larger than its request gets `short`, and never loses a hold or a warning to fit (rules 3, 7 and 12). The largest request has room for any plan.
- An order that's in turn and in time uses up its number, even if it's refused.
- When the console gives a `hold` again, it exits with 3 if the new `status` gets no answer, and with 1 and `out_of_turn` if that answer comes after its 5 seconds. An order that was sent within them is still sent until it's answered, for up to 4 more.
- The count runs on while the server is down, and planned holds begin and end on time.
- The server takes the machine's time at startup, and ignores later jumps in it. Restart the server to adopt a corrected clock.
- For the 30 minutes, any answer to `at` or to a signed order counts as telling the present time, since it depends on it. So does a `short` for a schedule that didn't fit. A new folder whose displays have only had `not_started` has told none.
- A confirmation is for one start. If that run is asked nothing, the next start needs one too.
- The server's time never goes back. If the machine's clock is behind what has been told, even by mistake, the server runs on from there with `clock=off`.
- Displays wait during each save. Orders get through while a save takes under two seconds, and on a slower disk they may expire.
- A restart takes about a second longer so that time can't repeat, or up to five if the disk was slow or the machine's clock is behind.
- While the disk fails, every request that needs a save gets `unavailable`. Samples and schedules need one each second.
- Once a `hold`, `resume` or `recycle` has been saved, the first release can't open the folder. Once a flexible hold, an `aim` or a `resume aim` has been ordered, even if it was refused, no release from before them can.

### Decided by the owner
- "A restart" is both the count's and the server's. The past survives a return to a milestone, and it survives a crash.
- With several windows, a sample says how much longer the hold can last both for the one that the count is aimed at, and for the last.
- The count doesn't stop by itself when liftoff would miss every window. The liftoff is flagged, and the director decides.
- The director supplies the windows and milestones, by the same kind of request as a hold.
- Displays see an error when the disk fails, since the server couldn't record a hold then, or promise that the past will stay as it was told.
- The range's network is trusted, so replies are unsigned and orders share the port. A flood could keep a hold from getting through, and a forged `status` reply could get an order signed for a later time.
- The server refuses a damaged history. But if the file is cut short after a crash, it starts from what's left with only a line in its log. The orders in the lost part are gone, as they are if an older copy of the folder is restored.
- A restart on a full disk may leave the server unable to save, since the store sometimes has to copy the whole history at startup. That fails after a power cut if the history is over the spare room, and now and then after any stop. Every request then gets `unavailable` until space is freed, and nothing is lost. A large plan gets there sooner, since each `plan`, `cancel` or `windows` saves it again.
- A full disk's spare room may last under a minute if another program takes the space that comes free. The operator keeps the data on a volume that nothing else writes to.
- A clock that's slow at a restart, by less than the length of the stop, isn't caught.
- Large requests can crowd out an order while the server is stalled, so every client has to send its order again until it's answered.
- Digits past a time's ninth decimal are dropped.
