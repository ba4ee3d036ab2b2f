# Notes

## Open questions about the spec
None.

## Rules that must always hold
1. The count stays exactly still during a hold, and never jumps, except back to a milestone.
2. Unless the director gives another order, the count stops and starts just when a sample or a schedule said it would. A schedule has every hold that's ahead, and no other. Its times aren't a promise in a hold with no set end.
3. A past instant always maps to the count that was in force then, even after a return to a milestone or a crash.
4. A projected liftoff outside an open window is always flagged, in every reply that gives one.
5. A hold that ends within the margin that was given puts liftoff in the window, with or without an aim.
6. A flexible hold stays within its limits, unless the director overrides it. Liftoff is as near the aim as the limits of the holds ahead allow, and so is exactly on it whenever they allow that.
7. Only the director can change the countdown. An order is carried out at most once, and a confirmed one is never lost. That goes for a `hold` that the console gives again too, and its exit code tells the truth about whether it was carried out.
8. The size of the plan never decides whether the director can stop the count.
9. No reply is larger than its request, so nobody can use the server to flood someone else. A reply never loses a hold or a warning to fit.
10. The server never takes a leap of more than 30 minutes at startup unless the operator confirms the time.

## Other rules
### The count
- The count can never be moved forward. For another launch, recycle to a milestone or use a new folder.
- Only a milestone can be given before `start`. Naming one again moves it, and names are case-sensitive.
- The count doesn't stop by itself when liftoff would miss every window. The director decides.
- At zero the count runs on as T+. It can still be recycled, as after a misfire.
- The count runs on while the server is down, and planned holds begin and end on time.

### Holds and the aim
- A `hold` or a `resume` takes the place of what's left of the current hold, even beyond a flexible hold's limits.
- After a recycle, a planned hold at the milestone itself doesn't apply again, since the count is already holding there.
- The limit of 100 planned holds is for fixed and flexible ones together, including those passed. Planning another at the same count replaces it.
- Once the count has reached a flexible hold, no `aim`, `plan` or `cancel` changes its length, even in the same millisecond.
- With no aim, the margins and `can_meet` take later holds at their LENGTH, even if a shorter one would meet a window.
- An aim is accepted even if it's out of reach. It stays set once its time has passed, and after liftoff, when `aim none` is refused too.

### Requests
- A count or a hold is under 10,000 hours, and a time in a request is in the years 1970 to 8999. Digits past a time's ninth decimal are dropped.
- An order that's in turn and in time uses up its number, even if it's refused.
- When the console gives a `hold` again, it exits with 3 if the new `status` gets no answer, and with 1 and `out_of_turn` if that answer comes after its 5 seconds. An order that was sent within them is still sent until it's answered, for up to 4 more.
- The range's network is trusted, so orders share the displays' port. A flood could keep a hold from getting through, and a forged `status` reply could get an order signed for a later time.

### The clock
- The server takes the machine's time at startup, and ignores later jumps in it. Restart the server to adopt a corrected clock. If the machine's clock is then behind what has been told, even by mistake, the server runs on from there with `clock=off`.
- For the 30 minutes, any answer to `at` or to a signed order counts as telling the present time, since it depends on it. So does a `short` for a schedule that didn't fit. A new folder whose displays have only had `not_started` has told none.
- A confirmation is for one start. If that run is asked nothing, the next start needs one too.
- A restart takes about a second longer so that time can't repeat, or up to five if the disk was slow or the machine's clock is behind.

### The disk
- Displays wait during each save. Orders get through while a save takes under two seconds, and on a slower disk they may expire.
- While the disk fails, every request that needs a save gets `unavailable`. Samples and schedules need one each second, since the server couldn't otherwise promise that the past will stay as it was told.
- A restart on a full disk may leave the server unable to save, since the store sometimes has to copy the whole history at startup. That fails after a power cut if the history is over the spare room, and now and then after any stop. Every request then gets `unavailable` until space is freed, and nothing is lost. A large plan gets there sooner, since each `plan`, `cancel` or `windows` saves it again.
- The server refuses a damaged history. But if the file is cut short after a crash, it starts from what's left with only a line in its log. The orders in the lost part are gone, as they are if an older copy of the folder is restored.
- Once a `hold`, `resume` or `recycle` has been saved, the first release can't open the folder. Once a flexible hold, an `aim` or a `resume aim` has been ordered, even if it was refused, no release from before them can.
