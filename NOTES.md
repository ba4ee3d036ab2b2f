# Notes

## Open questions about the spec
- **Does "a restart" mean the count's or the server's?** Both are covered: the past survives a return to a milestone, and it survives a crash.
- **Which window does "how much longer the hold can last" mean, when there are several?** A sample gives both answers: for the window that the count is aimed at, and for the last one.
- **Should the count stop by itself when liftoff would miss every window?** It doesn't. The liftoff is flagged, and the director decides.
- **Who supplies the windows and milestones?** The director does, by the same kind of request as a hold.
- **What should displays see when the disk fails?** An error. The server couldn't record a hold then, or promise that the past will stay as it was told.

## Rules that must always hold
1. The count stays exactly still during a hold.
2. A past instant always maps to the count that was in force then, even after a restart.
3. A projected liftoff outside an open window is always flagged.
4. If I end a hold within the time that I was given, liftoff is in the window.
5. The count only stops or starts when the displays were told it would, or when the director says so. It never jumps, except back to a milestone.
6. Only the director can change the countdown. An order is carried out at most once, and a confirmed one is never lost.
7. Nobody can use the server to flood someone else: no reply is larger than its request.
