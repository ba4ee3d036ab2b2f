# Countdown time server

A UDP time server for a launch countdown. Displays ask it for the count, whether it's running and what changes next. The director plans holds, calls surprise ones, aims at a liftoff time and returns the count to a milestone. Every sample says whether liftoff is in an open window, and how much longer the hold can last. A schedule gives the times of every hold that's ahead. A liftoff that misses every window is flagged in every reply that gives it. The whole history is saved, so any past instant can be looked up.

## Running it
Build the server and the director's console, and start the server. It keeps its history in `--data`, which is `data` by default.

    stet build && stet build src/console
    export DIRECTOR_KEY='replace this with a long random secret'
    tmp/main --listen 127.0.0.1:9123 &

**Keep the data on a volume that nothing else writes to.** If another program fills the disk, the count may soon be impossible to hold, as under A full disk.

After the first run, set `DATA_THERE=1`. The server then refuses to start if its history is missing, where a mistyped `--data` would otherwise begin an empty one.

The server can't tell a fast clock from a long stop, and its time never goes back. So if the machine's clock is more than 30 minutes (give or take 10 seconds) after the latest time that the folder has told anyone, it refuses to start. It prints both times, changes nothing and exits with 5. A server that sat unasked counts as stopped, and a folder that has told no time always starts. Correct the clock, or if it's right, read the present time from **another** clock and pass that:

    tmp/main --listen 127.0.0.1:9123 --confirm-time 2040-01-08T14:00:00Z &

If that's within 5 minutes of the machine's clock, the server starts on the machine's time, and the count has run on through the gap. Otherwise it refuses again. With no long gap the time is ignored, but one that can't be read always exits with 2. **A clock that's fast by less than 30 minutes isn't caught. Nor is one that's slow by less than the length of the stop,** so the server then has `clock=ok`, and may show a window as open that has really been lost.

Set up a count and run it:

    console() { tmp/console --server 127.0.0.1:9123 "$@"; }
    console start T-00:10:00
    console milestone top T-00:10:00
    console plan T-00:04:00 00:02:00
    console windows 2040-01-08T15:00:00Z/2040-01-08T15:30:00Z
    console resume
    console hold
    console recycle top
    console resume 2040-01-08T14:50:00Z
    console sample
    console schedule

The console exits with 1 if the server says no, 2 for a bad command line, 3 if it couldn't get through, and 4 if an order may or may not have been carried out. Only orders need the key.

If another client's order gets in ahead of a `hold`, the console gives the hold again at once, as a new order, whatever the other was. It goes on until it gets an answer other than `out_of_turn`, but sends no new order once it has run for 5 seconds. It reports only the last outcome, and the hold is carried out at most once. Any other command exits with 1 on `out_of_turn`, so that the director can look again first.

If a `status` that the console reads for an order has `clock=off`, it prints one line with `clock=off` on standard error, once for each run. It still gives the order, with the same output and exit code. The order then goes by a time that isn't the machine's, so the restart that corrects it may move the count.

### Flying to an aim
A flexible hold has a usual length, a shortest and a longest. With an aim, it stretches or shrinks to put liftoff on that time. In a new folder, before noon:

    console start T-01:00:00
    console plan T-00:20:00 00:10:00 00:02:00 00:20:00
    console plan T-00:04:00 00:15:00 00:05:00 00:30:00
    console windows 2040-01-08T13:20:00Z/2040-01-08T13:40:00Z
    console resume 2040-01-08T12:00:00Z
    console aim 2040-01-08T13:30:00Z

Liftoff would have been at 13:25. Now the first hold is to take 15 minutes, and a sample has `liftoff` at 13:30, with 23 minutes of `slack`. Then something goes wrong:

    console hold         # at 12:10
    console sample       # at 12:20: liftoff is still 13:30, and slack is 13 minutes
    console resume aim   # at 12:20: the count runs at once

The first hold shrinks to 5 minutes, from 12:50. The second keeps its 15, from 13:11, and liftoff is at 13:30.

A hold's length is settled when the count reaches it. It takes the length within its limits that would put liftoff nearest the aim if every later hold lasted its usual length. So earlier holds give first, and later ones are kept in reserve. The holds follow the aim even if it's outside every window, and that liftoff is flagged.

## The protocol
A request is one datagram of text, `VERB TAG ARGUMENTS`, **padded with spaces to at least 512 bytes**, and at most 8,192. A long schedule needs more than 512, as below. The tag is any 1 to 32 visible ASCII characters. The reply is `ok TAG name=value …` or `error TAG REASON`. If none comes, ask again. In bash:

    exec 3<> /dev/udp/127.0.0.1/9123
    printf '%-512s' 'sample 1' >&3
    head -n 1 <&3

Times are RFC 3339, to the millisecond. A length is `HH:MM:SS` or `HH:MM:SS.mmm`, and a count is a length after `T-` or `T+`.

| Request | Answer |
|-|-|
| `sample TAG` | The fields below |
| `at TAG TIME` | The sample for a past instant, without `clock` |
| `schedule TAG` | The holds that are ahead, as under Schedules |
| `status TAG` | `time`, `next_order` and `clock` |
| `order TAG NUMBER ISSUED COMMAND SIGNATURE` | The `time` at which the order took effect |

| Field | Meaning |
|-|-|
| `time` | The instant described, which is between the request and the reply. Ignore a sample that's older than one you have |
| `count`, `state` | The count, and `running` or `holding` |
| `next` | `hold@TIME`, `resume@TIME`, `liftoff@TIME` or `none` |
| `liftoff` | The projected liftoff. In a hold with no set end, it's as if the count resumed now |
| `in_window` | `yes` if that liftoff is in a window, and otherwise `no` |
| `can_meet` | `yes` if some length of the current hold puts liftoff in a window |
| `window` | `OPENS/CLOSES` of the window that liftoff is in, or else the next one, or else the last |
| `hold_min`, `hold_max` | How much longer the hold must last, and can last, to meet that window |
| `hold_last` | How much longer it can last before the last window is lost |
| `aim` | The aim's time. This and `slack` are only there while an aim is set |
| `slack` | How much longer the hold can last before liftoff is after the aim. It's `none` if that's too late already, and after liftoff |
| `clock` | `off` if the server's time is over 250 ms from its machine's, and otherwise `ok` |

`next`, `liftoff` and the margins follow the lengths that flexible holds will really take, under the present aim. While the count runs, the margins and `slack` are for a hold called now. `window` and the margins are `none` if no window can be met, and after liftoff.

### Schedules
`schedule` needs no key, takes no argument and changes nothing. Before `start`, it gets `not_started`. At 12:05, `console schedule` prints this for the count that's flown to an aim above:

    time=2040-01-08T12:05:00.000Z
    holds=2
    hold1=T-00:20:00.000/2040-01-08T12:40:00.000Z/2040-01-08T12:55:00.000Z
    hold2=T-00:04:00.000/2040-01-08T13:11:00.000Z/2040-01-08T13:26:00.000Z
    liftoff=2040-01-08T13:30:00.000Z
    in_window=yes
    clock=ok

| Field | Meaning |
|-|-|
| `time` | The instant described, as in a sample |
| `holds` | The number of planned holds that are ahead, which may be 0 |
| `hold1`, `hold2`, … | Each of them, soonest first, as `COUNT/BEGINS/ENDS`: the count at which it stops, the time when it stops, and the time when it runs again |
| `liftoff`, `in_window` | The ones that a sample for that instant has |
| `clock` | As in a sample. If it's `off`, the times above are by the server's clock, and not its machine's |

A hold is ahead if the count has yet to reach it. So one that's under way isn't listed, and a sample's `next` gives its end. After a recycle, those after the milestone are ahead again. The times follow the lengths that the holds will really take, under the present aim. In a hold with no set end, they're as if the count resumed now.

No reply is larger than its request, and a schedule is never cut to fit, so one that's too long gets `short`. **Pad the request to 8,192 bytes, which is enough for any plan,** as the console does, and have room for a reply of that size. To send less, allow 135 bytes and 75 for each hold. The usual 512 is always enough for five.

### Orders
`NUMBER` and `ISSUED` are the `next_order` and `time` of a `status` from the last 5 seconds. `SIGNATURE` is the HMAC-SHA-256 of `NUMBER ISSUED COMMAND`, with one space between words, under `DIRECTOR_KEY`, in hex. It's always safe to send the same order again, so do that after `unavailable` or no reply. Large requests can crowd out an order while the server is stalled, as in a slow save, so **every client has to send its order again until it's answered.**

| Command | Effect |
|-|-|
| `start COUNT` | Sets the first count, and holds there |
| `windows OPENS/CLOSES …` | Replaces the windows. Both ends count as open, and windows mustn't overlap |
| `plan COUNT LENGTH`, `cancel COUNT` | Adds or removes a planned hold that's still ahead |
| `plan COUNT LENGTH SHORTEST LONGEST` | Adds a flexible hold, with SHORTEST ≤ LENGTH ≤ LONGEST. With no aim, it lasts LENGTH |
| `aim TIME`, `aim none` | Sets or drops the aim. A hold that's under way still ends when it would have |
| `hold` | Holds the count until it's resumed |
| `resume`, `resume TIME` | Ends the current hold, now or at that time |
| `resume aim` | Ends it at the time that puts liftoff on the aim with every later hold at its LENGTH, or now if that has passed. It's refused if `slack` is `none` |
| `milestone NAME COUNT` | Names a count |
| `recycle NAME` | Returns the count to that earlier milestone, holds there and drops the aim |

The reasons for an error are listed in src/protocol.stet and src/refusal.stet, and NOTES.md has the finer rules. Replies aren't signed, and anyone who can reach the port may read the count, so keep it on the range's own network. Give each server its own key, or an order for one can be copied to another.

### A full disk
On a disk that has just filled, samples, schedules, `hold`, `resume`, `recycle` and `aim` go on for a while with any plan, by using the store's spare room of about 1 MB. Other orders may get `unavailable`, and then change nothing.

**If another program takes whatever space comes free, that can last under a minute.** Once the room is used up or taken, every request that needs a save gets `unavailable` until space is freed. That includes samples and `hold`, and the count runs on. So keep the data on a volume that nothing else writes to.

## How sure it is
### Proved
The proofs cover every plan, order and instant. They take the word of the libraries, including the store that saves the history, and say nothing of a request that panics, which gets no reply. All times are by the server's own clock, and nothing proves that it's right. Each promise about what the count will do supposes that the director gives no other order first.

**The count**
- It stays exactly still during a hold, and otherwise moves one millisecond each millisecond.
- A running count stops at each planned hold, and nowhere else. A fixed hold lasts just its length, and so does a flexible one if there's no aim. With an aim, a flexible hold stays within its limits.
- It stops and starts just when `next` says, and reaches zero at the projected liftoff. In a hold with no set end, that liftoff is the one that `resume` would give now.
- No order makes it jump, except back into a hold.

**The aim**
- Liftoff is as near to the aim as the limits of the holds ahead allow. So it's exactly on the aim if they allow that.
- Each flexible hold takes the length, within its limits, that would put liftoff nearest the aim if every later hold lasted its LENGTH.
- Ending a hold within `slack` puts liftoff no later than the aim. Ending it later, or at any time if `slack` is `none`, puts liftoff after the aim.
- `resume aim` puts liftoff exactly on the aim, unless it's refused.
- `aim` changes neither the count nor `next`. A recycle drops the aim, and every order but those two keeps it.

**The schedule**
- It has every planned hold that the count has yet to reach, soonest first, and no other.
- The count stands at each listed hold's COUNT from BEGINS until ENDS. It runs at all other times, once any hold that's under way has ended.
- In a hold with no set end, those times aren't a promise. They're the ones that `resume` would give now.
- It's for the present instant, and has the same `liftoff` and `in_window` as a sample for that instant.
- It ends with `clock`, as do the answers to `sample` and `status`. Whether that's rightly `off` or `ok` is only tested.

**The windows**
- A sample, past or present, or a schedule has `in_window=no` if its liftoff is outside every window, and otherwise `in_window=yes`.
- `window` is the one that liftoff is in, or else the next, or else the last. `hold_min` and `hold_max` are the shortest and longest holds that meet it, and `hold_last` is the longest that meets any.
- `can_meet` is `yes` exactly when some length of the current hold, or of one called now, meets a window. After liftoff, it says whether liftoff was in one.
- Ending a hold between `hold_min` and `hold_max` puts liftoff in `window`, and ending it after `hold_last` gets it flagged, with or without an aim.
- Those margins, and `slack`, are measured from the sample's `time`. If the count was running, they're good for a hold that's called at any time before `next`, and are measured from the start of that hold.

**Orders,** once they've been read, and if the disk works
- One that has the next number, and was issued in the last 5 seconds, is carried out unless there's a reason to refuse it. Then it gets that reason. src/state_spec.stet says when each applies.
- It does what the table of commands says, and nothing else. So `windows` and `milestone` leave the count alone, and `plan` and `cancel` keep every hold but the one that they name.
- `hold`, `resume`, `recycle` and `aim` add only the count and the aim to the history, and no copy of the plan.
- A refused order leaves the count, the aim, the planned holds, the windows and the milestones as they were. A repeated one gets its first answer, and like one that's late or out of turn, changes nothing.
- An order is only carried out if the signature of all its words has passed the library's check, and only confirmed once the store has saved it. The server has no other use for the key, so it can't give away a signature.

**The console**
- It never signs a second order in a run, except for a `hold`, and then only if it read `out_of_turn` as the answer to every one before.

**The past**

As it runs, the server saves a *reservation*, which is the earliest time that its clock may start from after a restart.
- A sample or a schedule follows the orders that had taken effect by its instant, and no others. Nothing edits the history that's been saved, or an order's outcome.
- Neither is given for an instant until the server's clock has reached it, and a saved reservation covers it.
- Such an instant keeps its sample through any number of later orders and restarts, whatever the machine's clock reads. That supposes that requests are handled one at a time, and that a restart finds all that was saved, which are both only tested. It won't find it all if the history is cut short after a crash, or an older copy is restored.
- The server's time never goes back. Between restarts, it keeps pace with the machine's steady clock, which setting the date doesn't move, except that each order takes a millisecond of its own.

**Startup**
- The server never starts with its clock more than 30 minutes past the folder's last reservation, unless that time is within 5 minutes of the confirmed one, or the folder has no reservation.
- No other start is refused for its time, and the check itself saves nothing.

### Checked as it runs
- A request gets at most one reply, and one that's larger than the request isn't sent.
- The store refuses a row of the history that isn't after all the others.

### Only tested
- That requests are handled one at a time, and that what's saved survives. The past and a confirmed order both depend on these, so they're tested with displays racing the director, crashes, power cuts, a failing disk and a clock that's set back.
- Reading requests, and writing replies, apart from `in_window` in a sample's or a schedule's text. Generated orders and samples are written and read back.
- That a schedule's text has every hold, that the longest fits in the largest request, and that one that doesn't fit gets `short`.
- The few lines that join the proved parts: passing an order's change on to the store, and putting a sample's or a schedule's text, or an order's outcome, in the reply.
- That a request gets a reply at all, and for the instant that it asked about.
- That a wrong signature fails the check, and that a stranger gets the same replies under two keys.
- That samples and a hold get through on a slow disk. That they, `resume`, `recycle` and `aim` get through on one that has just filled up, with plans of every size, if nothing else writes to it.
- That folders from both earlier releases open, with the same past and the same answers to repeated orders.
- That a burst of orders on a fast disk doesn't push the server's time ahead.
- That the reservation is within 10 seconds of the latest time that was told, reading `--confirm-time`, and a refusal's exit code and message.
- That the server's time is set from the machine's at startup, and when `clock` is `off`.
- The rest of the console. That a `hold` is tried for 5 seconds and carried out at most once, and that the exit code is true, are tested with rival orders, lost and repeated datagrams and power cuts. Its warning is tested with a clock that goes off at any point.
