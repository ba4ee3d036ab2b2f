# Countdown time server

This UDP server keeps the displays around a launch range on one countdown. A display asks it for a *sample*, which gives the count, its next change, whether liftoff is in an open window, and how much longer a hold can last. The director uses the console to plan holds, call surprise ones, aim at a liftoff time and return the count to a milestone. The whole history is saved, so any past instant can be looked up.

## Run a count
This example needs bash and GNU `date`. Build both programs, and start the server in a new data folder:

    stet build && stet build src/console
    export DIRECTOR_KEY='replace this with a long random secret'
    tmp/main --listen 127.0.0.1:9123 --data "$(mktemp -d)" &
    console() { tmp/console --server 127.0.0.1:9123 "$@"; }

Start an hour's count with two planned holds, of 10 and 15 minutes. Both are *flexible*, so each also has a shortest and a longest length. The window is open from 80 to 100 minutes after you begin.

    began=$(date +%s)
    minute() { date -u -d "@$((began + $1 * 60))" +%FT%TZ; }
    console start T-01:00:00
    console milestone top T-01:00:00
    console plan T-00:20:00 00:10:00 00:02:00 00:20:00
    console plan T-00:04:00 00:15:00 00:05:00 00:30:00
    console windows "$(minute 80)/$(minute 100)"
    console resume
    console sample

The sample looks like this, with your own times:

    time=2027-01-09T07:20:53.402Z
    count=T-00:59:59.999
    state=running
    next=hold@2027-01-09T08:00:53.401Z
    liftoff=2027-01-09T08:45:53.401Z
    in_window=yes
    can_meet=yes
    window=2027-01-09T08:40:52.000Z/2027-01-09T09:00:52.000Z
    hold_min=00:00:00.000
    hold_max=00:14:58.599
    hold_last=00:14:58.599
    clock=ok

Liftoff is 85 minutes away, so a surprise hold could last about 15 minutes. Now aim at minute 90, and then stop the count:

    console aim "$(minute 90)"
    console schedule      # The first hold has stretched to about 15 minutes.
    console hold
    console sample        # Liftoff is still on the aim, with about 23 minutes of slack.
    console resume aim    # The count waits about 5 minutes, and the holds last 10 and 15 again.
    console recycle top   # The count holds at T-01:00:00, with no aim.
    kill $!               # This stops the server.

A flexible hold's length is settled when the count reaches it. It takes the length, within its limits, that would put liftoff nearest the aim if every later hold lasted its usual length. So earlier holds give first. The holds follow the aim even if it's outside every window, and that liftoff is flagged.

## The console
The console takes `sample`, `schedule`, `status`, `at TIME`, or one of these orders. Only orders need the key. Times are RFC 3339, to the millisecond. A length is `HH:MM:SS` or `HH:MM:SS.mmm`, and a count is a length after `T-` or `T+`.

| Order | What it does |
|-|-|
| `start COUNT` | It sets the first count, and holds there. |
| `windows OPENS/CLOSES …` | It replaces the windows, which mustn't overlap. Both ends count as open. |
| `plan COUNT LENGTH`, `cancel COUNT` | These add and remove a planned hold that's still ahead. |
| `plan COUNT LENGTH SHORTEST LONGEST` | It adds a flexible hold, with SHORTEST ≤ LENGTH ≤ LONGEST. With no aim, that lasts LENGTH. |
| `aim TIME`, `aim none` | These set and drop the aim. A hold that's under way still ends when it would have. |
| `hold` | It holds the count until it's resumed. |
| `resume`, `resume TIME` | These end the current hold, now or at that time. |
| `resume aim` | It ends the hold when that puts liftoff on the aim with every later hold at its LENGTH, or now if that time has passed. |
| `milestone NAME COUNT` | It names a count. A name is one word of at most 64 bytes. |
| `recycle NAME` | It returns the count to that earlier milestone, holds there and drops the aim. |

The console exits with 1 if the server says no, 2 for a bad command line, 3 if it couldn't get through, and 4 if an order may or may not have been carried out.

If another client's order gets in ahead of a `hold`, whatever it was, the console gives the hold again as a new order. It sends no new order once it has run for 5 seconds, and reports only the last outcome. Any other command exits with 1 on `out_of_turn`, so that the director can look again first.

If the server has `clock=off`, the console warns once on standard error, and still gives the order. That order goes by a time that isn't the machine's, so the restart that corrects it may move the count.

## Run it on a range
**Keep the server on the range's own network,** since replies aren't signed and anyone who can reach the port may read the count. **Give each server its own key,** of at least 16 bytes, or an order for one can be copied to another.

The history is kept in `--data`, which is `data` by default. After the first run, set `DATA_THERE=1`. The server then refuses to start if its history is missing, where a mistyped `--data` would otherwise begin an empty one.

As it starts, the server logs that it knows of no backup. That's a reminder from Stet's store, and doesn't affect the count. Set `BACKUP_SENT` to the folder where the backup tool from `stet deploy backup` writes its receipts, or to `none` if you need no backup.

### A full disk
**Keep the data on a volume that nothing else writes to.** On a disk that has just filled, samples, schedules, `hold`, `resume`, `recycle` and `aim` go on for a while with any plan, by using the store's spare room of about 1 MB. Other orders may get `unavailable`, and then change nothing.

**If another program takes whatever space comes free, that can last under a minute.** Once the room is gone, every request that needs a save gets `unavailable` until space is freed. That includes samples and `hold`, and the count runs on.

### A start after a long stop
The server can't tell a fast clock from a long stop, and its time never goes back. So it refuses to start if the machine's clock is more than 30 minutes (give or take 10 seconds) after the latest time that the folder has told anyone. A server that sat unasked counts as stopped, and a folder that has told no time always starts.

A refused start prints both times and exits with 5. It leaves the count and its history as they were, though opening an earlier release's folder does write to it.

Correct the clock, or if it's right, read the present time from **another** clock and pass that as `--confirm-time TIME`. If the two are within 5 minutes, the server starts on the machine's time, and the count has run on through the gap. Otherwise it refuses again. With no long gap the flag is ignored, but a time that can't be read always exits with 2.

**A clock that's fast by less than 30 minutes isn't caught. Nor is one that's slow by less than the length of the stop.** The server then has `clock=ok`, and may show a window as open that has really been lost.

## The protocol
A request is one datagram of text, `VERB TAG ARGUMENTS`, **padded with spaces to at least 512 bytes**, and at most 8,192. The tag is any 1 to 32 visible ASCII characters. The reply is `ok TAG name=value …` or `error TAG REASON`. If none comes, ask again. With the server running, bash can ask it like this:

    exec 3<> /dev/udp/127.0.0.1/9123
    printf '%-512s' 'sample 1' >&3
    head -n 1 <&3
    printf '%-8192s' 'schedule 2' | dd bs=8192 iflag=fullblock status=none >&3
    head -n 1 <&3

Without `dd`, bash's `printf` would split the long request into two datagrams.

| Request | Answer |
|-|-|
| `sample TAG` | The present sample |
| `at TAG TIME` | The sample for a past instant, without `clock` |
| `schedule TAG` | The holds that are ahead |
| `status TAG` | `time`, `next_order` and `clock` |
| `order TAG NUMBER ISSUED COMMAND SIGNATURE` | The `time` at which the order took effect |

### Samples
| Field | Meaning |
|-|-|
| `time` | The instant described, which is between the request and the reply. Ignore a sample that's older than one you have |
| `count`, `state` | The count, and `running` or `holding` |
| `next` | `hold@TIME`, `resume@TIME`, `liftoff@TIME` or `none` |
| `liftoff` | The projected liftoff. In a hold with no set end, it's as if the count resumed now |
| `in_window` | `yes` if that liftoff is in a window, and otherwise `no` |
| `can_meet` | `yes` if some length of the current hold puts liftoff in a window. After liftoff, whether it was in one |
| `window` | `OPENS/CLOSES` of the window that liftoff is in, or else the next one, or else the last |
| `hold_min`, `hold_max` | How much longer the hold must last, and can last, to meet that window |
| `hold_last` | How much longer it can last before the last window is lost |
| `aim` | The aim's time. This and `slack` are only there while an aim is set |
| `slack` | How much longer the hold can last before liftoff is after the aim. It's `none` if that's too late already, and after liftoff |
| `clock` | `off` if the server's time is over 250 ms from its machine's, and otherwise `ok`. Every time in a reply is by the server's |

The three `hold_` fields are the *margins*. They and `window` are `none` if no window can be met, and after liftoff. The margins and `slack` are measured from the sample's `time`. While the count runs, they're for a hold that's called at any time before `next`, and are measured from its start. Samples and schedules follow the lengths that flexible holds will really take, under the present aim.

### Schedules
A schedule has `time`, the number of `holds` ahead, and then `hold1`, `hold2` and so on, soonest first, each as `COUNT/BEGINS/ENDS`. It ends with a sample's `liftoff`, `in_window` and `clock`.

A hold that's under way isn't listed, and a sample's `next` gives its end. After a recycle, the holds after the milestone are ahead again. In a hold with no set end, the times aren't a promise, but are as if the count resumed now.

No reply is larger than its request, and a schedule is never cut to fit. **Pad the request to 8,192 bytes, which is enough for any plan,** and have room for a reply of that size. To send less, allow 135 bytes and 75 for each hold. The usual 512 is always enough for five.

### Orders
`NUMBER` and `ISSUED` are the `next_order` and `time` of a `status` from the last 5 seconds. `SIGNATURE` is the HMAC-SHA-256 of `NUMBER ISSUED COMMAND`, with one space between words, under `DIRECTOR_KEY`, in hex. A key that begins with `hex:` or `base64:` is decoded, so sign with those bytes, since signing with its text gets `forbidden`.

It's always safe to send the same order again. Large requests can crowd out an order while the server is stalled, as in a slow save, so **every client has to send its order again until it gets an answer other than `unavailable`.**

### Errors
| Reason | What went wrong |
|-|-|
| `short` | The request is under 512 bytes, or smaller than its schedule. |
| `malformed` | The arguments can't be read, or are outside their limits. |
| `forbidden` | The order isn't signed with the director's key. |
| `unavailable` | The server couldn't save to its disk. |
| `future` | The instant for `at` hasn't come. |
| `not_started` | There was no count at that instant. |
| `out_of_turn` | The order's number isn't the next one. |
| `expired` | The order wasn't issued in the last 5 seconds. |
| `already_started` | The folder has a count already. |
| `lifted_off` | The count has reached zero, so it can't be held or aimed. |
| `not_holding` | There's no hold to end. |
| `in_the_past` | The hold's end or the aim is before now. |
| `already_passed` | The count has already reached that planned hold's COUNT. |
| `no_such_hold` | No hold is planned at that count. |
| `too_many_holds` | The plan has 100 holds already. |
| `no_such_milestone` | No milestone has that name. |
| `not_earlier` | The milestone isn't earlier than the count. |
| `no_aim` | There's no aim for `resume aim` to meet. |
| `out_of_reach` | It's too late for `resume aim`, since `slack` is `none`. |

NOTES.md has the finer rules.

## What's proved
The proofs cover every plan, order and instant. They take the word of the libraries, including the store that saves the history, and say nothing of a request that panics, which gets no reply. Nothing proves that the server's clock is right. Each promise about what the count will do supposes that the director gives no other order first.

- **The count** stays exactly still during a hold, and otherwise moves one millisecond each millisecond. It stops at each planned hold and nowhere else, stops and starts just when `next` says, and reaches zero at the projected liftoff. No order makes it jump, except back into a hold.
- **A planned hold** lasts just its LENGTH, unless it's flexible and there's an aim. It then takes the length that's described above, and liftoff is as near the aim as the limits allow. `resume aim` puts liftoff exactly on the aim, unless it's refused.
- **A liftoff outside every window is flagged** with `in_window=no` in each sample and schedule, and no other liftoff is.
- **The margins are exact,** as are `can_meet`, `window` and `slack`. So ending a hold between `hold_min` and `hold_max` puts liftoff in `window`, and ending it after `hold_last` gets it flagged. Liftoff is after the aim exactly when the hold outlasts `slack`, or that's `none`.
- **A schedule** is for the present instant, and has every hold ahead, no other, and a sample's liftoff. The count keeps to its times. In a hold with no set end, those and the liftoff are the ones that `resume` would give now.
- **An order,** once it's been read and if the disk works, is carried out when it's in turn and in time, unless one of the reasons above applies. It does what its table says and nothing else. A refused one leaves the countdown as it was, and a repeated one gets its first answer and changes nothing. `hold`, `resume`, `recycle` and `aim` add no copy of the plan to the history.
- **Only a signed order is carried out,** and it's only confirmed once the store has saved it. The server uses the key for nothing but the library's check of a signature.
- **The console** signs a second order in a run only for a `hold`, and only if every one before it got `out_of_turn`.
- **The past keeps its samples** through any later orders and restarts, whatever the machine's clock reads, and nothing edits the saved history or an order's outcome. An instant is only told once the server has saved a *reservation* that covers it, which is the earliest time that a restart may begin from. This supposes that requests are handled one at a time, and that a restart finds all that was saved. It won't if the history is cut short after a crash, or an older copy is restored.
- **The server's time** never goes back. Between restarts it keeps pace with the machine's steady clock, which setting the date doesn't move, except that each order takes a millisecond of its own.
- **A start** is refused for its time exactly when the clock is over 30 minutes past a saved reservation, and isn't confirmed to within 5 minutes.
- **Every sample of the present, schedule and status ends with `clock`.** Whether that's rightly `off` or `ok` is only tested.

Two rules are checked on every call. A request gets at most one reply, which isn't sent if it's larger than the request. The store refuses a row of the history that isn't after all the others.

## What's only tested
`stet prove` checks the proofs, and `stet test --scripts` runs the tests. These things have tests and no proof:
- Requests are handled one at a time, and what's saved survives. The past and a confirmed order depend on both, so they're tested with racing displays, crashes, power cuts, a failing disk and a clock that's set back.
- Requests are read and replies are written correctly, apart from `in_window`, which is proved. A schedule's text has every hold, the longest fits in the largest request, and one that doesn't fit gets `short`.
- A request gets a reply at all, and for the instant that it asked about. The few lines that join the proved parts pass an order's change on to the store, and put the answer in the reply.
- A wrong signature fails the check, and a stranger gets the same replies under two keys.
- Samples and a hold get through on a slow disk. They, `resume`, `recycle` and `aim` get through on one that has just filled, if nothing else writes to it.
- Folders from both earlier layouts open, with the same past and the same answers to repeated orders.
- The server's time is set from the machine's at startup, a burst of orders doesn't push it ahead, and the reservation is within 10 seconds of the latest time that was told.
- `--confirm-time` is read correctly, and a refused start has the right message and exit code.
- The console tries a `hold` for 5 seconds, has it carried out at most once, exits with a true code and warns of `clock=off`. That's tested with rival orders, lost and repeated datagrams and power cuts.
