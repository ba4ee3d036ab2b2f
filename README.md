# Countdown time server

A UDP time server for a launch countdown. Displays ask it for the count, whether it's running and what changes next. The director plans holds, calls surprise ones and returns the count to a milestone. Every sample says whether liftoff is in an open window, and how much longer the hold can last. The whole history is saved, so any past instant can be looked up.

## Running it
Build the server and the director's console, and start the server. It keeps its history in `--data`, which is `data` by default.

    stet build && stet build src/console
    export DIRECTOR_KEY='replace this with a long random secret'
    tmp/main --listen 127.0.0.1:9123 &

Then set up a count and run it:

    console() { tmp/console --server 127.0.0.1:9123 "$@"; }
    console start T-00:10:00
    console milestone top T-00:10:00
    console plan T-00:04:00 00:02:00
    console windows 2040-01-08T15:00:00Z/2040-01-08T15:30:00Z
    console resume
    console hold
    console recycle top
    console resume 2040-01-08T14:50:00Z
    console sample

The console exits with 1 if the server says no, 2 for a bad command line, 3 if it couldn't get through, and 4 if an order may or may not have been carried out. Only orders need the key.

## The protocol
A request is one datagram of text, `VERB TAG ARGUMENTS`, **padded with spaces to at least 512 bytes**, and at most 8,192. The tag is any 1 to 32 visible ASCII characters. The reply is `ok TAG name=value …` or `error TAG REASON`. If none comes, ask again. In bash:

    exec 3<> /dev/udp/127.0.0.1/9123
    printf '%-512s' 'sample 1' >&3
    head -n 1 <&3

Times are RFC 3339, to the millisecond. A length is `HH:MM:SS` or `HH:MM:SS.mmm`, and a count is a length after `T-` or `T+`.

| Request | Answer |
|-|-|
| `sample TAG` | The fields below |
| `at TAG TIME` | The sample for a past instant, without `clock` |
| `status TAG` | `time`, `next_order` and `clock` |
| `order TAG NUMBER ISSUED COMMAND SIGNATURE` | The `time` at which the order took effect |

| Field | Meaning |
|-|-|
| `time` | The instant described, which is between the request and the reply. Ignore a sample that's older than one you have |
| `count`, `state` | The count, and `running` or `holding` |
| `next` | `hold@TIME`, `resume@TIME`, `liftoff@TIME` or `none` |
| `liftoff` | The projected liftoff. In a hold with no set end, it's as if the count resumed now |
| `in_window` | `yes` if that liftoff is in a window, and otherwise `no` |
| `can_meet` | `yes` if some length of the current hold puts liftoff in a window |
| `window` | `OPENS/CLOSES` of the window that liftoff is in, or else the next one, or else the last |
| `hold_min`, `hold_max` | How much longer the hold must last, and can last, to meet that window |
| `hold_last` | How much longer it can last before the last window is lost |
| `clock` | `off` if the server's time is over 250 ms from its machine's, and otherwise `ok` |

While the count runs, the margins are for a hold called now. `window` and the margins are `none` if no window can be met, and after liftoff.

### Orders
`NUMBER` and `ISSUED` are the `next_order` and `time` of a `status` from the last 5 seconds. `SIGNATURE` is the HMAC-SHA-256 of `NUMBER ISSUED COMMAND` under `DIRECTOR_KEY`, in hex. It's always safe to send the same order again, so do that after `unavailable` or no reply.

| Command | Effect |
|-|-|
| `start COUNT` | Sets the first count, and holds there |
| `windows OPENS/CLOSES …` | Replaces the windows. Both ends count as open, and windows mustn't overlap |
| `plan COUNT LENGTH`, `cancel COUNT` | Adds or removes a planned hold that's still ahead |
| `hold` | Holds the count until it's resumed |
| `resume`, `resume TIME` | Ends the current hold, now or at that time |
| `milestone NAME COUNT` | Names a count |
| `recycle NAME` | Returns the count to that earlier milestone, and holds there |

The reasons for an error are listed in src/protocol.stet and src/refusal.stet, and NOTES.md has the finer rules. Replies aren't signed, and anyone who can reach the port may read the count, so keep it on the range's own network.

## How sure it is
**Proved,** for every plan and instant:
- The count stays exactly still during a hold. Between orders, it otherwise moves one millisecond each millisecond.
- Unless an order comes first, the count stops and starts just when `next` says, and reaches zero at the projected liftoff. That leaves out a hold with no set end, which has neither.
- A running count stops at each planned hold for just its length, and nowhere else. `plan` and `cancel` add, replace or remove the one hold that they name, and keep every other.
- An order that's in turn and in time is carried out, unless one of the listed reasons applies, and then it gets that reason. The launch that it saves is the one that the table of commands describes, and nothing else changes: `windows` and `milestone` leave the count alone, and the other commands keep the windows and milestones.
- A refused order leaves the launch and the milestones as they were. A repeated order gets its first answer, and like one that's late or out of turn, changes nothing.
- A projected liftoff is flagged exactly when it's outside every window, and the text of the sample carries that flag.
- `window` is the one that the table above names, `hold_min` and `hold_max` are the shortest and longest holds that meet it, and `hold_last` is the longest that meets any. `can_meet` is `yes` exactly when some length of hold meets a window, or after liftoff, when liftoff was in one.
- Ending a hold between `hold_min` and `hold_max` puts liftoff in `window`, and ending it after `hold_last` gets it flagged. That's so of the current hold, and of one that's called at any time before `next`.
- Looking up an instant finds the latest launch that was saved at or before it, and no order changes what's found for an instant before its own.
- `sample` and `at` answer from that lookup, and only for an instant that the clock has reached and a saved reservation covers. Such an instant keeps its sample through any number of later orders and restarts, whatever the machine's clock reads. That supposes that requests are handled one at a time, and that the store keeps what it has confirmed.
- The server's time never goes back, and keeps the pace of the machine's steady clock, except that each order takes a millisecond of its own.
- No change that the server saves, of any kind, edits a row of the history or an order's outcome, or makes the count jump, except back into a hold.
- An order is only carried out if the signature of all its words has passed the library's check under the director's key, and its outcome is only told once the store has confirmed it. That check is the server's only use of the key.

**Checked as it runs:** a request gets at most one reply, which is no larger than it, and the store refuses a row of the history that isn't after all the others.

**Only tested:**
- That requests are handled one at a time, and that what's saved survives, which the past and a confirmed order both depend on. These are tested with displays racing the director, crashes, power cuts, a failing disk and a clock that's set back.
- That a stranger's replies are the same under two keys.
- Reading requests, writing replies, and the console.
