# Keys That Land on Time

`ontime` plays a radio station's overnight schedule, so that the news starts on time with nobody at the desk. It runs on Linux, and types commands at the station's *player*, a terminal program that loads, starts and fades audio after uneven delays. It learns those delays, types each start or fade in advance, and holds the Enter until the right moment. When the schedule slips, it shortens or drops the items that allow it.

## An example

This schedule is examples/half-minute.txt. The news is a *fixed event*, which means that it has a time of its own. Its *window* says how late it may start.

    weather   4s   protected
    music     3m   shorten-to 2s
    trailer   40s  optional 1
    ident     2s   optional 2
    news      3s   at +30s window 1s

Build the program, and rehearse the schedule against the *stand-in*, a silent player that's built in:

    stet build
    tmp/main rehearse examples/half-minute.txt --jitter 0

A night begins with three *probes*. These are silent items named `(silence)`, which are loaded, started and faded only to time the player. The log then ends like this, if the launch was at 23:00:00. The trailer is dropped, and the music is faded just in time for the ident and the news.

    23:00:13.600  started   music            planned 23:00:13.600 (+0.000s), took 0.300s
    23:00:13.600  dropped   trailer          optional 1
    23:00:14.500  loaded    ident            planned 23:00:14.500 (+0.000s), took 0.900s
    23:00:14.500  holding   fade music
    23:00:25.315  holding   start ident
    23:00:26.815  faded     music            planned 23:00:26.815 (+0.000s), took 1.500s
    23:00:27.115  started   ident            planned 23:00:27.115 (+0.000s), took 0.300s
    23:00:28.015  loaded    news             planned 23:00:28.015 (+0.000s), took 0.900s
    23:00:28.015  holding   start news
    23:00:29.115  ended     ident            planned 23:00:29.115 (+0.000s)
    23:00:30.000  started   news             planned 23:00:30.000 (+0.000s), took 0.300s
    23:00:33.000  ended     news             planned 23:00:33.000 (+0.000s)
    4 started, 1 shortened, 1 dropped, 0 faults. Least punctual fixed start: +0.000s.

## Running a night

| Command | What it does |
|-|-|
| `tmp/main drive SCHEDULE --player PROGRAM` | Operates the station's own player, in real time. |
| `tmp/main run SCHEDULE` | Operates the stand-in in the same way. `run --help` lists the options that set its delays. |
| `tmp/main rehearse SCHEDULE` | Prints at once the log of a run that begins now. Try examples/overnight.txt with `--overrun 90s`, for a night on which everything slips. |

The log goes to standard output, and a *fault*, such as a skipped item, is in capitals. A silence of over 3s between items is logged as *dead air*, which isn't a fault. The exit code is 0 for a night without a fault, 1 for one with a fault, 2 if it couldn't begin, and 3 if the log couldn't be written.

The first Ctrl-C, SIGTERM or SIGHUP *winds down* the night. It abandons the waiting items, and fades what's on the air once that has had its `shorten-to` time. **An item without `shorten-to` plays to its end.** A second Ctrl-C or SIGTERM stops at once.

## Writing a schedule

Each line has a one-word name, a length such as `3m20s`, and any of these words. `#` begins a comment. Items play in the order of their lines, and one that isn't fixed, optional or filler is *required*.

| Words | Meaning |
|-|-|
| `at 02:00` | It's a fixed event, at a local time. `at +90s` counts from launch, and `at 2027-01-09T02:00:00Z` is exact. |
| `window 2s` | The event may start this late, and is otherwise skipped. The default is 5s. |
| `shorten-to 1m` | It may be faded once it has played this long. |
| `protected` | It's never cut short. That holds for any item without `shorten-to`, and this word makes it an error to add one. |
| `optional 1` | It may be dropped to make room for the next fixed event. Lower numbers go first, and on a tie the earlier line. |
| `leads-in` | It's a *lead-in*, which is held back to end just before the fixed event after it. Several may come in a row. It can't be `optional` or have `at`. |
| `filler` | It's music for spare time before a fixed event or a lead-in, and takes turns with any other fillers. The line may stand anywhere, takes no other words, and is at least 10s long. |

If the next fixed event would be late, items are shortened first, and then optional ones are dropped. Once an item has been faded to make room for optional ones, they have an *allowance*, and may make that event up to 2 seconds late. A required item may use the event's whole window, and is skipped if it needs more. When fixed events are close together, the items before the first act as if its window were just narrow enough for the later ones to keep theirs.

A fixed event is loaded as soon as it's next, which may be hours early. If the player refuses that more than a minute ahead, as when a bulletin hasn't been recorded yet, the event keeps its place and is loaded again a minute before its time. A refusal from then on is final and a fault, and what follows moves up.

When the clocks go forward, a time that they skip is read as if they hadn't changed yet, so London's 01:00 means 02:00 BST. If it then isn't before the next fixed event, its event is lost, along with the items up to the following one. The log reports those at launch.

NOTES.md has the finer rules.

## What a player has to do

`drive` operates any program that leaves its terminal in line mode and answers as `tmp/main stand-in` does.

| Typed | The player prints |
|-|-|
| | `* ready`, once |
| `load NAME LENGTH` | `* loaded NAME`, or `* refused` |
| `start NAME` | `* started NAME` and later `* ended NAME`, or `* refused`. If that stops another item, `* cut OTHER` comes first. |
| `fade NAME` | `* faded NAME` once it's silent, or `* refused` |

A reply runs from the last `*` on a line to the line's end, so it may follow a prompt. `* refused` may be followed by a space and a reason. Other lines are ignored, but the player mustn't print one that ends like a reply.

## Limits that a station should know

**The player**
- It has to load, start and fade `(silence)` like any item.
- It has to fade within about 9s, however long it takes to load. The probes can't measure a slower fade, so the first probe or the night's first real fade can then cost a fixed event its window.
- One missing `* ended` silences the rest of the night.
- A warning such as `net: * refused connection` is taken for a refusal, and during a start that can cut a protected item. `*** refused connection` is ignored, but so is a real refusal straight after a prompt or a meter that ends in `*`, and the player is then given up as hung.
- A player that exits or hangs ends the night, and isn't restarted.

**Launching and stopping**
- The first probe goes by guesses, so with a slow player it can cost an event that's due soon after launch its place.
- A schedule that goes round the clock can't be launched just before it begins. That's taken for the end of the day before, so nearly all of it is skipped.
- A service manager should signal only `ontime`, and not the player too. Otherwise the item on the air is cut with no fade.

**The schedule**
- An optional item that can never fit takes the lower-numbered ones with it.
- A lead-in that runs over can delay its event or lose it, since the spare time has already gone. `shorten-to` lets it be faded then, if the event's window can take the fade.
- When a fixed event is unavoidably late, it still plays, even if that loses the news just after it. To make it give way, write it a narrow window.

## What's proved

The *operator* is the part of `ontime` that chooses what to type. These rules hold for every choice that it makes, going by what it has heard and the delays that it has learned. So a misread reply, or a delay that's still a guess, can spoil a night without breaking them. A *typical* player takes the median of its recent delays, and a *slow* one a little more than their 90th percentile.

In src/operator.stet, the claims on `Operator.step` have the same headings, and give the exact conditions. Those about replies are on `Operator.hear`. They cover times within about 9,000 years of 1970.

- **The keys and the air.** A held command is erased before another is typed. Nothing is started over another item. A protected item is never faded, and any other only after its `shorten-to` time.
- **Fixed events.** An event's Enter is pressed only if a typical start would land inside its window, and at the first such chance once it's next and loaded, and the player is silent and has answered. When it's next and its window has closed, it's skipped and reported, and never while it could typically still start. A load that's refused over a minute early doesn't cost it its place.
- **Drops and skips.** Only optional items are dropped, in their stated order, and only when the next one doesn't fit even with all the permitted shortening. A required item is skipped only if a slow player couldn't play it and still start the next event inside its window, as narrowed for later ones. Starting an item that isn't fixed or filler typically costs no fixed event its window, supposing that everything is shortened as far as it may be and only fixed events follow. That doesn't count loading an event that's lost anyway.
- **Fades.** Apart from probes, filler and winding down, an item is faded only for a fixed event, and no sooner than a slow player would need. Unless it's waiting for an answer, the operator asks to be woken in time for such a fade.
- **The allowance.** It goes to just the optional items that would fit after a confirmed fade, other than a probe's or a filler's. One that fitted on time survives a slip of up to 2 seconds that the event's window can take, if the learned delays stay the same. No optional item is started that would typically make the event later than that, or late at all without the allowance.
- **Probes.** A probe that may be faded gets its fade before anything else is loaded. One is left out only when a slow player couldn't play both it and the required items that would otherwise play, and start the next fixed event on time.
- **Lead-ins and filler.** A lead-in isn't started while a slow player would have time to spare. Fillers are started in turn, only before a fixed event or a lead-in, and only if a typical player could then fade the filler, play the lead-ins whole and start the event on time.
- **Waiting.** The operator leaves the player silent with nothing to do only for a fixed event or a lead-in that isn't due, and asks to be woken for it.
- **Winding down.** Nothing more is loaded or started, and the item on the air is faded as soon as it may be and the player has answered. The operator never winds down by itself, unless it has lost the player.
- **Nothing is forgotten.** An item leaves the waiting list only by being started or reported. A live run that isn't killed and doesn't panic ends only once the operator has accounted for every item that it was given.

## What's only tested

The proofs stop at the operator's keys, its reports and its requests to be woken. Everything around that is only tested: reading the schedule and its times, the hours that are lost when the clocks go forward, working out the typical and slow delays, the terminal and its replies, waking on time, signals, noticing that the clock has been set, and the log with its faults, dead air and summary. So is holding filler back for the schedule's first item. It isn't proved that the program never panics, or that a night comes to an end.

How a whole night turns out depends on the player, so that's only tested too. That includes the news being exactly on time with a steady player, and filler and lead-ins costing nothing else its place. The tests in src/nights/ try written and generated nights, with a file for each subject. The scripts in test/ rehearse a month, and use a real terminal, real signals and an independently written player.

`stet prove --thorough` checks the proofs, and `stet test --thorough --scripts` runs all the tests.
