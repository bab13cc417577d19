# Keys That Land on Time

`ontime` operates a radio station's console player against the clock, on Linux. It runs the player on a pseudo-terminal and measures how long loading, starting and fading take. Then it works backward from each fixed event, types each start or fade in advance, and holds the Enter until the learned delay will land it on time. When the schedule slips, it shortens the items that permit it and drops optional ones. Spare time goes to filler, if the schedule names any.

## Running it

    stet build

    tmp/main run examples/half-minute.txt                   # operates the silent stand-in
    tmp/main rehearse examples/overnight.txt                # the same on a virtual clock, at once
    tmp/main rehearse examples/overnight.txt --overrun 90s  # a night on which everything slips

A rehearsal also begins now, so during the schedule's own hours it shows a late launch. `run --help` lists the options that set the stand-in's delays. The log goes to standard output. Each line begins with the time at which it happened or was confirmed, and a fault is in capitals. This is the end of the first example:

    00:51:56.210  started   music            planned 00:51:56.276 (-0.066s), took 0.238s
    00:51:56.210  dropped   trailer          optional 1
    00:51:56.906  loaded    ident            planned 00:51:57.204 (-0.297s), took 0.696s
    00:51:56.906  holding   fade music
    00:52:06.592  holding   start ident
    00:52:07.765  faded     music            planned 00:52:08.369 (-0.605s), took 1.173s
    00:52:08.061  started   ident            planned 00:52:08.069 (-0.008s), took 0.296s
    00:52:09.013  loaded    news             planned 00:52:08.914 (+0.099s), took 0.952s
    00:52:09.013  holding   start news
    00:52:10.061  ended     ident            planned 00:52:10.061 (+0.000s)
    00:52:11.710  started   news             planned 00:52:11.725 (-0.015s), took 0.279s
    00:52:14.711  ended     news             planned 00:52:14.710 (+0.001s)
    4 started, 1 shortened, 1 dropped, 0 faults. Least punctual fixed start: -0.015s.

Dead air runs from the confirmed end or fade of one item or filler to the confirmed start of the next, not counting any change of the clock. Each stretch of over 3s gets a line just before that start's, and isn't a fault. The summary's counts of started and shortened leave filler out. It ends with the time for which filler played and the sum of the dead air, each if it's above zero, as in `Filler: 55.000s. Dead air: 4.100s.`

    00:59:59.993  dead air  before news      59.700s

The first Ctrl-C, SIGTERM or SIGHUP abandons the waiting items and fades what's on the air, straight away or once the player has answered the command that it has. The run ends when the player confirms the fade, or if it refuses, when the item ends. The fade isn't a fault, and counts as shortened unless it's a filler's. The schedule's terms still hold, so an item first gets its `shorten-to` time, and **one without `shorten-to` is protected, and plays to its end.**

A second Ctrl-C or SIGTERM, 200ms or more after the first signal, stops at once. The exit code is 0 for a night without a fault, 1 for one with a fault, 2 if it couldn't begin, and 3 if the log couldn't be written.

## The schedule

Each line has a one-word name, a length such as `3m20s`, and any of these. `#` begins a comment.

| Words | Meaning |
|-|-|
| `at 02:00` | A fixed event, at a local time. `at +90s` counts from launch, and `at 2027-01-09T02:00:00Z` is exact. Every other item follows the one before it, unless it leads in. |
| `window 2s` | How late a fixed event may start. The default is 5s. |
| `optional 1` | May be dropped to make room for the next fixed event. Lower numbers go first, and on a tie the earlier line. |
| `shorten-to 1m` | May be faded once it has played this long. |
| `protected` | Is never cut short. That holds for any item without `shorten-to`, and this word makes it an error to add one. |
| `leads-in` | Is held back, to end just before the fixed event after it. It can't be `optional` or have `at`. |
| `filler` | Music for spare time. The line may stand anywhere, and isn't part of the running order. It takes no other words, and is at least 10s long. |

Optional items are dropped if they would make the next fixed event late, with one exception. Once an item has been faded to make room for them, they may make that event late by up to **2 seconds**, going by the typical delays. They're dropped only if it would be later than that, or if they would cost it its window, as that's judged for a required item. This allowance ends at that event. It doesn't cover an item that already didn't fit when the fade was sent, counting the time that the fade takes, and the fade of a probe or a filler doesn't give it. Fades still aim to put the event exactly on time.

When fixed events are close together, such as an ident and the news, the items before the first one act as if its window had been written just narrow enough for the later ones to keep theirs. That goes for every fade, drop and skip, the allowance and the probes. It reckons with a slow player and all permitted shortening, along any number of fixed events, and doesn't count the other items between them. A window is never widened, or narrowed below 0s. Nothing gives way for a later event that would typically be lost even if the first started on time.

The event itself is still started, skipped or called `LATE` by its written window. So when nothing could prevent its lateness, **the earlier event wins**, even if that loses the news. To make it give way, write it a narrow window.

### A bulletin that isn't ready

A fixed event is loaded as soon as it's next, which may be hours early. If the player refuses that more than a minute before the event's time, the event keeps its place. The refusal is logged in lower case, and isn't a fault. Everything before the event, filler included, plays and gives way as usual. The event isn't loaded again until **a minute before its time,** and if that works, it starts as usual. A refusal from then on is final and a fault, and what follows the event moves up.

### When the clocks go forward

A time that the clocks skip is read as if they hadn't changed yet, so London's 01:00 means 02:00 BST. That isn't a fault. But if it then isn't before the next fixed event whose time does exist, **the event is lost,** along with the items between it and the following fixed event. So is one with a time such as `+3h`, if the change brings a later time of day up to it. Each lost item is logged at launch as skipped, which is a fault, or as dropped if it's optional. The rest plays as if those lines weren't there. A schedule whose times are out of order is still refused.

### Filler

Filler plays only while the next item is a fixed event or lead-in that isn't due, and never while the schedule's first item is still waiting. Fillers take turns in the order of their lines, round and round, from one gap to the next. One is started only if it would get 5s on the air before its fade has to be entered, with what follows loaded by then. That fade is timed as a shortenable item's is, but is sent even if the filler should be about to end by itself.

A filler is logged like any item, but never as dropped, skipped or abandoned. A refused load or start is a fault, and takes it out of the rotation. Once the player refuses to fade anything that's still playing, no more filler is started.

### Lead-ins

Several lead-ins may come in a row, and the next line of the running order has to be a fixed event. Spare time, and so any filler, goes before them: they wait until the last moment at which a slow player could play them all whole and start the event on time, with the margins that fades leave. With no time to spare, a lead-in is played, shortened or skipped like any required item.

**A lead-in that runs over can delay its event or lose it,** since the spare time has already gone. `shorten-to` lets it be faded then, if the event's window can take the fade.

## Another player

`tmp/main drive SCHEDULE --player PROGRAM` operates any program that leaves its terminal in line mode and answers as `tmp/main stand-in` does. A reply runs from the last `*` on a line to the line's end, so it may follow a prompt, and `* refused` may be followed by a space and a reason, of any length and in any encoding. `refused` isn't a reply when its `*` directly follows another `*`, as in `*** refused connection`. Other lines are ignored, but the player mustn't print one that ends like a reply.

A refusal doesn't name its item, so that rule can be wrong both ways. A warning such as `net: * refused connection` is taken for a refusal, and during a start that can cut a protected item. A real refusal straight after a prompt or a meter that ends in `*` is missed, and the player is then given up as hung.

| Typed | The player prints |
|-|-|
| | `* ready`, once |
| `load NAME LENGTH` | `* loaded NAME`, or `* refused` |
| `start NAME` | `* started NAME` and later `* ended NAME`, or `* refused`. If that stops another item, `* cut OTHER` comes first. |
| `fade NAME` | `* faded NAME` once it's silent, or `* refused` |

The player has to fade within about 9s, however long it takes to load. The probes at launch can't measure a slower fade and don't allow for one, so the first probe, or the night's first real fade, which may be a filler's, can then cost a fixed event its window.

## What's proved

The *operator* is the part of `ontime` that chooses what to type. These rules hold for every choice that it makes, going by what it has heard from the player and the delays that it has learned. So a misread reply, or a delay that's still only a guess, can spoil a night without breaking them. The claims are in src/operator.stet, and src/forecast.stet defines what fits, for times within about 9,000 years of 1970.

- A *probe* is one of three silent items that time the player at launch.
- A *required* item is one in the running order that's neither optional nor a fixed event.
- A *typical* player takes the median of its recent delays, and a *slow* one a little more than their 90th percentile.
- The player is *idle* when it has answered every command.

**What's on the air**
- The operator never fades a protected item, and fades any other only after its `shorten-to` time. It starts an item only when the player is silent and idle.
- No reply changes an item's terms, with two exceptions. A refused fade protects its item (for a probe, all the probes), and a confirmed one gives the 2-second allowance.
- A change of the clock, once it's noticed, doesn't count as time played.
- It erases a held command before it types another, and leaves none behind.

**Fixed events**
- It presses a fixed event's Enter only if a typical start would land between the event's time and the end of its window. It does so at the first chance, once the event is next and loaded, and the player is silent and idle. If all is ready sooner, and there's no time for filler, it asks to be woken for that Enter.
- If the next item is a fixed event whose window has closed, it skips it and reports that. It never skips one that would typically still start inside its window.
- No reply takes a fixed event off the waiting list more than a minute before its time, so what follows can't move up sooner. One whose load is refused before that minute isn't loaded again until then, and the operator asks to be woken for it, unless there's time for another filler first. That such a refusal isn't a fault is only tested.

**What gives way**

Here and under the allowance, a window is the narrowed one that's described under "The schedule". It's the same as the written one if every waiting fixed event can use its whole window without harm to a later one, even with a slow player.
- A probe that may be faded gets its fade as soon as the player is idle. Every load waits for that, and so do the drops and skips below.
- With a typical player, starting a required item, an optional one or a probe costs no fixed event its window, however far ahead that is. This supposes that everything is shortened as far as it may be, and that only fixed events follow. It doesn't count the time spent loading an event that's lost anyway, and NOTES.md has a case in which that loses the news.
- It drops only optional items, in the stated order of those that are waiting before the next fixed event. With the player idle, it drops one exactly when the next item is optional and doesn't fit, even with all the shortening that's permitted.
- With the player idle, it skips a required item exactly when that's next, and a slow player couldn't play it, shortened if it may be, and still start the fixed event inside its window. It does so even if that event is lost anyway.
- It leaves out a probe exactly when a slow player couldn't play the probe and the required items before the next fixed event, and start that on time. That doesn't count items that would be skipped even without the probes. And if the event would typically miss its written window anyway, the probe isn't left out.
- Apart from probes, filler and winding down, it fades an item only for a fixed event, and no sooner than a slow player would need. There are two reasons for such a fade:
  - The item would end too late, and a typical fade ends it sooner.
  - The item has run over, and a typical fade still leaves the event its window.
- With the player idle, it doesn't ask to sleep past the time of such a fade. For this, an item has run over once it's 100ms past its length.

**The 2-second allowance**
- It's given when a fade is confirmed. It goes to just the optional items before the next fixed event that would typically fit after the fade, as things stood when that was sent. The fade of a probe or a filler gives none, and a waiting item never loses it.
- An item that has it is dropped only if keeping it would typically make the event over 2 seconds late, or would put the event's window at risk with a slow player. So one that fitted on time still fits after a slip of up to 2 seconds, if the window can take that and the learned delays stay the same.
- An optional item is started only if the event would typically still be on time, or at most 2 seconds late with the allowance. That counts the optional items that are to be dropped after it, and the required ones that wouldn't be skipped anyway.

**Spare time**
- A lead-in isn't started before the last moment at which a slow player could play all the lead-ins whole and start the event on time. If all is ready sooner, and there's no time for filler, the operator asks to be woken at that moment, which is never too late for the lead-in to play.
- With the player silent and idle, it waits for nothing but a lead-in or a fixed event.
- A filler is loaded or started only while a fixed event or lead-in is next. It then plays exactly when it would typically get 5s before its fade, with time for a slow load of what follows. So a typical player can always fade it, play the lead-ins whole and start the event on time. That filler is held back for the schedule's first item, and no longer, is only tested.
- While a fixed event or lead-in is next, a filler is faded no sooner than a slow player would need. With the player idle, the operator doesn't ask to sleep past that time, even if the filler should be about to end. If no such item is next, it doesn't put off the fade. None of this covers a filler whose fade was refused.
- Fillers are started in turn. One whose load or start is refused leaves the rotation, and all do once a fade is refused while something is playing. None is reported as dropped, skipped or abandoned.

**Winding down**
- Once the operator has been told to wind down, it sends no more loads or starts. A start that already had its Enter still goes on the air. That the first signal tells it to, before it types anything more, is only tested.
- With the player idle, it then fades what's on the air as soon as that has had its `shorten-to` time. It doesn't fade a protected item, or one whose fade was refused. It finishes as soon as the player is silent and idle.
- It never winds down by itself, unless it has lost the player.

**The log**
- An item leaves the waiting list only by being started, or reported as dropped, skipped, refused or abandoned. Each start is reported as confirmed, refused or lost with the player.
- Winding down and losing the player report every waiting item.
- Unless it's killed or panics, a live run ends only once every item has ended or been reported. That includes being reported as cut, after a second signal or when the player is lost. Items that are lost when the clocks go forward never reach the operator, so their lines are only tested.

## What's only tested

The proofs stop at the operator's keys, events and requests to be woken. The rest is tested: reading the schedule and its times, turning measurements into typical and slow delays, turning keys into bytes and output into replies, waking on time, printing each event in the log, finding dead air, the summary, signals, and noticing that the clock has changed. It isn't proved that the program never panics, or that a night comes to an end. Giving up on a hung player, or a second signal, ends the player along with whatever it's playing.

How a whole night turns out depends on the player, so that's tested too, on generated nights:
- With a steady player and enough room, the news is exactly on time. In hours that only just fit, or just don't, the drops are those of a plain model, and no fade comes early.
- With a steady player and crowded fixed events, the same ones start as if nothing else were scheduled, until loading a lost one makes a difference. The lead-up to an event is the same as if its window had been written narrow.
- With any of the stand-in's delays, the log accounts for every item, and nothing gives way that had time even at the slowest that the player has been.
- After a fade and a slip, optional items play whenever required ones would leave the news at most 2 seconds late, unless an item that runs over has to be faded for the rest.
- With a steady player, the news or the optional item that an overrunning item is faded for isn't lost during that fade. However slowly such a player loads and fades, no probe after the first makes anything late.
- With time for the probes, a steady player that fades within 9s is measured however slowly it loads, and then starts the news on time. A required item that's too long to play, or a fixed event that's too soon to start, costs no probe its place.
- With a steady, measured player, the same items play at the same times with filler as without, even when everything runs over. With no overruns, `leads-in` changes neither what plays, nor for how long, nor when a fixed event starts.
- With the default delays, no jitter and no overruns, a schedule with filler has no dead air of 10s. Rule 12 in NOTES.md has two exceptions.
- When the clocks go forward, a schedule that runs on other nights isn't refused, and one that's out of order is. Lost items are reported, and the rest of the log is what it would be without them.
- The log is the same whatever a refusal's reason is, and whatever comes before a reply on its line, apart from stars.
- With a steady player, fixed events that can't be loaded until a minute before their times change nothing that's played.
- A player that refuses, ends and cuts items while the clock is being set checks the keys that it gets, also after winding down, and that each item has a line in the log.

The scripts in test/ rehearse a month, with and without filler, and use a real pseudo-terminal, once with an independently written player. They also try Ctrl-C at a terminal, a signal to a suspended run, and a log that's stalled or on a full disk.
