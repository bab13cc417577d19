# Notes

## Rules that must always hold
1. A protected item is never cut short, by a fade or by another start, and any other item first gets its `shorten-to` time. That holds after a signal too. Every item is protected unless it has `shorten-to`.
2. Optional items are dropped in their stated order, and nothing else is dropped.
3. A command typed in advance is erased before any other is sent.
4. A start that has missed its allowed window is skipped and reported.
5. The news starts on time when the player takes as long as it usually does, as far as that has been measured.
6. No item leaves the schedule without a line in the log, even on the night that the clocks go forward.
7. Nothing is dropped, skipped or shortened without need, going by the learned delays. So no probe is left out for an item that can't play anyway. Getting off the air is a need only after a signal, and otherwise the night's last item plays whole.
8. An optional item for which another was shortened isn't lost to a slip of 2 seconds or less that the next fixed event's window can take.
9. With a steady, measured player and no overruns, no item that could have been faded, dropped or skipped costs a later fixed event its window, unless an earlier fixed event would have cost it that anyway, or loading a lost one does.
10. A window isn't narrowed if every fixed event can use its whole window without harm to a later one, even with a slow player.
11. With a steady, measured player, using spare time costs nothing. With filler, the same items play, for as long, and no fixed event is later, even when items or fillers run over. That's to the millisecond, which is how closely the skip of a fixed event is timed. If nothing runs over, `leads-in` never gets an item dropped, skipped or shortened, or makes a fixed event later.
12. With the stand-in's default delays, no jitter and no overruns, a schedule with filler has no dead air of 10s or more, except before any fade has been measured, or during a run of lost fixed events.
13. After the first signal, nothing more is loaded or started.
14. A line such as `*** refused connection` changes nothing, whenever it's printed.
15. A refused load never puts what follows a fixed event on the air more than a minute before that event's time.
16. A schedule that runs on other nights isn't refused because the clocks go forward.

## Other rules

### Delays and windows
- A command's recent delays are its last 15. Fades and windows leave room for a slow one, which is their 90th percentile plus a quarter and 20ms. That rank and the median's both round down, so the slowest of two or more never counts.
- A window is judged when Enter is pressed, by the delay that has been learned. A start that's confirmed after its window plays, is reported as `LATE`, and makes the run exit with 1. A window only limits lateness. A player that's quicker than usual starts a fixed event early, by less than its typical start delay.
- A window is narrowed for every fade, drop and skip before its event, and for the allowance and the probes. The event itself is still started, skipped or called `LATE` by its written window.
- Narrowing reckons with a slow player and all permitted shortening, along any number of fixed events, and doesn't count the other items between them. A window is never widened, or narrowed below 0s. Nothing gives way for a later event that would typically be lost even if the first started on time.
- No room is left for loading a fixed event that's lost anyway. The player still loads it, which can hold up the next one if the event before it is faded, or is shorter than two loads. With `top 10s at +60s`, `talk 19.8s`, `sting 1s at +90s`, `pips 1s at +90.5s window 0.7s` and `news 1m at +91.2s window 1s`, the talk plays and the news is skipped, though it would have started without the talk.
- A start waits for the player to say that the last item is over, so items are separated by about one start delay. Spare time that no filler takes is silent.
- Items before the first fixed event, other than its lead-ins, begin at launch, however far off that event is.

### Fades, drops and skips
- The items nearest the fixed event are shortened first. A fade aims to put the event exactly on time, even if there's an allowance.
- An item that would otherwise play on past the fade is faded even for a fixed event that this is unlikely to save, since it sometimes does.
- An item that may be shortened and runs 100ms over its length is faded only for what can still start after a typical fade. Otherwise it's left to end by itself. If it ends during a fade, the next start still waits for the player to answer the fade. That wait counts as part of the slip, so a fade that the rest of the hour needs can cost a brief item its place.
- An item that runs over is faded by the narrowed window. With `show 29.4s at +60s shorten-to 9s`, `ident 9s at +90s` and `news 1m at +99.5s window 500ms`, a brief overrun costs nothing, and a long one costs the ident and saves the news.
- The drop order is strict, even where dropping only a later-numbered item would have been enough, and nothing is dropped until the next item to play has to go.
- If a fixed event's window is too narrow to take a slow load, a slow fade and two slow starts, the optional items before it have to end that much sooner, unless they have the allowance.
- A required item that's too late for the next fixed event is skipped even if that event is lost anyway, since playing the item would spoil the next hour too.

### The allowance
- The allowance goes by the typical delays, and ends at the next fixed event. Whether an item fits after the fade is judged when the fade is sent, counting the time that it takes.
- A later fade doesn't take it away. An item that has it is still dropped if it would cost the event its window, as that's judged for a required item, or would typically push a later item out of its own.
- A fade that was never measured gives the allowance too, so the time that it takes beyond the guess counts as a slip.
- The allowance leaves no extra room for a required item that follows, since that would lose more songs than it saved idents. So a slow start can get that item skipped and reported.

### Probes
- Until they're measured, a load is taken to need 1s, a start 250ms and a fade 2s.
- A probe lasts at most 10s, and no room is left for a fade that outlasts it. Once a probe's fade is refused, the others play for their whole 10s.
- A probe may cost an optional item its place, but is left out if a required item or a fixed event needs the time and would play without it. That isn't a fault.
- When it's too close to call whether a required item can play, the guessed delays decide between it and the probes, and they can be wrong either way. With the steady stand-in and `a 20.6s`, `b 32.3s` and `news 3s at +53.9s window 1s`, the probes play and `b` is skipped, though it would just have fitted without them. With a player that loads more slowly than the guess, the probes can be left out for an item that's then skipped.
- If it's typically too late to load and start the next fixed event, the probes wait until after it. The event is still tried, and if a quick player does start it, it isn't faded for them.

### Lead-ins
- Lead-ins wait until the last moment at which a slow player could play them all whole and start the event on time, with the margins that fades leave. With no time to spare, one is played, shortened or skipped like any required item.
- Each lead-in of a row waits for its own last moment, so what a slow player would have needed is spread between them. If the row isn't followed by a fixed event, its last line is the one that's refused.
- Lead-ins don't wait if a later one of them is too long to play at all. With `ident 8s leads-in` and then `promo 5m leads-in` a minute before the news, the ident plays at once, the promo is skipped, and any filler comes after the ident.

### Filler
- No filler plays while the schedule's first item is waiting. That ends once it's started, dropped, skipped or refused for good, so a launch partway through the night may begin with filler. A schedule of nothing but filler is refused as having no items.
- Fillers take turns in the order of their lines, round and round, from one gap to the next.
- A filler is started only if it would get 5s on the air, from a typical start until its fade has to be entered, and even a slow player would have loaded what follows by then. The 5s aren't a promise, so a slow start doesn't put off the fade.
- Filler needs its 5s even before any fade has been measured, when the guessed fade takes more room. With `top 10s at +3s`, `news 10s at +24s window 1s` and `bed 1m filler`, there's no time for a probe, no filler starts, and there are 10.95s of dead air.
- A filler's fade is timed as a shortenable item's is, but is sent even if the filler should be about to end by itself.
- Nothing is faded to make room for filler. If a refused load or a change of the clock leaves no fixed event or lead-in to wait for, the filler on the air is faded as soon as the next item is loaded.
- Filler doesn't cover a run of fixed events that are all lost, since each is due while it's being loaded. About a dozen in a row, such as one every 500ms with `window 200ms`, give 10s of dead air.
- A filler whose load or start is refused leaves the rotation. Once the player refuses to fade anything that's still playing, no more filler is started.

### Refusals and a lost player
- Apart from a fixed event's early load, a command that the player refuses isn't tried again for that item, and a refused load or start is a fault, even for a probe. An item whose fade is refused plays on, even if a signal comes later.
- When a fixed event's early load is refused, that's logged in lower case, and isn't a fault. Everything before the event, filler included, plays and gives way as usual.
- A fixed event's refusal is judged by when it's heard, and one at exactly a minute before its time is final. A fade for the event waits for the second load, so a player that needs over a minute for the two makes it late.
- A refusal's reason may be of any length, and in any encoding. `refused` isn't a reply when its `*` directly follows another `*`.
- The player has hung if it leaves a command unanswered for a minute, and the item on the air is a minute past its end. Giving up on it, or a second signal, ends it along with whatever it's playing, and it dies if `ontime` is killed. Any process that it started is killed when it ends. With no command unanswered, an item that never ends is waited for until a second signal.

### Signals
- The first signal fades filler at once, and any other item as soon as rule 1 allows, though a command that's out is answered first. That's so even if the item should be about to end, since it may run over. If it does end during the fade, the run still waits for the player's answer.
- The run ends when the player confirms that fade, or if it refuses, when the item ends. The fade isn't a fault, and counts as shortened unless it's a filler's.
- A start that had its Enter before the first signal can't be taken back. Its item goes on the air, and is then faded or left to finish like any other.
- A second signal counts only if it comes 200ms or more after the first, and a SIGHUP never does.

### Names and times
- A name has at most 255 bytes, and no `*`, space or control character.
- A time such as `+90s` is turned into a time on the wall clock at launch, so it follows that clock if it's set. A change of the clock, once it's noticed, doesn't count as time played.
- A schedule that begins with times of day starts on the earliest of yesterday, today and tomorrow for which it isn't over. It counts as over after those first times, unless an exact time follows them within 12 hours. A launch partway through reports the hours that it missed as dropped or skipped, and plays the current hour from its top.
- A time of day has to come within 12 hours after the time before it. One that the clocks repeat means the first after the time before it, whenever the program is launched.
- When the clocks go forward, order is judged as the times are written, so London's `02:00` and then `01:30` are refused.
- A time that the clocks skip isn't a fault in itself, and its event is lost only to a later one whose time does exist. Each lost item is logged as skipped, which is a fault, or as dropped if it's optional. The optional ones of an hour come last, in their stated order. The rest plays as if those lines weren't there, so a lead-in to a lost event leads in to the next.
- If the clocks going forward bring a later time of day up to a time such as `+3h`, its event is lost, like one whose time they skip. Launched in London at 22:55, `+3h` and then `02:30` are in order on any other night, so rule 16 forbids refusing them. Exact times mean the same on every night, so one that's out of order is still refused.

### The log
- Each line begins with the time at which it happened or was confirmed. A filler is logged like any item, but never as dropped, skipped or abandoned.
- Dead air runs from the confirmed end or fade of one item or filler to the confirmed start of the next, not counting any change of the clock. Its line comes just before that start's. The probes count as silence, and the silence before the night's first sound or after its last isn't dead air. An item that's cut has ended. Each stretch is rounded to a millisecond, so that the summary is the sum of the lines.
- The summary's counts of started and shortened leave filler out. It ends with the time for which filler played and the sum of the dead air, each if it's above zero, as in `Filler: 55.000s. Dead air: 4.100s.`
- A log reader that stalls never holds up the player, and is waited for once the night is over. A signal then, or the second signal that ends a night, gives it one more second, and the run exits with 3.
