# Reviews

## 2027-01-08, at 1c58dae

### What was tried
- The ticket's seven cases, on a real pseudo-terminal. All came out as written.
- Signals during a probe, a start, a filler, a hung load and a flood of output; `nohup`; a closed terminal; a run suspended for a minute; and `kill -9` with a player that has helpers.
- 30,000 generated schedules, rehearsed with and without filler, lead-ins, overruns and jitter, and judged from the log by a separate script. None broke rules 1, 2, 7, 10, 13, 14 or 15, or dropped an item that wasn't optional.
- Odd names, lengths and times, time zones, the night that the clocks go back, late launches, and schedules of up to 20,000 items, which took under 2s.
- Another player's refusals, with various reasons. Setting the machine's clock wasn't tried.

### Bugs

**1. The probes are left out for an item that's skipped anyway, which can lose the news half an hour later.** Run `tmp/main rehearse FILE --jitter 0 --fade 7s` on:

    symphony 47m
    ambient  40m shorten-to 1m
    news     3m  at +30m window 1s

- *Right answer:* the symphony is skipped, the player is measured, and the news starts on time. NOTES.md leaves a probe out only if a required item or a fixed event needs the time. The symphony can't play either way, and the ambient needs only a minute. The fade is within README.md's 9s, and without the first line the news starts at +0.000s.
- *What it did:* it logged `no time to measure the player` three times, and skipped the symphony in the same millisecond. It then faded the ambient by the guessed delay, and logged `SKIPPED news`. `drive` does the same with a real player.
- An ordinary late launch meets this. Launched at 23:40, examples/overnight.txt gets no probes, for the sake of a documentary that it skips. With `--jitter 0 --fade 8s`, its midnight news is then 3.81s late.

**2. A refusal is missed if its reason isn't UTF-8, or is very long, and that ends the night.** Run `drive` on `talk 2s`, `song 2s` and `news 2s at +15s`. Have the player answer `load song 2s` with `* refused cannot open café.mp3` in Latin-1, where é is the byte E9, as it might when it quotes an old file's name.

- *Right answer:* `REFUSED load song 2s`, and the news on time, as happens with the same line in UTF-8. README.md lets a reason follow `* refused`, and sets no limit on its encoding or length.
- *What it did:* it played nothing after the talk, and let the news's time pass. A minute after the load it logged `LOST the player` and `NO REPLY load song 2s`, abandoned the song and the news, and exited.
- A plain ASCII reason of 9,000 bytes did the same. One of 4,000 was heard.

### For the owner to decide
README.md or NOTES.md gives each of these, or implies it. Each was seen, and could hurt a station.

1. **The first signal doesn't fade a protected item, or one that hasn't had its `shorten-to` time.** This is NOTES.md's open question. `a 20s` played to its end, and `a 9m shorten-to 20s` played on for 17s before its fade was sent. The ticket says "straight away", and a presenter who can't wait still gets a chop and two faults. A bed whose fade was refused earlier, or whose player has left a load unanswered, plays on too.
2. **A player's warning can cut a protected item.** `net: * refused connection` during `start talk` got the next song started over the talk. The log has `REFUSED start talk`, and no line to say that it played or was cut.
3. **A star near a refusal ends the night,** as in bug 2. That happened with the prompt `deck*`, and with `* refused no file matches song.*`.
4. **A schedule that goes round the clock can't be launched just before it begins.** With `news 3m at HH:00` and `show 56m50s` for each hour from 00 to 23, a launch at 23:55 is taken for the end of the day that's ending. It logs 47 faults, plays one show over the midnight news, and exits at 00:52.
5. **A lead-in that runs over loses the news.** `ident 8s leads-in` and `news 3m at +5m` do so with `--overrun 6s`. Without `leads-in`, the news is on time.
6. **Loading a lost event can lose the next.** NOTES.md's example with the sting and the pips skips the news, which starts without the talk.
7. **A fade that's slower than a probe loses the first news.** `bed 9m shorten-to 2s` and `news 3m at +5m` do so with `--fade 12s`.

## 2027-01-08, second review, at e6ccd99
The code is the same as above, so those bugs and gaps still stand. This review looked elsewhere.

### What was tried
- Slow loads together with slow fades, and 2,000 seeds of jitter on each example and on narrow windows.
- 40,000 generated schedules, judged from the log for needless fades, drops and skips, the drop order, the fillers' turns, the summary and the exit code. With a steady player, none was wrong. With jitter, about 80 were flagged. The five that were read came down to a slip or to rounding.
- Setting the clock forward and back during a filler, and back during a lead-in and a start, by shifting the readings that the live program got. The news was on time in each.
- A log on a terminal that's stopped by Ctrl-S or full, on a stalled socket or on a closed descriptor. Ctrl-C through `tee`, one core, and signals that were blocked at launch. None held up the player.
- A player behind a shell script, one that ignores SIGHUP, `ontime` as its own player, items that end early or never, one name for every line, and a schedule from a pipe.

### Bugs

**1. A player that fades within README.md's 9s loses the news, if it also takes a few seconds to load.** Run `tmp/main rehearse FILE --jitter 0 --load 3s --fade 8s` on:

    bed  9m shorten-to 2s
    news 3m at +5m window 1s

- *Right answer:* the fade is measured, and the news starts on time, as it does with the default load. The player is steady, and all three probes play. README.md asks only that it "fade within about 9s", and sets no limit on loading. NOTES.md excuses only a fade that can't finish in a probe's 10s.
- *What it did:* it logged `refused fade (silence)` for the first probe, and didn't fade the other two. The bed's fade was confirmed 6s later than planned, and it logged `SKIPPED news`. `run` does the same, with the news at `+1m`. With the default window, the news is 3.905s late.
- `--load 2s --fade 8s` is enough. With the default jitter and `--load 3s --fade 7s`, no fade takes over 8.75s, yet the news was skipped or `LATE` for 400 of 2,000 seeds. With the default load, that was 1.
- The same player costs `bed 20m shorten-to 1m`, `symphony 47m` and `news 3m at +1h window 1s` the symphony, which leaves 47 minutes of dead air.

**2. Rehearsing a long playlist with `--overrun` takes minutes.** This is minor, and needs days of items between two fixed events. Run `tmp/main rehearse FILE --overrun 90s` on a week of songs, made by:

    for i in $(seq 0 3359); do echo "s$i 3m optional $((i % 5))"; done; echo 'news 3m at +168h'

- *Right answer:* the log "at once", as README.md says. The same file takes 0.6s without `--overrun`, and a week with hourly news takes about 1s with it.
- *What it did:* it took 145s. A day of such songs takes 2s.

### For the owner to decide
README.md or NOTES.md gives each of these, or implies it. Each was seen, and could hurt a station.

1. **A refused fixed event puts what follows on the air hours early.** With `news 3s at +5h` and `show 3s`, the news is loaded at launch. If that's refused, as when the bulletin hasn't been recorded yet, the show starts at once, and the news is never tried again.
2. **One missing `* ended` silences the rest of the night.** After a `talk 2s` that was never reported over, each later event was skipped in turn, though the player answered every load. The run was still waiting when it was killed after 150s.
3. **A small slip can cost a long required item.** With the symphony's schedule in bug 1 and `--fade 6s --seed 1383`, the bed plays for almost 13 minutes, its fade is 2.7s slow, and the symphony is skipped. That was 1 seed in 2,000.
4. **A bed that runs over can lose the news, though it may be faded.** `bed 3m58s at +1m shorten-to 1m` and `news 3m at +5m` do so with `--jitter 0 --overrun 90s --fade 7s`. The bed is never faded. A filler whose fade is refused loses the news too.
5. **The probes rely on the player treating `(silence)` like any item,** and README.md's "Another player" never names it. One that won't load it gets three faults. One that won't fade it gets no filler. One that fades it at once, but takes 6s over music, lost the first two fixed events.
6. **One stall can start the news far too early, with no fault.** With no time for the probes, a first start that took 12s got the next fixed event started 11.9s early. The exit code was 0.
7. **One optional item that can never fit takes the others with it.** With `a 3m optional 1`, `b 3m optional 2`, `epic 61m optional 3` and `news 3m at +1h`, all three are dropped. The hour is silent, no dead air is logged, and there's no fault.
8. **A clock that's wrong for a moment ends the night.** Set a day ahead, it got everything up to the last fixed event skipped or dropped at once.
9. **The whole night is refused when the clocks go forward.** examples/overnight.txt is, in Europe/London at 22:55 on 2027-03-27, so an unattended launch plays nothing.
10. **A lead-in with `shorten-to` is often faded with time to spare.** With `top 1m`, `ident 8s shorten-to 2s leads-in` and `news 3m at +10m`, the default stand-in's ident was faded for 233 of 2,000 seeds. With `--seed 13` that follows 522s of dead air, and the whole ident would have been over before the news's Enter.
11. **A SIGTERM that also reaches the player cuts the bed with no fade,** and logs two faults. A service manager that signals all of a service's processes would do that.
