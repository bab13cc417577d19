# Reviews

## 2027-01-08, at 1c58dae

### What was tried
- The ticket's seven cases, on a real pseudo-terminal. All came out as written.
- Signals during a probe, a start, a filler, a hung load and a flood of output; `nohup`; a closed terminal; a run suspended for a minute; and `kill -9` with a player that has helpers.
- 30,000 generated schedules, rehearsed with and without filler, lead-ins, overruns and jitter, and judged from the log by a separate script. None broke rules 1, 2, 7, 10, 13, 14 or 15, or dropped an item that wasn't optional.
- Odd names, lengths and times, time zones, the night that the clocks go back, late launches, and schedules of up to 20,000 items, which took under 2s.
- Another player's refusals, with various reasons. Setting the machine's clock wasn't tried.

### Bugs

**1. The probes are left out for an item that's skipped anyway, which can lose the news half an hour later.** Run `tmp/main rehearse FILE --jitter 0 --fade 7s` on:

    symphony 47m
    ambient  40m shorten-to 1m
    news     3m  at +30m window 1s

- *Right answer:* the symphony is skipped, the player is measured, and the news starts on time. NOTES.md leaves a probe out only if a required item or a fixed event needs the time. The symphony can't play either way, and the ambient needs only a minute. The fade is within README.md's 9s, and without the first line the news starts at +0.000s.
- *What it did:* it logged `no time to measure the player` three times, and skipped the symphony in the same millisecond. It then faded the ambient by the guessed delay, and logged `SKIPPED news`. `drive` does the same with a real player.
- An ordinary late launch meets this. Launched at 23:40, examples/overnight.txt gets no probes, for the sake of a documentary that it skips. With `--jitter 0 --fade 8s`, its midnight news is then 3.81s late.

**2. A refusal is missed if its reason isn't UTF-8, or is very long, and that ends the night.** Run `drive` on `talk 2s`, `song 2s` and `news 2s at +15s`. Have the player answer `load song 2s` with `* refused cannot open café.mp3` in Latin-1, where é is the byte E9, as it might when it quotes an old file's name.

- *Right answer:* `REFUSED load song 2s`, and the news on time, as happens with the same line in UTF-8. README.md lets a reason follow `* refused`, and sets no limit on its encoding or length.
- *What it did:* it played nothing after the talk, and let the news's time pass. A minute after the load it logged `LOST the player` and `NO REPLY load song 2s`, abandoned the song and the news, and exited.
- A plain ASCII reason of 9,000 bytes did the same. One of 4,000 was heard.

### For the owner to decide
README.md or NOTES.md gives each of these, or implies it. Each was seen, and could hurt a station.

1. **The first signal doesn't fade a protected item, or one that hasn't had its `shorten-to` time.** This is NOTES.md's open question. `a 20s` played to its end, and `a 9m shorten-to 20s` played on for 17s before its fade was sent. The ticket says "straight away", and a presenter who can't wait still gets a chop and two faults. A bed whose fade was refused earlier, or whose player has left a load unanswered, plays on too.
2. **A player's warning can cut a protected item.** `net: * refused connection` during `start talk` got the next song started over the talk. The log has `REFUSED start talk`, and no line to say that it played or was cut.
3. **A star near a refusal ends the night,** as in bug 2. That happened with the prompt `deck*`, and with `* refused no file matches song.*`.
4. **A schedule that goes round the clock can't be launched just before it begins.** With `news 3m at HH:00` and `show 56m50s` for each hour from 00 to 23, a launch at 23:55 is taken for the end of the day that's ending. It logs 47 faults, plays one show over the midnight news, and exits at 00:52.
5. **A lead-in that runs over loses the news.** `ident 8s leads-in` and `news 3m at +5m` do so with `--overrun 6s`. Without `leads-in`, the news is on time.
6. **Loading a lost event can lose the next.** NOTES.md's example with the sting and the pips skips the news, which starts without the talk.
7. **A fade that's slower than a probe loses the first news.** `bed 9m shorten-to 2s` and `news 3m at +5m` do so with `--fade 12s`.
