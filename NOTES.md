# Notes

## Open questions
- **Which items are protected?** The spec lets only "a permitted one" be shortened, so every item is protected unless the schedule gives it `shorten-to`.
- **What if the player confirms a start only after its window has closed?** An Enter can't be taken back, and stopping the item would cut it short. So the window is judged when Enter is pressed, by the delay that has been learned. If the player then takes longer, the item plays, is reported as `LATE`, and the run exits with 1.
- **What if an item that can't be dropped or shortened doesn't fit before the news?** It may make the news late within the news's window. If it would cost the news its window, the item is skipped and reported instead.

## Rules that must always hold
1. A protected item is never cut short, by a fade or by another start.
2. An item that may be shortened still gets the time that it was promised.
3. Optional items are dropped in their stated order, and nothing else is dropped.
4. A command typed in advance is erased before any other is sent.
5. A start that has missed its allowed window is skipped and reported.
6. The news starts on time when the player takes as long as it usually does.
7. No item leaves the schedule without a line in the log.
