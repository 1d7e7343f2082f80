# Reviews

In recipes and logs, " / " is a line break.

## 2027-01-09, at 5b97878

One small bug, in the drawing. I found no wrong event, band or warning by the README's rules, no
panic and no lost bench. The first question for the owner matters more than the bug.

### What I tried

All of it was on the built page, in Chromium.

- 1,257 generated benches, with all 17 operations, ties and exact times, against a model of my own.
  Every event and cross on the board, both bands of one input, and what the warning names agreed.
- 34 random sessions of 80 clicks and keys, each then opened in a second tab.
- Benches of 12 rows and 120 events. Opening, selecting and moving each took under 2.5 s.
- Odd values, huge numbers and odd logs, links, recording with a dialog or a menu open, two tabs, a
  double click on a bench's delete button, editing a bench past its twin, and full storage.

I didn't try a touch screen, another browser, or two tabs that write in the same millisecond.

### The bug

**A batch or a pair is cut off at either end of the timeline.**

- Input: on `tick 100ms / length 10 / keys: z@1 / words = batch(keys, 300ms)`, paste the log
  `0 keys s / 200 keys e / 400 keys a / 600 keys r / 800 keys c / 1000 keys h`, in a window 1,400
  pixels wide. The log leaves the batch on the last tick, as it does whenever it grows the timeline.
- Right: the marble reads `[s,e,a,r,c,h]`, as long values and "timeout" show in full there.
- Seen: it reads `[s,e,a,r,c,`. The rest is under the right-hand column, and the board doesn't
  scroll, so the last keystroke seems to have vanished. Selecting it gives the whole value. The start
  of the pair in `length 20 / one: Backspace@0 / two: Enter@0 / both = zip(one, two)` is under the
  left-hand column in the same way.

### For the owner to decide

The first three are choices that README.md gives, and the rest could be deliberate too.

1. **Should a keystroke share the fate of the "timeout" that follows it?** It does, so the page can
   say that a lost keystroke arrived, and the reverse.
   - In `length 30 / keys: a@2 b@4 / guard = timeout(keys, 6) / steady = throttle(guard, 5)`, steady
     never sends "b". But "b" isn't drawn as lost on keys, and its headline begins "Reaches steady
     at tick 10", before "Dropped by steady at tick 4".
   - In `length 30 / keys: a@2 / guard = timeout(keys, 6) / one = limit(guard, 1)`, nothing drops
     "a", but its headline ends "Dropped by one at tick 8".
   - In `tick 50ms / length 20 / keys: a@0ms m@150ms b@290ms / guard = timeout(keys, 200ms) /
     steady = throttle(guard, 300ms)`, "b" gets through by ticks and is dropped at the exact times.
     The warning names steady but not "b", and selecting "b" says nothing of it. Without guard, the
     warning names "b".
2. **Should a `timeout` give up before its first event?** This is README.md's open question. In
   `length 30 / keys: a@8 / guard = timeout(keys, 6)`, the output has no input behind it. The page
   says so plainly.
3. **Should a log's dropped fractions get a warning?** With `tick 100ms` and
   `debounce(keys, 300ms)`, the log `0.9 keys a / 300.1 keys b` sends both, with no warning. They're
   299.2 ms apart, so "a" would really be dropped.
4. **Should Delete take the event that has the focus?** In `keys: x@5 y@10`, click "x", press Tab to
   reach "y", and press Right and then Delete. "y" moves, but "x" is deleted, since it's still the
   selected one. Clicking a track's end and pressing Delete also deletes the selected event. Undo
   brings it back.
5. **Should a setting that's put aside keep its milliseconds?** In `tick 50ms / keys: a@1 / quiet =
   debounce(keys, 300ms)`, change quiet to "Skip repeats", the tick length to 25, and quiet back. It
   now waits 150 ms. Without the change of tick length, it comes back as 300 ms.
6. **Should a longer tick be refused for an event on the end's tick?** `tick 50ms / length 20 /
   keys: a@20 |@980ms` is accepted, but changing its tick to 300 ms is refused, with "a finished
   stream never emits again". Both would sit on tick 3. README.md mentions only a shorter tick that
   would part them.
