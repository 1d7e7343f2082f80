# Reviews

In recipes and logs, " / " is a line break.

## 2027-01-09, at 5b97878

One small bug, in the drawing. I found no wrong event, band or warning by the README's rules, no
panic and no lost bench. The first question for the owner matters more than the bug.

### What I tried

All of it was on the built page, in Chromium.

- 1,257 generated benches, with all 17 operations, ties and exact times, against a model of my own.
  Every event and cross on the board, both bands of one input, and what the warning names agreed.
- 34 random sessions of 80 clicks and keys, each then opened in a second tab.
- Benches of 12 rows and 120 events. Opening, selecting and moving each took under 2.5 s.
- Odd values, huge numbers and odd logs, links, recording with a dialog or a menu open, two tabs, a
  double click on a bench's delete button, editing a bench past its twin, and full storage.

I didn't try a touch screen, another browser, or two tabs that write in the same millisecond.

### The bug

**A batch or a pair is cut off at either end of the timeline.**

- Input: on `tick 100ms / length 10 / keys: z@1 / words = batch(keys, 300ms)`, paste the log
  `0 keys s / 200 keys e / 400 keys a / 600 keys r / 800 keys c / 1000 keys h`, in a window 1,400
  pixels wide. The log leaves the batch on the last tick, as it does whenever it grows the timeline.
- Right: the marble reads `[s,e,a,r,c,h]`, as long values and "timeout" show in full there.
- Seen: it reads `[s,e,a,r,c,`. The rest is under the right-hand column, and the board doesn't
  scroll, so the last keystroke seems to have vanished. Selecting it gives the whole value. The start
  of the pair in `length 20 / one: Backspace@0 / two: Enter@0 / both = zip(one, two)` is under the
  left-hand column in the same way.

### For the owner to decide

The first three are choices that README.md gives, and the rest could be deliberate too.

1. **Should a keystroke share the fate of the "timeout" that follows it?** It does, so the page can
   say that a lost keystroke arrived, and the reverse.
   - In `length 30 / keys: a@2 b@4 / guard = timeout(keys, 6) / steady = throttle(guard, 5)`, steady
     never sends "b". But "b" isn't drawn as lost on keys, and its headline begins "Reaches steady
     at tick 10", before "Dropped by steady at tick 4".
   - In `length 30 / keys: a@2 / guard = timeout(keys, 6) / one = limit(guard, 1)`, nothing drops
     "a", but its headline ends "Dropped by one at tick 8".
   - In `tick 50ms / length 20 / keys: a@0ms m@150ms b@290ms / guard = timeout(keys, 200ms) /
     steady = throttle(guard, 300ms)`, "b" gets through by ticks and is dropped at the exact times.
     The warning names steady but not "b", and selecting "b" says nothing of it. Without guard, the
     warning names "b".
2. **Should a `timeout` give up before its first event?** This is README.md's open question. In
   `length 30 / keys: a@8 / guard = timeout(keys, 6)`, the output has no input behind it. The page
   says so plainly.
3. **Should a log's dropped fractions get a warning?** With `tick 100ms` and
   `debounce(keys, 300ms)`, the log `0.9 keys a / 300.1 keys b` sends both, with no warning. They're
   299.2 ms apart, so "a" would really be dropped.
4. **Should Delete take the event that has the focus?** In `keys: x@5 y@10`, click "x", press Tab to
   reach "y", and press Right and then Delete. "y" moves, but "x" is deleted, since it's still the
   selected one. Clicking a track's end and pressing Delete also deletes the selected event. Undo
   brings it back.
5. **Should a setting that's put aside keep its milliseconds?** In `tick 50ms / keys: a@1 / quiet =
   debounce(keys, 300ms)`, change quiet to "Skip repeats", the tick length to 25, and quiet back. It
   now waits 150 ms. Without the change of tick length, it comes back as 300 ms.
6. **Should a longer tick be refused for an event on the end's tick?** `tick 50ms / length 20 /
   keys: a@20 |@980ms` is accepted, but changing its tick to 300 ms is refused, with "a finished
   stream never emits again". Both would sit on tick 3. README.md mentions only a shorter tick that
   would part them.

## 2027-01-09, a second look, at bb19600

Two more small bugs, both in the drawing. I found no wrong explanation or export, and no panic. A
bench can be lost through a gap that README.md names, which is the first question for the owner. The
code hasn't changed since the review above, so its bug and its questions still stand.

### What I tried

I looked where that review didn't, on the built page in Chromium.

- The words, on 451 generated benches. I checked 4,407 fates, the account of ticks 0 to 20, the
  pending timers, the rows' tallies and the export's drops against the board. I also followed 131
  sentences such as "At 9, results also sends …", and saw the output change as each one said.
- 32 random sessions of inserting, removing, rewiring and renaming rows, dragging, and changing the
  tick length. Undo led back to the start of each, Redo to its end, and a reload gave the same board.
- An emulated touch screen, 320 to 844 pixels wide: taps, drags, two fingers and a canceled touch.
- Several links opened at once, coming Back to the page after another tab has saved, blocked storage,
  and a link that's cut short.
- Unicode spaces in values, markup in the exports, shortcuts behind each dialog, 260 steps of Undo,
  and 12 rows of 120 events with a tick length, where each action took under 4 s.

I didn't try a real phone, another browser or a screen reader.

### The bugs

1. **One drop's cross can hide another's, so clicking it explains the wrong event.**
   - Input: `length 80 / keys: a@10 b@10 c@11 / quiet = debounce(keys, 3)`, in a window 1,400 pixels
     wide. Click the cross at tick 10. Quick typing in a log gives the same, as with `1000 keys a /
     1040 keys b / 1120 keys c` after `0 keys x`, at 100 ms a tick and a length of 60.
   - Right: quiet drops "a" at 10 and "b" at 11, so there are two crosses, and the first selects "a".
     README.md says to select "the cross where one was dropped, to read its fate".
   - Seen: the two are 2 pixels apart, and look like one. The click selects "b". Crosses also cover
     each other when a step drops more than six events in a tick. `length 30 / keys: s@1 e@2 a@3 r@4
     c@5 h@6 i@7 n@8 g@9 / other: |@12 / both = zip(keys, other)` shows six for its nine drops. The
     events themselves can still be selected, and their fates are right.
2. **On a phone, the Export button runs off the screen.**
   - Input: the first page, on an emulated touch screen 390, 375, 360 or 320 pixels wide.
   - Right: the toolbar fits, as it does in a window 360 pixels wide with a mouse.
   - Seen: it's 400 pixels wide, so the whole page slides sideways. At 360 the button reads "Exp",
     and at 320 only 17 pixels of it show.

### For the owner to decide

These go on from the six above.

7. **Is it all right that links opened together aren't all kept?** README.md says that two tabs
   saving within a few milliseconds can lose a change. That needs no quick fingers, since a link saves
   as it loads. I opened four links in new tabs at once, as "Open all" does, and in all 12 tries at
   least one was missing from the saved benches. Opened 50 ms apart, that was 2 of 12, and 300 ms
   apart, none. There's no notice, and the link has left the address, so reloading that tab loses the
   bench until the link is found again. The bench that was saved beforehand was never lost.
8. **Should a tab come back to its own bench?** Open one link in one tab and another in a second, and
   reload the first. It now shows the second's bench, and its own is under Examples. Two reports that
   are both "Untitled bench" are easy to mistake for each other.
9. **Should a link that's cut short be refused?** Cut the link to `length 30 / keys: x@5 / quiet =
   debounce(keys, 3) / slow = delay(quiet, 4)` just before its last line. It opens with no notice, and
   with quiet as the output. A link that's cut after one of a track's events opens in the same way.
10. **Should scrolling with a finger change a setting?** On the first example, on a phone, swipe up
    from quiet's slider to see the rows below. The board scrolls, and quiet's wait went from 3 ticks
    to 27 and was saved. A tap just under an event adds another on its tick, too. Undo takes these
    back, if they're noticed.
11. **Should the board follow an event that's moved by the keys?** In `length 120 / keys: x@2 y@50
    z@100` with a step beneath, at 1,400 pixels, click "y" and press Shift and Right eight times. It
    ends up out of sight under the right-hand column, and the board doesn't scroll.
