# Event Stream Timing Bench

This page answers the question "why did my keystroke vanish?". You put events on input *tracks*,
and stack *steps* beneath them that delay, throttle or combine those events. Together, these rows
make a *bench*, and its time is counted in *ticks*. The page shows what becomes of each event and
why, and exports the example for your documentation.

It runs in the browser, with no server. It's written in Stet, whose pages are experimental, and it
has only been tried in Chromium.

    stet run --watch    # serves it at http://127.0.0.1:8080, and needs Node 22.15 or later
    stet test --scripts # runs the tests, some of them in Chromium
    stet prove          # proves the claims
    stet release        # writes the site to site/dist

## Finding a lost keystroke

Press **Edit as text**, which is the `<>` button. Replace what's there with this *recipe*, and press
**Apply**. It has three keystrokes, at ticks 1, 3 and 8, and a step that waits for 3 ticks of quiet.

    length 20
    keys: c@1 ca@3 cat@8
    quiet = debounce(keys, 3)

The row called quiet sends "ca" and "cat". It has a cross where it dropped "c", and on keys, "c" has
a dashed outline. Click that event or its cross, and the page tells you its *fate*:

    Dropped by quiet at tick 3.
    quiet dropped “c”: “ca” arrived before its timer fired.

A green band on the track shows how far the event can slide, and the page says what lies past each
end of it:

    From tick 1 to 3, the output is the same.
    At 0, quiet also sends “c”.
    At 4, quiet sends “c” in place of “ca”.

Press **Export** to get this diagram, as plain text or Markdown, or to copy a link to the bench. The
text explains every drop, and lists any event that's still waiting.

    tick       0    5    10   15   20
    keys       -c-a----t------------
    quiet      ------a----t---------   debounce(keys, 3)
      dropped     c

    a = ca   t = cat

    - At tick 3, quiet dropped “c”: “ca” arrived before its timer fired.

## Building your own

- Click a track to add an event, and drag it or use the arrow keys to move it. **Record** takes what
  you type while the playhead runs, until Escape. The first key replaces what was on the track.
- Press **Add step** to stack a step. Click a row's name to change it, insert a step after it or
  branch off it.
- Drag along the ruler to see each row's timers and held values, and what happened in that tick.
- Select an event that a step sent to see the inputs that caused it.
- In a recipe, `|@35` ends a track at tick 35. Once you've changed the text, Escape doesn't close
  it, and lets Tab move on to the buttons.

Here `a` and `b` are rows above the step, and `n` is a setting from 1 to 30.

| Operation | What it does |
|-|-|
| `debounce(a, n)` | It sends the latest event once n ticks pass with no other. |
| `throttle(a, n)` | It passes one event on, and drops the rest for n ticks. |
| `throttle_last(a, n)` | It throttles, but then sends the last event that came meanwhile. |
| `delay(a, n)` | It sends each event n ticks later. |
| `batch(a, n)` | It collects events, and sends them as one after n ticks of quiet. |
| `timeout(a, n)` | It passes events on, and gives up after n ticks of silence (rule 6). |
| `switch(a, n)` | It makes a request for each event, and abandons the one under way. |
| `exhaust(a, n)` | It drops any event that comes while a request is under way. |
| `queue(a, n)` | It starts each request when the one before is over. |
| `overlap(a, n)` | It starts each request at once. |
| `distinct(a)` | It drops an event that has the same value as the one before. |
| `limit(a, n)` | It passes n events on, and finishes. |
| `merge(a, b)` | It passes on every event from both rows. |
| `combine(a, b)` | It pairs the latest of each row whenever either sends, once both have. |
| `zip(a, b)` | It pairs the rows' first events, then their second ones, and so on. |
| `sample(a, b)` | It sends a's latest event, if that's new, whenever b signals. |
| `until(a, b)` | It passes on a's events until b signals, and finishes. |

A request is a wait of n ticks, and its reply has the same value. In `overlap(a, 11, 3)`, requests
take two lengths of time by turns, so one reply can overtake another.

### Real times

A bench can have a *tick length* of 1 to 1,000 whole milliseconds, which you set in **Details** or
by a line such as `tick 50ms`. The page then shows milliseconds too, and the exports give the tick
length. An event or an end can have an *exact time*, as in `ca@290ms`, and a wait can be written as
`300ms` if that's 1 to 30 whole ticks. **Record** runs in real time and keeps each key's exact time,
while Play keeps its speed.

**Paste a log** takes a line for each event, such as `1736412345420.9 keys cat`. That's a time in
milliseconds, a track's name and a value, with spaces or tabs between them. The value `|` ends the
track. It asks for a tick length if the bench has none, and is one step for Undo.

- Fractions of a millisecond are dropped, and then the earliest time becomes 0. Events are placed in
  order of time, and then of line.
- The log replaces the events and the end of each track that it names, and a new name adds a track.
  The timeline grows until no timer is left, up to 120 ticks.
- A log is refused if it's empty, has a bad line or a negative time, names a step, ends a track
  twice, or breaks rule 9 or a limit. You get the reason and any line at fault, and keep your text.

### Saved benches

The browser keeps every bench that you've edited or opened from a link, and lists them with their
events under **Examples**. It doesn't keep an example that you haven't changed. A reload opens the
latest bench, whichever tab saved it, and a notice says so if the storage is full.

The button beside a saved bench deletes it at once, and the arrow keys reach that button too. For 30
seconds, or until a reload, a notice offers to put the bench back, and F8 goes to that offer. The
open bench and its Undo don't change. A tab that has the deleted bench open keeps it, and saves it
again when it's edited or left. The examples can't be deleted, and in a menu the Delete and
Backspace keys do nothing.

## The rules

The *output* is every row that no step reads, with its values, their ticks and the tick that it
finishes at. The board, the playhead, the fates and the export go by ticks, and stop at the end of
the timeline. The bands and the warning let time run on until no timer is left. Out there, no track
sends anything, and one with no end stays open.

1. **No output depends on an event that comes later.**
2. **A tick is handled in one order.** Rows go from top to bottom. A track sends its events in the
   order that they were placed, which dragging doesn't change and only **Edit as text** can. In a
   step, due timers fire first, oldest first. Then its first source's events arrive, then its
   second's, and then it finishes if its work is over.
3. **No event vanishes without a record.** Each step that it reaches uses it, drops it once under
   that step's name, or is still holding it when the timeline ends. Every drop has its own cross,
   and a row grows as tall as that takes.
4. **A finished stream never emits again.**
5. **Every output leads back to the inputs that caused it,** and there's always at least one.
6. **A `timeout` passes every event on until it gives up,** unchanged, in order and in the same
   tick. Its wait starts at tick 0, and again with each event. In the tick that the wait runs out,
   it sends "timeout" once and finishes, or only finishes if nothing has come. It drops whatever
   arrives from then on, even in that tick. If its source finishes in an earlier tick, it finishes
   then, and sends nothing more. Selecting "timeout" says how long nothing had come, and scrubbing
   says when the step gave up.
7. **An event shares the fate of whatever is made from it.** A sample is made from its signal too,
   but a "timeout" isn't made from the event before it. It does lead back to that event, so
   selecting either lights the other. Later steps take it as an ordinary value, with a fate of its
   own. That has no bearing on an earlier event's fate, its dashed outline or the warning about it.
8. **The bands show just how far an input can slide along its track,** by ticks. In the green one
   the output is the same, and in the amber one only its timing changes. The timeline's length
   limits how far the event can go, but never changes what a move does to the output.
9. **An exact time sits on its nearest tick,** with halves going up. It's kept until you move it to
   another tick or remove the tick length, so saving, links and a new tick length never alter it.
   Whatever has none counts as on its tick, except that a track lasts until its last event. An
   event's exact time can't be later than its track's exact end.
10. **A new tick length in Details keeps every time and setting in milliseconds.** Whatever falls
    between the new ticks gets an exact time. The timeline becomes the shortest, of at least 10
    ticks, that covers the same time and all that's placed. A change that breaks a rule or a limit
    is refused, with the reason. Giving the first tick length, or removing it, changes no tick. A
    recipe has its settings in milliseconds, so editing its `tick` line keeps those and the exact
    times, and leaves whatever is written in ticks on its tick.
11. **The page warns just when rounding to ticks changes the answer.** It also plays the bench at
    its exact times, with ticks of 1 ms. It names each input that then differs in which outputs it
    reaches or which steps drop it, and each output whose values or their order differ, and says
    what happens instead. Here a signal that stops a stream counts as dropped, and it doesn't matter
    when an output sends or whether it finishes. The warning is under the board, in the fate of such
    an input, and in the text and Markdown exports.
12. **A saved bench goes only when it's edited or deleted.** An edit replaces just the version that
    it started from. Opening a bench or a link keeps that bench and the one that you leave. Links
    can be opened in any number of tabs at once, and never cost another tab its change. Deleting
    takes out that bench alone, and not one with the same title or one that another tab has just
    saved. Putting it back restores its place.

A real library may differ from these choices:

- A step waits for the timer of anything that it holds before it finishes. So `debounce` waits out
  its timer when its source ends, where RxJS would send early.
- `limit` and `until` stop as soon as they get their last event or their signal. They drop whatever
  else arrives in that tick, and then finish.
- Values are plain text. So a batch of `a` and `b` is the same as a batch of the one value `a,b`,
  both to `distinct` and to the bands.

## Limits

- A bench has up to 12 rows and 120 ticks. It's refused if a row might send more than 120 events, or
  an event carry more than 600 values. Those estimates ignore timing and drops, so a batch of a
  batch has room for only 24 events, and a `timeout` for 119.
- A value has up to 12 characters, and no spaces. On the board, a batch or a pair of more than 14
  loses its middle. A character that a font draws much wider than a terminal does may not fit.
- A link keeps its bench in the query, which the host sees and may find too long. `stet run` took
  720 events and refused 1,440. A link that's cut short after a line or an event opens as a smaller
  bench, with no notice.
- If two tabs each edit, delete, put back or open a bench from the menu in the same moment, one of
  those changes can be undone, despite rule 12. A lost edit is still on screen, and is saved again
  when that bench is next edited or left.
- The warning doesn't cover a log's dropped fractions, so events at 0.9 and 300.1 count as 300 ms
  apart.
- A setting that's put aside when you change a step's operation keeps its ticks, and not its
  milliseconds, if the tick length changes meanwhile.
- An event with no exact time may sit on the tick of an exact end that's a little earlier. A new
  tick length can then be refused, whether it's shorter or longer.
- The Delete key removes the selected event, even if another event or a track's end has the focus.
- The board doesn't scroll to follow an event that's moved by the keys.
- On a touch screen, scrolling from a slider can change its setting, and a tap just under an event
  adds another. Undo takes these back.
- On a phone that's under 400 pixels wide, the Export button runs off the screen.

## What's proved, and what's only tested

The proofs hold for every bench, and their claims are in the files named, in site/src/rules. Three
things are only tested, and they limit all of the proofs:

- **No claim says that `debounce` debounces.** For each operation but `timeout`, what it sends and
  drops, which causes it names and when it finishes are compared with a separate model, at every
  tick of generated benches.
- **No claim covers what the page shows or exports,** or the words that it uses.
- **No claim says that playing a bench never panics,** or that its timers always run out.

Within those limits, this is how far each rule is proved.

- **Rules 1 to 6** are proved up to the end of the timeline (promises.stet, beat.stet and
  trace.stet). Past that, and at the exact times, they're only tested. So are the order of timers
  that were set in one tick, the reason and the culprit that a drop is given, the crosses, that
  edits keep a track's order, and that the list of an output's inputs is complete.
- **Rule 7** is proved for the warning (lineage.stet and rounding.stet). For the fates, the outlines
  and what's lit, it's only tested.
- **Rule 8** is proved, and so is that the output changes one tick past each end of a band, if the
  track goes that far (slide.stet). The bands and the warning are proved to see just what the board
  would send and drop if it played on (playout.stet).
- **Rule 9** is proved in part. An exact time is on its nearest tick (bench.stet), a moved event
  loses it just if its tick changes (marks.stet), and a new tick length never alters it
  (exact.stet). The rest is only tested, including saving, links and the other edits.
- **Rule 10** is proved for a change in Details that's accepted (exact.stet). Which changes are
  refused, that the timeline is no longer than it needs to be, and editing the `tick` line are only
  tested.
- **Rule 11** is proved for which inputs and outputs are named, and for what happens to them at the
  exact times (rounding.stet and exact.stet). Finding each input among its track's events is only
  tested.
- **Rule 12** is proved for the list of benches (saved_list.stet). So is that a link which the list
  has taken in never brings back a bench that was deleted or edited. Storing the list and the links,
  removing a deleted bench's link, and tabs that save in the same moment are only tested. So are
  telling which benches are unchanged examples, keeping both of two that are exactly alike, listing
  each link once and in order, and putting a bench back in its place if the list has changed.

Everything else is only tested. That includes logs, recipes, the layout, the other edits, Undo,
dragging and recording. The bands, the warning and each event's trail are also compared with models,
and the export is read back, on generated benches. test/links_at_once.mjs races real tabs in
Chromium, and deletes from storage that's really full.

## The code

- site/src/rules has no vars or views. Start at beat.stet, which keeps account of one row in one
  tick, and go on to operations.stet, tick.stet and run.stet, which plays the timeline. playout.stet
  plays on past it, for the bands in slide.stet and the warning in rounding.stet. promises.stet
  states rules 1 to 6, and the lemmas are in proofs/.
- site/src/state has the page's state. There, document.stet has the open bench, and saving.stet has
  all that's stored.
- site/src/views draws the page.

A spec function or a test's model may look like a copy of the code that it checks. Keep them apart,
or one slip would change both.

The page uses Stet's look, panes, code view, undo, icons, dialogs, menus, tabs, toasts, tooltips and
shortcuts. It leaves out these parts:

- extra/sortable doesn't fit, since a row's place follows from what it reads. Its `dragging` helper
  makes a finger rest before it lifts anything, and an event should move at once.
- extra/zoomable would scale the events along with time, so a long timeline scrolls instead.
- extra/data_table has no use, since nothing here is a table.
- `storage.records` loads after the page does, which would then open on the wrong bench.
