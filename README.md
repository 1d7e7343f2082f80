# Event Stream Timing Bench

A page for answering "why did my keystroke vanish?". Put events on input tracks, stack operations
beneath them, and see what becomes of each event and why. It runs in the browser, with no server.

It's written in Stet, whose pages are experimental. It has only been tried in Chromium.

    stet run --watch    # serves it at http://127.0.0.1:8080, and needs Node 22.15 or later
    stet test           # runs the tests, some of them in Chromium
    stet prove          # proves the claims
    stet release        # writes the site to site/dist

## Using it

- **Place events.** Click a track to add one, and drag it or use the arrow keys. **Record** takes
  your real keystrokes while the playhead runs.
- **Stack steps** with **Add step**. Click a row's name to read what it does, change it, insert a
  step after it or branch off it.
- **Scrub** along the ruler, to see each row's pending timers and held values, and what happened in
  that tick.
- **Select an event,** or the cross where one was dropped, to read its fate. For an input, a green
  band shows how far it can slide with no change to the output, and an amber one how far with a
  change only to the timing. For any other event, you get the inputs that caused it.
- **Export** a marble diagram as plain text or Markdown, or a link. **Edit as text** shows the whole
  bench as a recipe:

      length 40
      keys: c@1 ca@3 cat@5 |@35
      quiet = debounce(keys, 3)
      results = switch(quiet, 7)

| Family | Operations |
|-|-|
| Timing | `debounce`, `throttle`, `throttle_last`, `delay`, `batch` |
| Requests | `switch`, `exhaust`, `queue`, `overlap` |
| Filtering | `distinct`, `limit` |
| Combining | `merge`, `combine`, `zip`, `sample`, `until` |

The browser keeps your last 30 benches, which are listed under **Examples**.

## Its rules

1. No output depends on an event that comes later.
2. A tick is handled in one order. Rows go from top to bottom, and a track sends its events in the
   order that they were placed. In a step, due timers fire first, oldest first. Then its first
   source's events arrive, then its second's, and then it finishes if its work is over.
3. Every dropped event names the step that dropped it.
4. A finished stream never emits again.
5. Every output can be traced to the inputs that caused it.

The brief left these open, and a real library may differ:

- The *output* is every row that no step reads: its values, their ticks and the tick that it
  finishes at.
- Time stops at the end of the timeline. An event whose timer is due later is "still waiting", and
  isn't in the output.
- A step with a timer for something that it holds waits for that before it finishes. So `debounce`
  doesn't send early when its source ends, as it does in RxJS.
- A request is a wait, whose reply has the request's value. Requests can take two lengths of time by
  turns, so that one reply can overtake another.
- A bench has up to 12 rows and 120 ticks. One is refused if a row could get more than 120 events,
  or an event more than 600 values.

## What's proved

These hold for every bench. The claims are in site/src/rules, and are about runs that return: that
playing a bench never panics is only tested.

- **Rule 1.** If two benches have the same steps, and their tracks agree up to some tick, every row
  sends, drops and holds the same up to that tick (promises.stet).
- **Rule 2, within a step.** It takes up its due timers, its first source's events and its second's,
  each once and in that order (tick.stet). That it's handed the right row as each source, that
  finishing comes last, and the order of one track's events, are only tested.
- **Rule 3.** A step uses each event that its sources send, or records a drop under its own row, or
  hasn't finished and still holds it at the end (trace.stet). That it does only one of those, and
  gives the right reason and culprit, is only tested.
- **Rule 4,** for tracks and for steps (promises.stet and beat.stet).
- **Rule 5.** Each event that a step sends has at least one cause, and each cause was really sent by
  one of its sources, no later (promises.stet). That they're the right causes is only tested.
- **The green band.** Given the output for each tick that the event could be at, the band is the
  widest stretch around it in which that's the same (slide.stet). Working out those outputs, and the
  amber band, are only tested.

## What's only tested

- What each operation sends and when it finishes, against a separate model on generated benches
  (operations.tests). No claim says that `debounce` debounces.
- The explanations, the layout, recipes, the export and the edits.
- The page: what it shows and where, dragging and its interruptions, Undo, recording, links, saving
  from two tabs, and a phone's screen.

## The code

site/src/rules has no vars or views. Start at beat.stet, which keeps account of one row in one tick,
and go on to operations.stet, tick.stet and run.stet. site/src/state has the page's state, and
site/src/views draws it.

It uses Stet's look, panes, code view, undo, icons, dialogs, menus, tabs, toasts, tooltips and
shortcuts. It leaves these:

- extra/sortable, since a row's place follows from what it reads, and isn't free to drag. Its
  `dragging` helper makes a finger rest before it lifts anything, and a marble should move at once.
- extra/zoomable, which would scale the marbles along with time. A long timeline scrolls instead.
- extra/data_table, since nothing here is a table.
