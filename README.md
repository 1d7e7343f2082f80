# Event Stream Timing Bench

A page for answering "why did my keystroke vanish?". Put events on input tracks, stack operations
beneath them, and see what becomes of each event and why. It runs in the browser, with no server.

It's written in Stet, whose pages are experimental. It has only been tried in Chromium.

    stet run --watch    # serves it at http://127.0.0.1:8080, and needs Node 22.15 or later
    stet test --scripts # runs the tests, some of them in Chromium
    stet prove          # proves the claims
    stet release        # writes the site to site/dist

## Using it

- **Place events.** Click a track to add one, and drag it or use the arrow keys. **Record** takes
  the characters that you type while the playhead runs, until Escape. The first one replaces what
  was on the track.
- **Stack steps** with **Add step**. Click a row's name to read what it does, change it, insert a
  step after it or branch off it.
- **Scrub** along the ruler, to see each row's pending timers and held values, and what happened in
  that tick.
- **Select an event,** or the cross where one was dropped, to read its fate. For an input, a green
  band shows how far it can slide with no change to the output, and an amber one how far with a
  change only to the timing. The bands look past the end of the timeline, so a value that's only
  late isn't lost. For any other event, you get the inputs that caused it. Every drop has a cross of
  its own, and a row grows as tall as that takes.
- **Export** a marble diagram as plain text or Markdown, or a link. The text says why each event was
  dropped, and which are still waiting.
- **Edit as text** shows the whole bench as a recipe. Once you've changed that, Escape doesn't close
  it, and lets Tab move on to the buttons.

      length 40
      keys: c@1 ca@3 cat@5 |@35
      quiet = debounce(keys, 3)
      results = switch(quiet, 7)

| Family | Operations |
|-|-|
| Timing | `debounce`, `throttle`, `throttle_last`, `delay`, `batch`, `timeout` |
| Requests | `switch`, `exhaust`, `queue`, `overlap` |
| Filtering | `distinct`, `limit` |
| Combining | `merge`, `combine`, `zip`, `sample`, `until` |

The browser keeps every bench that you've edited or opened from a link, and lists them under
**Examples**, each with its events. A notice says so if its storage is full. A reload opens the
latest of them, whichever tab saved it.

The button beside one of those deletes it at once, and the arrow keys reach that too. For 30
seconds, or until a reload, a notice offers to put it back in its place, and F8 goes to that offer.
The open bench and its Undo don't change, and the examples can't be deleted. If another tab has the
bench open, it stays open there, and is saved again when it's edited or left. In a menu, the Delete
and Backspace keys do nothing.

Links can be opened in any number of tabs at once, and never cost another tab its change. But a
browser has no lock on its storage. So if two tabs each edit, delete, put back or open a bench from
the menu in the same moment, one of those changes can be undone. An edit that's lost like this is
still on screen, and is saved again when that bench is next edited or left.

## Giving up after a silence

`timeout(keys, 6)` passes each event straight on. Its wait starts at tick 0, and again with each
event that it passes on. When the wait runs out, it sends "timeout" and finishes in that tick. If
nothing has come by then, it finishes and sends nothing, and scrubbing there says that it gave up.
It drops whatever arrives from then on, even in that very tick. If its source finishes first, it
finishes too, and sends nothing more. The wait is a timer, so a source that finishes in the tick
that it runs out is too late to stop it.

Selecting "timeout" says how long nothing had come, and leads back to the last event that was passed
on. Later steps take it as an ordinary value, and it has a fate of its own. What becomes of it has
no bearing on that event's fate, on whether it's drawn as lost, or on its result in the warning. The
same goes for whatever that event was made from.

## Milliseconds

A bench can have a **tick length**, from 1 to 1,000 whole milliseconds. Set it in **Details**, or by
a line in the recipe. The ruler, the settings and the selected event then show milliseconds too, and
the exports give the tick length.

    tick 50ms
    length 20
    keys: c@0ms ca@290ms cat@700ms
    quiet = debounce(keys, 300ms)

- An event or an end can have an **exact time**, as in `ca@290ms`. It sits on the nearest tick, with
  halves going up, and keeps that time until it's moved to another tick. Whatever has no exact time
  counts as on its tick, except that a track never ends before its last event.
- A setting that's a time can be written as `300ms`, if that's a whole number of ticks from 1 to 30.
- **Changing the tick length** in Details keeps every time and setting in milliseconds. The timeline
  becomes the shortest that covers the same time and everything placed. A change that breaks a limit
  is refused, with the reason. Giving a bench its first tick length, or emptying the field, changes
  no tick, and emptying it forgets the exact times.
- **Record** runs in real time, and keeps each key's exact time. Play keeps its speed.

**Paste a log** takes a line for each event, with a time in milliseconds, a track's name and a
value, separated by spaces or tabs. The value `|` ends the track. It asks for a tick length if the
bench has none, and is one step for Undo.

    1736412345000    keys  c
    1736412345420.9  keys  cat
    1736412345130    keys  ca

- Any fraction of a millisecond is dropped, and then the earliest time becomes 0. Events are placed
  in order of time, and then of line.
- The log replaces the events and the end of each track that it names, and a new name adds a track.
  The timeline grows, if need be, until no timer is left, but not past 120 ticks.
- A log is refused if it's empty, has a bad line, names a step, has an event later than its track's
  end, or doesn't fit the limits. You get the reason and any line at fault, and keep your text.

**When rounding matters,** a warning under the board says so. The board, the fates and the bands go
by ticks, but the page also plays the bench at its exact times, by the same rules with ticks of
1 ms. For this, time runs on in both until no timer is left. An input's *result* is which outputs it
reaches and which steps drop it, counting whatever is made from it. The warning names each input
whose result differs, and each output whose values or their order differ, and says what happens at
the exact times. Selecting such an input says so too, and the text and Markdown exports carry it.

## Its rules

1. No output depends on an event that comes later.
2. A tick is handled in one order. Rows go from top to bottom, and a track sends its events in the
   order that they were placed. In a step, due timers fire first, oldest first. Then its first
   source's events arrive, then its second's, and then it finishes if its work is over.
3. Every dropped event names the step that dropped it.
4. A finished stream never emits again.
5. Every output can be traced to the inputs that caused it, and there's always at least one.
6. The length of the timeline never changes whether moving an event to a given tick counts as no
   change, a change of timing, or more.
7. Deleting a bench takes out that one and no other, even one with the same title, or one that
   another tab has just saved.
8. The page warns just when an input's result, or an output's values or their order, would differ at
   the exact times.
9. Saving, opening a link and changing the tick length never alter an exact time.
10. Until it gives up, a `timeout` passes on every event unchanged, in order, and in the tick that
    it arrives.
11. It sends "timeout" of its own at most once, and only after an event and then a silence as long
    as its setting.
12. An event is never said to arrive, or to be dropped, because its "timeout" was.
13. Opening a link keeps its bench, and loses no other.

The brief left these open, and a real library may differ:

- The *output* is every row that no step reads: its values, their ticks and the tick that it
  finishes at.
- The board, the playhead, an event's fate and the export stop at the end of the timeline. An event
  whose timer is due later is "still waiting".
- For the bands, and the sentences about what happens past their ends, time runs on. No track sends
  anything more, one with no end stays open, and the steps go on until no timer is left. They
  compare the output as it is then. An event still slides only along its own track.
- A step with a timer for something that it holds waits for that before it finishes. So `debounce`
  waits out its timer when its source ends, where RxJS would send early.
- A dragged event keeps its old place in the order of its track, and doesn't go last in the tick
  that it's dropped on. Only **Edit as text** can change that order.
- Values are plain text. So a batch of `a` and `b` is the same as a batch of the one value `a,b`,
  both to `distinct` and to the bands.
- `limit` and `until` stop as soon as they get their last event or their signal. They drop whatever
  else arrives in that tick, and then finish.
- A sample counts as made from its signal too, so the signal shares its fate.
- Selecting an event lights all that leads back to it, which includes a "timeout" that follows it.
- A request is a wait, whose reply has the request's value. Requests can take two lengths of time by
  turns, so that one reply can overtake another.
- A new tick length that would leave the timeline under 10 ticks gives it 10. Whatever falls between
  the new ticks gets an exact time.
- A recipe is refused, as a log is, if an event's exact time is later than its track's exact end. An
  event that's only placed on the end's tick is allowed, and the track then lasts until it. But a
  shorter tick that would part the two is refused, since the end's exact time can't be altered.
- With a tick length, a recipe is written with its settings in milliseconds. So editing its `tick`
  line keeps them and the exact times, and leaves whatever is written in ticks on its tick.
- A log's times can't be negative, and it can end each track only once.
- To the warning, a signal that stops a stream counts as dropped by that step. When an output sends,
  and whether it finishes, don't count.

It has these limits:

- A value has up to 12 characters, and no spaces. On the board, a batch or a pair of more than 14
  loses its middle. Each label is given the room that it would take in a terminal, so the few
  characters that a font draws much wider than that may not fit.
- A bench has up to 12 rows and 120 ticks. One is refused if a row might send more than 120 events,
  or an event carry more than 600 values. Those are estimates, which take no account of timing or of
  drops and err toward refusing. So a batch of a batch has room for only 24 events, and a
  `timeout`, which may add one, for 119.
- A link keeps its bench in the query, which the host sees and may find too long. `stet run` took a
  link with 720 events and refused one with 1,440.

## What's proved

These hold for every bench. The claims are in the files named, in site/src/rules. Three things are
only tested, and they limit all of the proofs:

- **That each operation does its own job.** Apart from `timeout`, nothing proves which events a step
  sends or drops, which events it names as their causes, or when it finishes. So no claim says that
  `debounce` debounces.
- **That the page shows what was worked out,** for the event or the bench that you chose, and in the
  right words. The same goes for the exports.
- **That playing a bench never panics,** and that its timers always run out.

On the board, up to the end of the timeline (promises.stet, beat.stet and trace.stet):

- **Nothing depends on a later event (rule 1).** Change the tracks after some tick, and every row
  still sends, drops and holds the same up to that tick.
- **A tick has one order (rule 2).** A track sends just what was placed on it, in the order that it
  was placed. A step handles its due timers, oldest first, then its first source's events, and then
  its second's. If it finishes, that comes last. The order of timers that were set in the same tick
  is only tested.
- **No event vanishes without a record (rule 3).** An event that reaches a step has exactly one fate
  there: it's used, it's dropped once under that step's name, or it's still waiting in a step that
  hasn't finished. The reason that's given for a drop, and the event that's blamed, are only tested.
- **A finished track or step never sends again (rule 4).**
- **Every output leads back to at least one input (rule 5).** Whatever a step sends has a cause, and
  each cause is an event that one of its sources had really sent by then. That the page's list of
  those inputs is complete is only tested.
- **A `timeout` passes everything on until it gives up (rule 10).** Each event goes on unchanged, in
  order, and in the tick that it arrives. Until then the step drops nothing, and finishes just when
  its source does.
- **It gives up once, and on time (rule 11).** Its wait is as long as its setting, from the last
  event, or from tick 0 if there was none. In the tick that the wait runs out, it finishes, and
  sends only "timeout", or nothing if nothing had come.

The bands and the warning look past the end of the timeline. They see just what would be sent and
dropped if the board played on until no timer was left (playout.stet). That the rules above still
hold out there, and at the exact times, is only tested.

- **The bands are exact, by ticks** (slide.stet). Move the event anywhere in the green band, and the
  output is the same. Anywhere in the amber one, each output sends the same values in the same
  order, and finishes just if it did before. One tick past either end of a band, if the track goes
  that far, that's no longer so. The bands take no account of exact times.
- **The timeline's length doesn't change what a move does to the output (rule 6).** It only limits
  how far the event can go (slide.stet).
- **The warning names just what differs at the exact times (rule 8).** That's each output whose
  values or their order differ, and each input that differs in which outputs it reaches or which
  steps drop it. What it gives for the exact times is what happens with every event, end and wait at
  its time in milliseconds (rounding.stet and exact.stet). An input counts together with whatever is
  made from it, but not with a "timeout" that follows it (part of rule 12). Finding each input among
  its track's events is only tested.

When you edit:

- **A new tick length keeps every time (part of rule 9).** If the change is accepted, every event,
  end and setting in the recipe keeps its milliseconds, and the timeline covers at least as long.
  Giving the first tick length, or removing it, changes no tick (exact.stet). Which changes are
  refused, and that the timeline is the shortest, are only tested.
- **An exact time sits on its nearest tick** (bench.stet), and an event that you move loses its
  exact time just if its tick changes (marks.stet). That saving, links and other edits keep exact
  times is only tested.
- **Editing or opening a bench loses no other saved bench** (saved_list.stet). An edit replaces only
  the version that it started from, and opening a bench keeps the one that you leave. Unchanged
  examples aren't kept. Telling which those are, and keeping both of two benches that are exactly
  alike, are only tested.
- **Opening a link keeps its bench, and loses no other (rule 13).** Once the list has taken a link
  in, that link never brings back a bench that was deleted or edited (saved_list.stet). That each is
  listed once, and in order, is only tested.
- **Deleting a bench takes out that one and no other (rule 7).** Putting it back takes nothing out,
  and restores the list exactly if that hasn't changed since (saved_list.stet). Where it goes in a list
  that has changed is only tested.

The last three are about the list of benches. Writing it and the links to the browser, removing a
deleted bench's link, and reading them back are only tested. So is what happens when tabs save in
the same moment.

## What's only tested

- What each operation does, against a separate model on generated benches (model.tests and
  operations.tests). At every tick, that compares what's sent and its causes, each drop with its
  reason and culprit, the pending timers, the held values and the ending.
- The output that the bands compare, against that same model, which has no last tick.
- The export, whose text is read back for every event, ending and drop, and for what's still
  waiting, on generated benches.
- The trail from an event to its inputs and its outputs, against a model on generated benches.
- Rule 12 for an event's fate, and for whether it's drawn as lost. Those and the warning are
  compared with where each input's value turns up, on generated benches that have a `timeout`
  (fates.tests).
- The whole warning, against that model with ticks of 1 ms, on generated benches.
- Pasting a log: where its lines go, how far the timeline grows, and each refusal.
- That no cross covers another, and that every label fits at either end of the timeline, on
  generated benches (layout.tests).
- The explanations, the rest of the layout, recipes, and every edit but moving an event and changing
  the tick length.
- The page: what it shows and where, dragging and its interruptions, Undo, recording, links, saving
  and deleting from two tabs, and a phone's screen. Generated sessions check that a bench outlasts
  recording, reloading and browsing.
- Three tabs that open links, edit and delete in the same moment, in every combination
  (races.tests). test/links_at_once.mjs races real tabs in Chromium, and deletes from full storage.

## The code

site/src/rules has no vars or views. Start at beat.stet, which keeps account of one row in one tick,
and go on to operations.stet, tick.stet and run.stet, which plays the timeline. playout.stet plays
on past it, for the bands and for the warning. exact.stet puts a bench in milliseconds,
rounding.stet compares the two, and log.stet reads a log. site/src/state has the page's state,
and site/src/views draws it. There, links.stet stores each opened link under a key of its own, and
document.stet takes those into the saved list at the next save.

It uses Stet's look, panes, code view, undo, icons, dialogs, menus, tabs, toasts, tooltips and
shortcuts. It leaves these:

- extra/sortable, since a row's place follows from what it reads, and isn't free to drag. Its
  `dragging` helper makes a finger rest before it lifts anything, and a marble should move at once.
- extra/zoomable, which would scale the marbles along with time. A long timeline scrolls instead.
- extra/data_table, since nothing here is a table.
- `storage.records` for the saved benches, since it loads after the page does, which would then open
  on the wrong bench.
