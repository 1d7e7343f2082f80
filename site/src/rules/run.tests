import ./bench { Mark, Row }
import ./step { Step }

fn stacked() -> Run {
  marks = [(7, "c"), (2, "b"), (2, "a")].map(((tick, value)) => Mark { tick, value })
  rows: List<Row> = [
    Row { name: "keys", body: :track(Track { marks, end: 8 }) },
    Row { name: "late", body: :step(Step { operation: :delay, first: 0, amount: 5 }) },
    Row { name: "both", body: :step(Step { operation: :merge, first: 1, second: 0 }) },
  ]

  Run(Bench("", "", 15, rows))
}

fn sent(run: Run, row: Size) -> Text {
  run.events(row).map(event => "{event.value}@{event.id.tick}").join(" ")
}

test "a track sends by tick, and then in the order that its events were placed" {
  expect sent(stacked(), 0) == "b@2 a@2 c@7"
}

test "an event reaches every row below it in the tick that it's sent" {
  run = stacked()
  expect sent(run, 2) == "b@2 a@2 b@7 a@7 c@7 c@12"
  expect run.lanes.map(lane => lane[15].ending?.tick) == [8, 12, 12]
}

test "an event is found by its place" {
  run = stacked()
  expect run.event(EventId { row: 2, tick: 7, turn: 1 })?.causes
    == [EventId { row: 1, tick: 7, turn: 1 }]
  expect run.event(EventId { row: 2, tick: 7, turn: 3 }) is none
  expect run.event(EventId { row: 3, tick: 7, turn: 0 }) is none
}
