// A bench for finding out why an event came late, or never came at all.
import ./state/document
import ./views/board { Board }

view Page() {
  <main class="app">
    <header class="heading">
      <h1>{document.bench.title}</h1>
      <p>{document.bench.note}</p>
    </header>
    <Board/>
  </main>
}
