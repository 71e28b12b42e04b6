import ./library_pane { LibraryPane }

view Page() {
  <div class="app">
    <header class="masthead">
      <span class="logo" aria-hidden="true">"Aa"</span>
      <hgroup>
        <h1>"Palettes That Stay Readable"</h1>
        <p>"Fix the brand color, mark what sits on what, and see which palettes hold up."</p>
      </hgroup>
    </header>
    <main>
      <section class="library-pane" aria-label="Palettes"><LibraryPane/></section>
    </main>
  </div>
}
