import widgets/toasts
import widgets/tooltips
import ./brief_pane { BriefPane }
import ./library_pane { LibraryPane }
import ./preview_pane { PreviewPane }
import ./studio

view Page() {
  <div class="app">
    <header class="masthead">
      <span class="logo" aria-hidden="true">"Aa"</span>
      <hgroup>
        <h1>"Palettes That Stay Readable"</h1>
        <p>"Fix the brand color, mark what sits on what, and see which palettes hold up."</p>
      </hgroup>
    </header>
    <main>
      <section class="brief-pane" aria-label="Your page"><BriefPane/></section>
      <section class="library-pane" aria-label="Palettes"><LibraryPane/></section>
      <section class="preview-pane" aria-label="Preview">
        <PreviewPane entry={studio.shown}/>
      </section>
    </main>
    <toasts.ToastList/>
    <tooltips.Tooltips/>
  </div>
}
