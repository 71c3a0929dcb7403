import ./views/schedule { Schedule }

view Page() {
  <div class="studio dark">
    <header class="masthead">
      <hgroup>
        <h1>"Between the Announcer’s Words"</h1>
        <p>
          "Write a tune and mark where you’ll talk. The band repeats and skips bars to finish just in time."
        </p>
      </hgroup>
    </header>
    <main>
      <section class="panel" aria-label="The show">
        <Schedule/>
      </section>
    </main>
  </div>
}
