import ./easel { Easel }

view Page() {
  <main class="light">
    <header>
      <hgroup>
        <h1>"Brush In Market Day"</h1>
        <p>"Monday at the Great Mosque, Djenné, Mali"</p>
      </hgroup>
    </header>
    <section class="sheet"><Easel/></section>
  </main>
}
