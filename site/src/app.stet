import ./play { Play }

view Page() {
  <main class="dark">
    <header>
      <hgroup>
        <h1>"Bidding Through Static"</h1>
        <p class="note">
          "Invent a code for your cards. Your partner wagers on whatever the storm lets through."
        </p>
      </hgroup>
    </header>
    <Play/>
  </main>
}
