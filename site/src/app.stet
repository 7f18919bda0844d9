view Page() {
  <main class="flow narrow"><h1>"Lights for Evening Study"</h1></main>
}
