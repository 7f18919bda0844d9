import icons { Icon }
import ./answer { Answer }
import ./outlook { Outlook }

view Page() {
  <div class="page">
    <header class="masthead">
      <span class="logo"><Icon name={icons.lightbulb}/></span>
      <hgroup>
        <h1>"Lights for Evening Study"</h1>
        <p>"How many solar panels and batteries does your school need?"</p>
      </hgroup>
    </header>
    <main>
      <section class="hero" aria-label="The answer"><Answer/></section>
      <Outlook/>
    </main>
  </div>
}
