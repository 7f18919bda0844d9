import icons { Icon }
import widgets/toasts
import ./answer { Answer }
import ./comparison { Comparison }
import ./day_table { DayTable }
import ./double_press { DoublePressGuard }
import ./method { Method }
import ./outlook { Outlook }
import ./planner { Planner }
import ./prices { Prices }
import ./quote_table { QuoteTable }
import ./scene { Scene }
import ./school
import ./shopping { Basis, ShoppingList }
import ./tools { Tools }

view Page() {
  <DoublePressGuard class="page">
    <header class="masthead">
      <span class="logo"><Icon name={icons.lightbulb}/></span>
      <hgroup>
        <h1>"Lights for Evening Study"</h1>
        <p>"How many solar panels and batteries does your school need?"</p>
      </hgroup>
      <Tools/>
    </header>
    <main class="desk">
      <div class="overview">
        <section class="hero" aria-label="The answer"><Answer/><Scene/></section>
        <QuoteTable/>
      </div>
      <Planner/>
      <div class="results">
        if school.proposal.has_loads() {
          <Outlook/>
          if school.proposal.counts_study_hours() { <Prices/> }
          <Comparison/>
          <ShoppingList/>
          <Basis/>
          <DayTable/>
        }
      </div>
    </main>
    <Method/>
    <toasts.ToastList/>
  </DoublePressGuard>
}
