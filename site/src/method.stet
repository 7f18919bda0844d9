// Says how the answer is worked out, and what it leaves out.
import ./equipment { max_panels, max_sets }

pub view Method() {
  <footer class="method">
    <section>
      <h2>"How it's worked out"</h2>
      <p>
        "The battery is followed through a clear day, your cloudy days, and the clear days after. "
        "Each day's sun rises at 06:00, peaks at noon and sets at 18:00. The panels feed the loads "
        "first, and what's left over goes into the battery, less the charging loss."
      </p>
    </section>
    <section>
      <h2>"What counts as sufficient"</h2>
      <p>
        "The charge has to be at or above the reserve at the end of every hour, and be back where "
        "it began by the last midnight, ready for more cloud. The answer is the cheapest such "
        "system with up to {max_panels} panels and {max_sets} sets of batteries, and no more "
        "batteries than are in stock."
      </p>
    </section>
    <section>
      <h2>"Before you buy"</h2>
      <p>
        "Batteries hold less as they age, and can only charge so fast. The sizing counts neither, "
        "nor the wiring of the panels. Raise the reserve for a margin, and have an installer "
        "check the plan."
      </p>
    </section>
  </footer>
}
