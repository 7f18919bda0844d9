// The things that are done with a whole plan: sharing it, printing it and starting over.
import browser
import icons { Icon }
import router
import widgets/dialog
import widgets/toasts
import ./link
import ./plan { Plan, example }
import ./school

// A plan that's waiting for her to agree that it should replace hers.
data PendingPlan { plan: Plan, question: Text, accept: Text }

// This is kept here, and not left to dialog.confirm, which takes a move in the history as a no.
// Following a shared link from the open page can be such a move.
var pending: PendingPlan? = none

pub view Tools() {
  task open_shared_plan {
    restart on router.fragment()

    if not router.fragment().starts_with(link.prefix) { return }
    if link.unpack(router.fragment()) is some(shared) {
      propose(shared, "Open the shared plan?", "Open it")
    } else {
      toasts.show(
        "That link is damaged, so its plan couldn't be opened.",
        kind: :error,
        duration: 0s,
      )
    }

    // Otherwise a reload would offer the plan again, in place of her changes to it.
    router.replace("./")
  }

  <div class="row tools">
    <button class="ghost" on.click={copy_link()}><Icon name={icons.link}/>"Copy link"</button>
    <button class="ghost" on.click={Window.print()}><Icon name={icons.printer}/>"Print"</button>
    <button
      class="ghost"
      on.click={propose(example(), "Start over from the example school?", "Replace my plan")}
    >
      <Icon name={icons.rotate_ccw}/>"Start over"
    </button>
  </div>
  if @pending is some(waiting) { <Question waiting={waiting}/> }
}

// Replaces the plan, but asks first if that would lose any of her work.
fn propose(plan: Plan, question: Str, accept: Str) {
  if not school.replace_untouched_plan(plan) { @pending = PendingPlan { plan, question, accept } }
}

view Question(waiting: PendingPlan) {
  fn accept() {
    school.replace_plan(waiting.plan)
    @pending = none
  }

  <dialog.AlertDialog class="confirm" aria-label={waiting.question} on.close={@pending = none}>
    <h2>{waiting.question}</h2>
    <p>"This replaces the loads, weather and prices that you've entered."</p>
    <div class="confirm-buttons">
      <button on.click={@pending = none}>"Cancel"</button>
      <button class="danger" on.click={accept()}>{waiting.accept}</button>
    </div>
  </dialog.AlertDialog>
}

action copy_link() {
  skip if running

  address = browser.window.location.href
  if await Clipboard.write("{address.cut('#').0}#{link.pack(school.plan)}") {
    toasts.show("Copied. Anyone with the link can open this plan.", kind: :success)
  } else {
    toasts.show("This browser wouldn't copy the link.", kind: :error)
  }
}
