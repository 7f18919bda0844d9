// The things that are done with a whole plan: sharing it, printing it and starting over.
import browser
import icons { Icon }
import router
import widgets/dialog
import widgets/toasts
import ./link
import ./plan { Plan, example }
import ./school

data Offer { plan: Plan, question: Text, accept: Text }

// This is kept here, and not left to dialog.confirm, which takes a move in the history as a no.
// Following a shared link from the open page can be such a move.
var offered: Offer? = none

pub view Tools() {
  task open_shared_plan {
    restart on router.fragment()

    if not router.fragment().starts_with(link.prefix) { return }
    if link.unpack(router.fragment()) is some(shared) {
      propose(shared, "Open the shared plan?", "Open it")
    } else {
      toasts.show(
        "That link is damaged, so its plan couldn't be opened.",
        kind: :error,
        duration: 0s,
      )
    }

    // Otherwise a reload would offer the plan again, in place of her changes to it.
    router.replace("./")
  }

  <div class="row tools">
    <button class="ghost" on.click={copy_link()}><Icon name={icons.link}/>"Copy link"</button>
    <button class="ghost" on.click={Window.print()}><Icon name={icons.printer}/>"Print"</button>
    <button
      class="ghost"
      on.click={propose(example(), "Start over from the example school?", "Replace my plan")}
    >
      <Icon name={icons.rotate_ccw}/>"Start over"
    </button>
  </div>
  if @offered is some(waiting) { <Question offer={waiting}/> }
}

// Replaces the plan, but asks first if that would lose any of her work.
fn propose(plan: Plan, question: Str, accept: Str) {
  if not school.replace_untouched_plan(plan) { @offered = Offer { plan, question, accept } }
}

view Question(offer: Offer) {
  fn accept() {
    school.replace_plan(offer.plan)
    @offered = none
  }

  <dialog.AlertDialog class="confirm" aria-label={offer.question} on.close={@offered = none}>
    <h2>{offer.question}</h2>
    <p>"This replaces the loads, weather and prices that you've entered."</p>
    <div class="confirm-buttons">
      <button on.click={@offered = none}>"Cancel"</button>
      <button class="danger" on.click={accept()}>{offer.accept}</button>
    </div>
  </dialog.AlertDialog>
}

action copy_link() {
  skip if running

  address = browser.window.location.href
  if await Clipboard.write("{address.cut('#').0}#{link.pack(school.plan)}") {
    toasts.show("Copied. Anyone with the link can open this plan.", kind: :success)
  } else {
    toasts.show("This browser wouldn't copy the link.", kind: :error)
  }
}
