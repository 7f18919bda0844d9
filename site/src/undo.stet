// The offer to undo a removal.
import widgets/toasts
import ./school

// A load or a quote goes back only into the plan that it came from, so the offer ends if that's
// replaced.
pub fn wants_undo(name: Str) -> Bool {
  replacements = school.replacements
  await race(
    () => await toasts.show_with_button("Removed “{name}”.", "Undo"),
    () => {
      await until school.replacements != replacements
      false
    },
  )
}
