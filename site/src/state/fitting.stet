// Fitting blocks, which is the same whichever breakpoint is being previewed.
import widgets/toasts
import ../rules/fit { Scope }
import ./project
import ./workspace

pub fn fit_selected() { fit_and_tell(:block(workspace.selected?.id else return)) }

pub fn fit_page() { fit_and_tell(:page) }

fn fit_and_tell(scope: Scope) {
  outcome = project.change(it => fit.apply(edit it, scope))
  toasts.show(
    outcome.describe(),
    kind: if outcome.still_cramped == 0 { :success } else { :warning },
  )
}
