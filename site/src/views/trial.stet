// A trial, one step at a time.
import icons { Icon }
import widgets/dialog
import ../rules/trial { Step }
import ../trials { Showing }
import ./board { SpareBoard }
import ./words

pub view TrialDialog() {
  showing = trials.shown else return

  <dialog.Dialog class="trial" aria-label="Trial" on.close={trials.close()}>
    <div class="layout">
      <hgroup>
        <h2>"Why no crease {words.crease(showing.crease)}?"</h2>
        <p class="folding" aria-live="polite">
          <b>"Folding {showing.folding + 1} of {showing.trials.size}: "</b>
          {words.folding(showing.trial().creases)}
        </p>
      </hgroup>
      <Scene showing={showing}/>
      <div class="controls">
        <Control is_off={showing.is_at_start()} on.click={trials.step_back()}>
          <Icon name={icons.chevron_left}/>"Back"
        </Control>
        <Control class="primary" autofocus is_off={showing.is_at_end()} on.click={trials.step_on()}>
          if showing.is_at_fault() and not showing.is_at_end() {
            "Next folding"
          } else {
            "Next step"
          }
          <Icon name={icons.chevron_right}/>
        </Control>
        <button on.click={trials.close()}><Icon name={icons.x}/>"Close"</button>
        <Control is_off={showing.is_at_fault()} on.click={trials.skip_to_fault()}>
          "Skip to the fault"<Icon name={icons.chevron_last}/>
        </Control>
      </div>
    </div>
  </dialog.Dialog>
}

view Scene(showing: Showing) {
  trial = showing.trial()
  step: read Step? = trial.steps.get(showing.step - 1)

  <div class="spare-sheet">
    <SpareBoard
      sheet={trial.sheet_after(min(showing.step, trial.steps.size))}
      deductions={step?.deductions else []}
      fault={if showing.is_at_fault() { some(trial.fault) } else { none }}
    />
  </div>
  <p class="telling" class.failed={showing.is_at_fault()} role="status">
    if showing.is_at_fault() {
      <b>"The fault. "</b>
      "{words.trial_fault(trial.fault)} "
      if showing.is_at_end() {
        "No other folding is left, so the crease is wrong."
      } else {
        "So this folding is wrong."
      }
    } else if step is some(shown) {
      <b>"Step {showing.step} of {trial.steps.size}. "</b>
      {words.step(shown.deductions)}
    } else {
      <b>"A blank spare sheet. "</b>
      "Suppose that these are the creases, and see what the counts force."
    }
  </p>
}

// A button that was really disabled would drop the focus.
view Control(is_off: Bool, children: view(), ...button) {
  <button aria-disabled={is_off} ...>children()</button>
}
