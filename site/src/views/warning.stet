// The warning that work isn't saved.
import icons { Icon }
import ../saved

// It's laid over `children`, whose room it takes, so that nothing moves as it comes and goes. Its
// words never change, so a screen reader says them once.
pub view WarningOver(children: view()) {
  <div class="spot">
    <div class.covered={saved.is_behind}>children()</div>
    if saved.is_behind {
      <p class="unsaved" role="alert">
        <Icon name={icons.triangle_alert}/>
        "Your work isn't saved, and will be lost if you close this page."
      </p>
    }
  </div>
}
