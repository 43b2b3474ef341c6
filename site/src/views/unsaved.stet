// Guards typing that isn't part of the job yet.
import router

// While this is drawn, the browser asks before the tab is closed or reloaded.
pub view Unsaved() {
  task ask {
    await router.ask_before_leaving("Leave without saving what you've typed?")
  }
}
