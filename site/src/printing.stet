// The sheets on the screen are the ones that print. The style sheet gives each a page of its own.

pub var is_only_changed = false

pub action print(only_changed: Bool = false) {
  skip if running

  @is_only_changed = only_changed
  await next_draw()
  Window.print()
}

// The browser's own Print command should get the whole set again.
task forget_choice {
  loop {
    await Window.wait_for(["afterprint"])
    @is_only_changed = false
  }
}
