// How a task's title is shown, on the page, in refusals and in mail.
import ./isolating { isolated }
import ./visible { is_visible }

// An earlier release took titles that have nothing to see or click.
pub fn shown_title(title: Str) -> Text {
  if is_visible(title) { title } else { "Untitled" }
}

// For a sentence that names the task.
pub fn quoted_title(title: Str) -> Text { "“{isolated(shown_title(title))}”" }
