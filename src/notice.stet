// What a mail about the end of work on a task says.
import json { Json }

pub type Ending = finished | dropped | back_in_backlog | back_on_shelf

// It has the names as they were when the work ended, so it reads the same however late it's sent.
pub data Notice {
  team_id: Text,
  task_id: Text,
  team_name: Text,
  title: Text,
  actor_name: Text,
  ending: Ending,
}

pub Ending is Json
pub Notice is Json

pub fn Notice.subject(self) -> Text {
  label = match @ending {
    :finished => "Finished"
    :dropped => "Dropped"
    :back_in_backlog | :back_on_shelf => "Put back"
  }

  "[{on_one_line(@team_name)}] {label}: {on_one_line(@title)}"
}

pub fn Notice.body(self, site_url: Href) -> Text {
  (actor, title) = (on_one_line(@actor_name), on_one_line(@title))
  news: Text = match @ending {
    :finished => "{actor} finished “{title}”."
    :dropped => "{actor} dropped “{title}”. A sponsorship would bring it back."
    :back_in_backlog => "{actor} put back “{title}”. It went to the backlog."
    :back_on_shelf => "{actor} put back “{title}”. It went to the shelf."
  }

  link: Href = "{site_url}/teams/{@team_id}/tasks/{@task_id}"
  "{news}\n\n{link}\n"
}

fn on_one_line(name: Str) -> Text {
  var line = ""
  for c in name.replace("\r\n", "\n").chars {
    line.push_char(if is_line_break(c) { ' ' } else { c })
  }

  line
}

// These are all that Unicode has.
fn is_line_break(c: Char) -> Bool { c is '\n'..='\r' | '\u{85}' | '\u{2028}' | '\u{2029}' }
