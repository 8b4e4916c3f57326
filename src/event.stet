// One line of a task's history, as it's saved.

pub type Comment = Text
  where not it.is_blank() and it.char_count() <= 2_000, "Write a comment of up to 2,000 characters."

pub type Happening =
  | added
  | renamed(old_title: Text)
  | notes_edited
  | rewritten(old_title: Text)  // both its title and its notes
  | commented(Comment)
  | sponsored
  | revived  // from the shelf
  | brought_back  // after it was dropped
  | withdrew
  | sponsor_left(member_id: Text)
  | started(freed: Int)
  | handed_over(member_id: Text)
  | finished
  | dropped
  | reopened

pub data Event { actor_id: Text, at: Moment, happening: Happening }
