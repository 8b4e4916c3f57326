// One line of a task's history, as it's saved.

pub type Comment = Text
  where not it.is_blank() and it.char_count() <= 2_000, "Write a comment of up to 2,000 characters."

pub type Happening =
  | added
  | renamed(old_title: Text)
  | notes_replaced(old_notes: Text)
  | wording_replaced(old_title: Text, old_notes: Text)
  | commented(Comment)
  | sponsored
  | revived       // from the shelf
  | brought_back  // after it was dropped
  | withdrew
  | sponsor_left(member_id: Text)
  | started(freed: Int)
  | handed_over(member_id: Text)
  | checked_in
  | taken_over(former_id: Text)
  | put_back(former_id: Text)
  | finished
  | dropped
  | reopened
  // Only earlier releases saved these two, which don't keep the old notes.
  | notes_edited
  | rewritten(old_title: Text)

pub data Event { actor_id: Text, at: Moment, happening: Happening }
