// Proves that a query about a team tells nothing to someone who isn't on it. Nothing calls this.
import calls { CallError }
import extra/data_table { Query }
import server/backend { Now, Request, User }
import server/saved_state { Database }
import ./access
import ./archive
import ./backlog
import ./history
import ./invitations
import ./roster
import ./sponsoring
import ./state { State }
import ./tasks
import ./teams
import ./work

// Every query that names a team, apart from `invitations.preview` and `roster.members`, which is
// below. Add a case for each new one.
pub type Question =
  | team
  | invitation_code
  | live_tasks
  | put_back(page: Int)
  | my_sponsorships
  | in_progress
  | stalled_count
  | shelf(Query)
  | closed(Query)
  | task(id: Text)
  | history(id: Text, cursor: Text)

// Returns none if the question is answered, or the server fails.
fn refusal(user: User, db: State, now: Now, team_id: Text, question: Question) -> CallError? {
  {
    match question {
      :team => _ = teams.one(user, db, team_id)
      :invitation_code => _ = invitations.current_code(user, db, team_id)
      :live_tasks => _ = backlog.live_tasks(user, db, now, team_id)
      :put_back(page) => _ = backlog.put_back(user, db, now, team_id, page)
      :my_sponsorships => _ = sponsoring.mine(user, db, now, team_id)
      :in_progress => _ = work.in_progress(user, db, now, team_id)
      :stalled_count => _ = work.stalled_count(user, db, now, team_id)
      :shelf(query) => _ = archive.shelf(user, db, now, team_id, query)
      :closed(query) => _ = archive.closed(user, db, now, team_id, query)
      :task(id) => _ = tasks.one(user, db, now, team_id, id)
      :history(id, cursor) => _ = history.of_task(user, db, team_id, id, cursor)
    }
  } catch failure {
    if failure is CallError(reason) { return reason }
  }

  none
}

// A stranger is refused, and in the same way whatever is saved, even if there's no such team.
pub fn stranger_learns_nothing(
  user: User,
  db: State,
  other_db: State,
  now: Now,
  team_id: Text,
  question: Question,
) -> ProofOnly<Bool> fails nothing {
  claim result

  first = refusal(user, db, now, team_id, question)
  second = refusal(user, other_db, now, team_id, question)
  proof_only(
    is_member(db, team_id, user)
      or is_member(other_db, team_id, user)
      or (first is not none and identical(first, second))
  )
}

// This query fetches the State itself. Whatever that holds, a stranger gets the one fixed refusal.
pub fn stranger_gets_no_members(user: User, request: Request, now: Now, team_id: Text) {
  claim Database<State>.state.calls.size == 1
  claim every Database<State>.state() returned db {
    is_member(db, team_id, user)
      or (fails CallError(reason) and identical(reason, access.stranger_refusal()))
  }

  _ = roster.members(user, request, now, team_id)
}

spec fn is_member(db: State, team_id: Text, user: User) -> Bool {
  db.saved_team(team_id) is some(team) and team.members.has(user.id)
}
