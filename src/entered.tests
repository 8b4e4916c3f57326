// What people may enter as a title, a comment or a name.
import calls { Edit, ExportCall }
import test_tabs
import server/scenarios { TestClient, anonymous }
import ../share/joining { anyone_may_join }
import ./account { joined_as, signed_in }
import ./crew { Crew }
import ./history
import ./main { play }
import ./people
import ./task { Wording }
import ./tasks
import ./teams { Settings }

with scenarios

const invisible: List<Text> = [
  "\u{200e}",
  "\u{ad}",
  "\u{3164}",
  "\u{fe0f}",
  "\u{200e} \u{200f}",
  "\u{7}",
]

// These are spelled out, so that they don't depend on how the server gets them.
const title_message = "Enter a title of up to 120 characters."
const comment_message = "Write a comment of up to 2,000 characters."
const team_name_message = "Enter a name of up to 60 characters."
const name_message = "Enter a name of up to 100 characters."

fn expect_refused<T: Owned>(sender: TestClient, call: ExportCall<T>, message: Str) {
  expect sender.send(call) fails e and e.kind is :invalid and e.message == message
}

test "an invisible title, comment or name is refused as blank" {
  play(() => {
    (web, admin) = (Crew(), signed_in("admin"))
    search = web.add("Search")
    for text in invisible {
      expect_refused(
        web.ann,
        Server.tasks.add(web.id, Wording { title: text, notes: "" }),
        title_message,
      )
      expect_refused(web.ann, web.reword(search, title: text), title_message)
      expect_refused(web.ann, Server.history.comment(web.id, search, text), comment_message)
      renamed = Settings { ..web.settings(), name: text }
      expect_refused(web.ann, Server.teams.create(renamed), team_name_message)
      expect_refused(web.ann, web.change_settings(it => it.name = text), team_name_message)
      joining = Server.account.join(text, "di@example.com", "a-password", none)
      if anyone_may_join { expect_refused(anonymous(), joining, name_message) }
      expect_refused(admin, Server.people.invite(text, "di@example.com", :member), name_message)
    }
  })
}

test "text that has something visible is kept as it was typed" {
  play(() => {
    (web, admin) = (Crew(), signed_in("admin"))
    text: Text = each("\u{200e} שלום", "👩\u{200d}💻")
    id = web.add(text)
    web.bo.send(Server.history.comment(web.id, id, text))
    team_id = web.bo.send(Server.teams.create(Settings { name: text, grace_days: 1, limit: 1 }))
    admin.send(Server.people.invite(text, "di@example.com", :member))

    expect web.card(id).wording.title == text
    expect web.bo.send(Server.history.of_task(web.id, id)).lines[1].comment == text
    expect web.bo.send(Server.teams.one(team_id)).settings.name == text
    expect admin.send(Server.people.list()).last()?.name == text
    expect joined_as("eve", text).send(Server.account.my_name()) == text
  })
}

test "a form says the same of an invisible field as of a blank one" with test_tabs {
  play(() => {
    web = Crew()
    task_path: Text = "/tasks/{web.add("Search")}"
    (path, opener, field, button, message) = each<(Text, Text?, Text, Text, Text)>(
      ("", "Add a task", "Title", "Add to the backlog", title_message),
      (task_path, "Edit", "Title", "Save", title_message),
      (task_path, none, "Your comment", "Comment", comment_message),
      ("/", none, "Team name", "Create team", team_name_message),
      ("/members", none, "Team name", "Save settings", team_name_message),
    )
    tab = web.ann.open_tab(if path == "/" { path } else { web.path(path) })
    if opener is some(label) { tab.click(label) }
    tab.type(field, each(" ", "\u{200e}"))
    tab.click(button)
    expect tab.is_visible(message) and tab.attribute(field, "aria-invalid") == "true"
  })
}

test "someone who joins with an invisible name is told so at that field" with test_tabs {
  play(() => {
    tab = test_tabs.open_tab("/")
    expect tab.is_visible("Create an account") == anyone_may_join
    if not anyone_may_join { return }
    tab.click("Create an account")
    tab.type("Email", "di@example.com")
    tab.type("Name", each(" ", "\u{200e}"))
    tab.type("Password", "a-password")
    tab.click("Join")
    expect tab.is_visible(name_message) and tab.attribute("Name", "aria-invalid") == "true"
  })
}
