fn sample(team_name: Str, title: Str, actor_name: Str = "Cy") -> Notice {
  Notice { team_id: "t", task_id: "1", team_name, title, actor_name, ending: :finished }
}

test "each kind of line break in a name becomes one space" {
  gap = each("\n", "\r", "\r\n", "\u{b}", "\u{c}", "\u{85}", "\u{2028}", "\u{2029}")
  notice = sample("Web{gap}site", "Café{gap}{gap}menu", "Cy{gap}Young")
  expect notice.subject() == "[Web site] Finished: Café  menu"
  expect notice.body("https://app.example")
    == "Cy Young finished “Café  menu”.\n\nhttps://app.example/teams/t/tasks/1\n"
}
