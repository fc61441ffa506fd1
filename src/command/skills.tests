// How the command keeps a note from being read as skills.
import server/scenarios { CommandResult }
import ../main { refusal, run }
import ../samples { three_shifts }

with scenarios

test "a note after a skill neither makes Ann a driver nor stops her being one" {
  skills = each("lifting # lapsed: first aid, driving", "driving # since May")
  input = three_shifts + "  accepts: Tue van\n  skills: {skills}\n"
  expect run("--text", input)
    == refusal(`line 16: "skills" can't have a #, and a comment needs a line of its own`)
}

test "a note in brackets or after a full-width # doesn't make Ann a driver" {
  (skills, fault) = each(
    ("lifting (lapsed: first aid, driving, forklift)", "a comma inside brackets"),
    ("lifting ＃ lapsed: first aid, driving", "a ＃"),
  )
  input = three_shifts + "  accepts: Tue van\n  skills: {skills}\n"
  expect run("--text", input) == refusal(
    "line 16: \"skills\" can't have {fault}, and a note needs a comment line of its own, "
      + "beginning with #"
  )
}
