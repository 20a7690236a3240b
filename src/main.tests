// These tests run the real main on a simulated machine.
import server/scenarios { CommandResult, run_command }

const election_json = `
  {
    "places": 1,
    "departments": [{"name": "law"}],
    "career_stages": [{"name": "early", "reserved": 1}, {"name": "senior"}],
    "proposals": [{"id": "A", "title": "Torts", "department": "law", "career_stage": "senior"}],
    "reviewers": ["Ann"],
    "conflicts": [],
    "ballots": [{"reviewer": "Ann", "ranking": ["A"]}]
  }
  `

fn with_tool(scene: fn()) {
  scenarios.run(main, autostart: false, files: [("election.json", election_json)], scene)
}

test "an election is counted from a file or from standard input" with scenarios {
  with_tool(() => {
    result = run_command("election.json")
    expect result.exit_code == 0 and result.stderr == ""
    expect result.stdout.starts_with(`
      Nominees: 1 for 1 place
        A  Torts  law  senior
      Unfilled: 1 of 1 place reserved for the career stage early. It has 0 proposals.
      `)
    expect run_command("-", input: election_json) == result
  })
}

test "--alternates adds a line for each nominee, and nothing else" with scenarios {
  with_tool(() => {
    plain = run_command("election.json").stdout
    expect run_command("--alternates election.json") == CommandResult {
      exit_code: 0,
      stdout: plain.replace("\n\nBallots", "\nIf A withdraws: not replaced.\n\nBallots"),
    }
  })
}

test "a faulty election ends with 1, and nothing is published" with scenarios {
  with_tool(() => {
    expect run_command("-", input: election_json.replace(`["A"]`, `["A", "A"]`))
      == CommandResult { exit_code: 1, stderr: "nominate: \"Ann\" ranks \"A\" more than once\n" }

    expect run_command("-", input: election_json.replace(`["A"]`, `[]`)) == CommandResult {
      exit_code: 1,
      stderr: "nominate: no ballot ranks a proposal that its reviewer may vote for\n",
    }

    result = run_command("-", input: election_json.replace(`"conflicts": [],`, ""))
    expect result.exit_code == 1 and result.stdout == "" and result.stderr.contains("conflicts")
  })
}

test "a faulty withdrawal ends with 1" with scenarios {
  (lists, complaint) = each(
    (
      `"withdrawn_after_count": ["a"],`,
      `a withdrawal names the proposal "a", which isn't declared`,
    ),
    (
      `"withdrawn_before_count": ["A"], "withdrawn_after_count": ["A"],`,
      `the proposal "A" is withdrawn twice`,
    ),
  )
  with_tool(() => {
    expect run_command("-", input: election_json.replace(`"ballots"`, lists + `"ballots"`))
      == CommandResult { exit_code: 1, stderr: "nominate: {complaint}\n" }
  })
}

test "a faulty casting vote ends with 1" with scenarios {
  (vote, complaint) = each(
    (`{"reviewer": "Bo", "ranking": ["A"]}`, `names the reviewer "Bo", which isn't declared`),
    (`{"reviewer": "Ann", "ranking": ["B"]}`, `names the proposal "B", which isn't declared`),
    (`{"reviewer": "Ann", "ranking": ["A", "A"]}`, `ranks "A" more than once`),
  )
  input = election_json.replace(`"ballots"`, "\"casting_vote\": {vote}, \"ballots\"")
  with_tool(() => {
    expect run_command("-", input: input)
      == CommandResult { exit_code: 1, stderr: "nominate: the casting vote {complaint}\n" }
  })
}

test "a second spelling of a name ends with 1" with scenarios {
  (first, second) = each(
    ("Yılmaz", "YILMAZ"),
    ("İpek", "ipek"),
    ("Ann\u{7f}", "Ann"),
    ("O'Neil", "O’Neil"),
    ("O’Neil\u{2011}Lee", "O'Neil-Lee"),
  )
  input = election_json
    .replace(`["Ann"]`, "[\"{first}\", \"{second}\"]")
    .replace(
      `"conflicts": []`,
      "\"conflicts\": [\{\"reviewer\": \"{first}\", \"proposal\": \"A\"}]",
    )
    .replace(`"Ann", "ranking"`, "\"{second}\", \"ranking\"")
  with_tool(() => {
    expect run_command("-", input: input) == CommandResult {
      exit_code: 1,
      stderr: "nominate: the reviewer \"{second}\" is declared twice\n",
    }
  })
}

test "a missing file or a wrong command line ends with 2" with scenarios {
  with_tool(() => {
    expect run_command("x")
      == CommandResult { exit_code: 2, stderr: "nominate: \"x\": no such file or folder\n" }
    expect run_command("").exit_code == 2
  })
}

test "damaged input is refused or counted, and never causes a panic" (position: u16, byte: u8?) {
  var input = copy election_json.bytes
  at = Int(position) % input.size
  if byte is some(new) { input[at] = new } else { input.truncate(at) }
  election = Election.from_json(input) catch _ { return }
  outcome = nominate.run(election) catch _ { return }
  expect nominate.report_text(election, outcome).starts_with("Nominees: 1 for ")
}
