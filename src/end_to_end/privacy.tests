// No learner's id is printed or saved.
import random
import server/scenarios { read_file, run_command, write_file }
import ../main { refusal, with_tool }
import ../samples { csv_of, random_rows }

test "no learner is named" with scenarios {
  with_tool(() => {
    for arguments in ["in.csv", "in.csv -o c.svg", "-"] {
      output = run_command(arguments, input: "learner,exercise,passed\n1,Print,kid-1\n")
      expect not (output.stdout + output.stderr).contains("kid")
    }
  })
}

test "the attempts, given as the course by mistake, aren't quoted" with scenarios {
  with_tool(() => {
    write_file("retried.csv", "learner,exercise,passed\nkid-1,Loops,0\nkid-1,Loops,0\n")
    expect run_command("retried.csv --course retried.csv")
      == refusal(1, "line 3 of the course repeats an earlier line")
  })
}

test "stray quotes can't make other rows part of a name" with scenarios {
  with_tool(() => {
    for rows in ["kid-1,\"A,0\nkid-2,A\",0\n", "\"kid-1,A,0\nkid-2\",A,0\n"] {
      ended = rows.replace("\nkid", each("\nkid", "\rkid"))
      expect run_command("-", input: "learner,exercise,passed\n{ended}")
        == refusal(1, "line 2: a name runs over several lines, so check its quotes")
    }
  })
}

// The same file, but for the letter that each learner's id starts with.
fn damaged_csv(seed: u32, letter: Str) -> Text {
  var rng = random.new(seed), text = csv_of(random_rows(seed)).replace("kid-", letter)
  for _ in 0..rng.below(3) {
    text.insert(rng.below(text.size), ["\"", ",", "\n", " ", "x"][rng.below(5)])
  }

  text
}

test "nothing that's printed or saved depends on the learners' ids" (seed: u32) with scenarios {
  with_tool(() => {
    (plan_a, plan_b) = each(("", ""), (" --plan a", " --plan b"))
    printed = run_command("- -o a.svg{plan_a}", input: damaged_csv(seed, "Q"))
    expect printed == run_command("- -o b.svg{plan_b}", input: damaged_csv(seed, "Z"))
    expect read_file("a.svg") == read_file("b.svg") and read_file("a") == read_file("b")
  })
}
