// Keeps the example in README.md true.
import server/scenarios { run_command }
import ./main { part_of, with_line }

const readme: Str = embed "../README.md"
const first_plan: Str = embed "../examples/first.plan"

fn readme_shows(text: Str) -> Bool {
  indented = text.lines().map(line => if line.is_empty() { "" } else { "    {line}" })
  readme.contains("\n\n{indented.join("\n")}\n\n")
}

test "the example runs as shown, from its plan to the advice that its report gives" with scenarios {
  expect readme_shows(first_plan)
  with_line(first_plan, "", () => {
    expect readme.contains("examples/first.plan --group 2 --width 40\n")
    printed = run_command("plan --group 2 --width 40")
    expect (printed.exit_code, printed.stderr) == (0, "")
    for part in printed.stdout.split_text("\n\n") { expect readme_shows(part) }

    (_, some(advice)) = printed.stdout.cut_text("To try it, use ") else panic("there's no advice")
    expect readme.contains("examples/first.plan --group 2 {advice}")
    expect readme_shows(part_of("plan --group 2 {advice.trim()}", "PASSING"))
  })
}
