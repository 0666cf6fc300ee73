// These tests run the real main on a simulated machine.
import server/scenarios { CommandResult, run_command, write_file }

with scenarios

const sage: [u8] = embed "../examples/sage.json"

fn in_lab(story: fn()) {
  scenarios.run(main, autostart: false, files: [("sage.json", sage)], story)
}

test "a recipe is read" {
  in_lab(() => {
    expect run_command("sage.json") == CommandResult { stdout: "Sage 12: 3 pigments\n" }
  })
}

test "a recipe that can't be read is reported" {
  in_lab(() => {
    expect run_command("x") == CommandResult {
      exit_code: 2,
      stderr: "dispense: can't read the recipe: \"x\": no such file or folder\n",
    }

    write_file("bad.json", `{"name": "Bad", "container_mg": 5, "ingredients": []}`)
    expect run_command("bad.json") == CommandResult {
      exit_code: 2,
      stderr: "dispense: can't read the recipe: \"ingredients\": can't be empty\n",
    }
  })
}
