import server/scenarios { CommandResult, read_file, run_command }
import ./grid { Shape }
import ./helpers { between, puzzle_of }
import ./key
import ./page_sheet

// Runs the real main on a simulated machine. Other modules' tests use this too.
pub fn with_tool(scene: fn()) {
  scenarios.run(main, autostart: false, files: [("notes.txt", "glazes")], scene)
}

test "it saves the sheet and the key of the puzzle that was asked for" with scenarios {
  made = puzzle_of(6, 5, :expert, 7, explains_border: true)
  stem = "may/issue/clays-expert-border-6x5-7"
  with_tool(() => {
    expect run_command("--width 6 --height 5 --level expert --explain-border --seed 7 -o may/issue")
      == CommandResult { stdout: "{stem}-puzzle.svg\n{stem}-key.svg\n" }
    expect read_file("{stem}-puzzle.svg") == page_sheet.draw(made)
    expect read_file("{stem}-key.svg") == key.draw(made)
  })
}

test "with no options it makes a beginner's puzzle, whose number makes it again" with scenarios {
  with_tool(() => {
    first = run_command("")
    seed = between(first.stdout, "./clays-beginner-8x8-", "-puzzle.svg")
    expect run_command("--seed {seed} --out again").exit_code == 0
    for kind in ["puzzle", "key"] {
      name = "clays-beginner-8x8-{seed}-{kind}.svg"
      expect read_file(name) is not none
      expect read_file("again/{name}") == read_file(name)
    }
  })
}

// No options are known that make it give up, so this asks for a smaller grid than they allow.
fn ask_too_much() -> u8 {
  shape = Shape { width: 2, height: 2 }
  asked = Recipe { shape, level: :intermediate, explains_border: false, seed: 1 }
  make_and_save(asked, ".", :page, with_steps: false)
}

test "if it finds no puzzle, it says so and saves nothing" with scenarios {
  scenarios.run(ask_too_much, autostart: false, () => {
    advice = "two-clays: found no puzzle of that level; try a larger size or another seed\n"
    expect run_command("") == CommandResult { exit_code: 1, stderr: advice }
    for kind in ["puzzle", "key"] {
      expect read_file("clays-intermediate-2x2-1-{kind}.svg") is none
    }
  })
}
