// Cuts commands out of README.md and runs them in bash, for the scripts in this folder.
import exec

const readme: [u8] = embed "../README.md"

// Returns README.md's blocks of bash, in order.
pub fn readme_blocks() -> List<Text> {
  text = readme.utf8_lossy()
  text.split_text("```bash\n")[1..].map(rest => copy rest.cut_text("```").0)
}

// Returns the only block that has these words in it.
pub fn readme_block(words: Str) -> Text {
  [block] = readme_blocks().filter(commands => commands.contains(words))[..]
    else panic("README.md should have one block with {words}")
  block
}

pub fn run_bash(commands: Str) -> exec.RunResult {
  exec.run(exec.any_program("bash", ["-c", commands]), timeout: 120s) catch e {
    panic("bash didn't finish: {e}")
  }
}
