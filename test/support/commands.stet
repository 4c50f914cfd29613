// Runs commands for the scripts that make a real repository.

import exec

// Returns what the command printed. Git is kept from reading its user's settings.
pub fn run(command: exec.Command, folder: Path) -> List<u8> {
  settings: List<exec.EnvVar> = [
    exec.EnvVar { name: "GIT_CONFIG_GLOBAL", value: "/dev/null" },
    exec.EnvVar { name: "GIT_CONFIG_NOSYSTEM", value: "1" },
  ]

  ran = exec.run(command, exec.Start { folder, settings }, timeout: 30s)
  if ran.code() != 0 { panic("a command failed") }
  ran.unchecked_output
}
