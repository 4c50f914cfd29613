// A change's author chooses the names of its files, and a reviewer reads what's printed of them.

import coverage { BadChange, BadCount, Hunk, Move, Point, Position, StaleReport }
import ./worlds { Plan, World }

type Piece = ordinary | line_break | escape | turns_text_around | other(Char)

fn name_of(pieces: [Piece]) -> Text {
  texts: List<Text> = pieces.map(piece => match piece {
    :ordinary => `C:\my "café"\`
    :line_break => "\r\n"
    :escape => "\u{1b}[2K"
    :turns_text_around => "\u{202e}"
    :other(char) => "{char}"
  })

  texts.join("")
}

fn is_safe(text: Str) -> Bool { text.char_list().all(char => not char.is_unsafe_to_print()) }

// Returns the lines of a project's summary, with a prefix on each of its paths.
fn summary_lines(plan: Plan, prefix: Str) -> List<Text> {
  world = plan.world()
  paths = world.paths.map(
    ((was, now)) => (was.map(path => prefix + path), now.map(path => prefix + path))
  )
  summary = World { ..world, paths }.report().summary()
  summary.split('\n').map(line => "{line}")
}

test "a file's name only changes its own rows of a summary, and is kept if it's safe to print" (
  plan: Plan,
  pieces: [Piece; 2],
) {
  name = name_of(pieces)
  plain = summary_lines(plan, "@")
  named = summary_lines(plan, name)
  expect named.size == plain.size
  for at, line in named {
    expect is_safe(line)
    expect plain[at].split('@').all(part => line.contains(part))
    if is_safe(name) or not plain[at].has('@') { expect line == plain[at].replace("@", name) }
  }
}

test "every refusal is one line that's safe to print, and keeps a safe name" (pieces: [Piece; 2]) {
  path = name_of(pieces)
  at = Position { path, line: 1 }
  hunk = Hunk { old_start: 1, old_count: 1, new_start: 2, new_count: 1 }
  messages: List<Text> = [
    "{BadChange.repeated_file(:before, path)}",
    "{BadChange.bad_hunk(path, hunk)}",
    "{BadChange.bad_move(Move { from: at, to: at, count: 0 })}",
    "{BadChange.line_not_free(:before, at)}",
    "{BadCount.no_such_line(path, 0)}",
    "{BadCount.negative(Point { path, line: 1 }, -1)}",
    "{StaleReport { side: :before, path }}",
  ]

  for message in messages {
    expect is_safe(message)
    expect message.contains(path) == is_safe(path)
  }
}
