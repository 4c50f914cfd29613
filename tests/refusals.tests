// Damages the true diff of a drawn project, and checks the package against a reader that goes line
// by line. What's left may still make sense, and then it has to be accepted.

import coverage { Change, FileChange, Hunk, Move, Position, Side, StaleReport, compare }
import ./worlds { File, Plan, UpToThree, all_files }

type Pick = Int where 0 <= it < 12
type Nudge = Int where -2 <= it <= 2
type Damage = dropped | doubled | nudged([Nudge; 4]) | off_by_one(field: UpToThree, is_more: Bool)

type Slip =
  | in_hunk(file: Pick, hunk: Pick, damage: Damage)
  | in_move(Pick, Damage)
  | stray_move(from: (File, Pick), to: (File, Pick))
  | dropped_file(Pick)
  | stray_file(File, Side)

fn spoil<T: Owned + Copy>(
  edit items: List<T>,
  pick: Pick,
  damage: Damage,
  nudge: fn(T, [Nudge; 4]) -> T,
) {
  if items.is_empty() { return }
  at = pick % items.size
  match damage {
    :dropped => _ = items.remove(at)
    :doubled => items.push(items[at])
    :nudged(by) => items[at] = nudge(items[at], by)
    :off_by_one(field, is_more) => {
      var by: [Nudge; 4] = [0; 4]
      by[field] = if is_more { 1 } else { -1 }
      items[at] = nudge(items[at], by)
    }
  }
}

fn nudged_hunk(hunk: Hunk, by: [Nudge; 4]) -> Hunk {
  Hunk {
    old_start: hunk.old_start + by[0],
    old_count: hunk.old_count + by[1],
    new_start: hunk.new_start + by[2],
    new_count: hunk.new_count + by[3],
  }
}

fn nudged_move(move: Move, by: [Nudge; 4]) -> Move {
  Move { from: below(move.from, by[0]), to: below(move.to, by[1]), count: move.count + by[2] }
}

fn below(position: Position, lines: Int) -> Position {
  Position { ..position, line: position.line + lines }
}

type Diff { files: List<FileChange>, moves: List<Move>, last_line: Int }

fn Diff.suffer(edit self, slip: Slip) {
  match slip {
    :in_hunk(file, pick, damage) => if not @files.is_empty() {
      if edit @files[file % @files.size] is :edited(_, hunks) | :renamed(_, _, hunks) {
        spoil(edit hunks, pick, damage, nudged_hunk)
      }
    }
    :in_move(pick, damage) => spoil(edit @moves, pick, damage, nudged_move)
    :stray_move(from, to) => @moves.push(Move {
      from: Position { path: "old_{from.0}.c", line: from.1 },
      to: Position { path: "old_{to.0}.c", line: to.1 },
      count: 1,
    })
    :dropped_file(pick) => if not @files.is_empty() { _ = @files.remove(pick % @files.size) }
    :stray_file(file, :before) => @files.push(:deleted("old_{file}.c"))
    :stray_file(file, :after) => @files.push(:added("old_{file}.c"))
  }
}

// Returns a file's old and new paths, and its hunks.
fn parts_of(file: FileChange) -> ([Text?; 2], List<Hunk>) {
  match file {
    :added(path) => ([none, path], [])
    :deleted(path) => ([path, none], [])
    :edited(path, hunks) => ([path, path], hunks)
    :renamed(was, now, hunks) => ([was, now], hunks)
  }
}

fn starts_at(line: Int, start: Int, count: Int) -> Bool {
  (count > 0 and start == line) or (count == 0 and start == line - 1)
}

// Walks down both sides of a file at once, and returns the old and new number of each untouched
// line. It's none if the walk never comes to the start of some hunk.
fn Diff.walk(self, hunks: [Hunk]) -> List<(Int, Int)>? {
  // An empty hunk has to be met before any other that starts at the same place.
  var unmet = hunks.sorted_by(hunk => hunk.old_count + hunk.new_count)
  var kept = List<(Int, Int)>(), was = 1, now = 1
  while min(was, now) <= @last_line {
    if unmet.find_where(
      hunk => starts_at(was, hunk.old_start, hunk.old_count)
        and starts_at(now, hunk.new_start, hunk.new_count)
    ) is some(at) {
      hunk = unmet.remove(at)
      was += hunk.old_count
      now += hunk.new_count
    } else {
      kept.push((was, now))
      was += 1
      now += 1
    }
  }

  if unmet.is_empty() { kept } else { none }
}

// Returns the old and new position of each line that a named file keeps, or that a move takes.
fn Diff.links(self) -> List<[Position; 2]> {
  var links = List<[Position; 2]>()
  for file in @files {
    ([some(was), some(now)], hunks) = parts_of(file) else continue
    for (old_line, new_line) in @walk(hunks) else [] {
      links.push([Position { path: was, line: old_line }, Position { path: now, line: new_line }])
    }
  }

  for move in @moves {
    for offset in 0..move.count {
      links.push([below(move.from, offset), below(move.to, offset)])
    }
  }

  links
}

fn Diff.times_named(self, side: Side, path: Str) -> Int {
  @files.count(file => parts_of(file).0[Int(side)] == path)
}

fn is_impossible(move: Move) -> Bool { move.from.line < 1 or move.to.line < 1 or move.count < 1 }

test "a damaged diff is refused for a true reason, or else followed line by line" (
  plan: Plan,
  slip: Slip,
  another: Slip?,
) {
  world = plan.world()

  // No slip takes a hunk or a move as far as the last line.
  var diff = Diff { files: world.files(), moves: world.moves(), last_line: world.rows.size + 20 }
  diff.suffer(slip)
  if another is some(second) { diff.suffer(second) }

  links = diff.links()
  change = Change.new(diff.files, diff.moves) catch e {
    match e {
      :repeated_file(side, path) => expect diff.times_named(side, path) > 1
      :bad_hunk(path, hunk) => expect diff.files.map(parts_of)
        .any(((paths, hunks)) => paths[1] == path and hunks.has(hunk) and diff.walk(hunks) is none)
      :bad_move(move) => expect diff.moves.has(move) and is_impossible(move)
      :line_not_free(side, at) => {
        is_untouched_file = diff.times_named(side, at.path) == 0
        expect links.count(link => link[Int(side)] == at) + Int(is_untouched_file) > 1
      }
    }

    return
  }

  expect diff.files.all(file => diff.walk(parts_of(file).1) is not none)
  expect not diff.moves.any(is_impossible)
  for side in Side.all {
    paths = diff.files.filter_map(file => parts_of(file).0[Int(side)])
    expect change.paths(side).sorted() == paths.sorted() and Set.of(paths).size == paths.size
    expect links.all(link => paths.has(link[Int(side)].path))

    leads_to = Map.of(links, link => (link[Int(side)], link[1 - Int(side)]))
    expect leads_to.size == links.size
    for path in paths {
      for line in 0..=diff.last_line {
        found = if side is :before {
          change.new_position(path, line)
        } else {
          change.old_position(path, line)
        }

        expect found == leads_to.get(Position { path, line })
      }
    }
  }
}

test "one more report is refused only if its file is on the other side alone" (
  plan: Plan,
  side: Side,
  file: File,
  pick: Pick,
) {
  world = plan.world()
  path = world.path(file, side.other()) else return
  if world.run_count(side) == 0 { return }
  var runs = Side.all.map(each => world.runs(each))
  runs[Int(side)][pick % world.run_count(side)].add_file(path)

  is_there = all_files.any(each => world.path(each, side) == path)
  change = Change.new(world.files(), world.moves())
  _ = compare(change, runs[0], runs[1]) catch e {
    expect not is_there and e == StaleReport { side, path }
    return
  }

  expect is_there
}
