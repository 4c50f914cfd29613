// Carries line and branch coverage across an edit, to show which new code is untested and which
// untouched code lost its tests.

pub module

import ./src/blocks
import ./src/breakdown
import ./src/categories
import ./src/change
import ./src/hunks
import ./src/missing
import ./src/pairing
import ./src/runs

pub type Measure = runs.Measure

pub type Run = runs.Run
pub type Point = runs.Point
pub type Coverage = runs.Coverage
pub type BadCount = runs.BadCount

pub type Change = change.Change
pub type FileChange = change.FileChange
pub type Hunk = hunks.Hunk
pub type Move = change.Move
pub type Position = blocks.Position
pub type Side = change.Side
pub type BadChange = change.BadChange

pub type Category = categories.Category
pub type Entry = pairing.Entry
pub type State = pairing.State
pub type Breakdown = breakdown.Breakdown
pub type MissingReport = missing.MissingReport
pub type StaleReport = missing.StaleReport
