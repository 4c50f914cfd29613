// Carries line and branch coverage across an edit, to show which new code is untested and which
// untouched code lost its tests.

pub module

import ./src/runs

pub type Run = runs.Run
pub type Point = runs.Point
pub type Coverage = runs.Coverage
pub type BadCount = runs.BadCount
