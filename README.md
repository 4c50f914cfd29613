# coverage
A Stet package that carries line and branch coverage across an edit, to show which new code is untested and which untouched code lost its tests.
