# welds

A library for C that selects welds for inspection, and widens the sample after each rejection.
