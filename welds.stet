// Selects welds for inspection, and widens the sample after each rejection.
