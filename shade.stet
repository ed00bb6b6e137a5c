// Chooses which sun positions to render next while a designer edits a garden.
