# shade
A library for C++ that chooses which sun positions to render next while a designer edits a garden.
