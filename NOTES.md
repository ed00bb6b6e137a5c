# Notes

## Open questions about the spec
- **Should adding a bed count as a reach?** We say no, since a minute that no reach has covered has
  been left alone longest of all. So a program that drags a bed by removing and adding it on each frame
  can still take every render from the other beds. Reporting a reach of that bed's whole day avoids
  this. Counting the add as one would too, but would change the order of a study with no edits, if its
  beds were added in different updates.

## Rules that must always hold
1. I never see sunlight from before my edit: a sample isn't counted after an edit whose reach
   touches that bed at that time, even if it was still being rendered.
2. An edit doesn't throw away samples that it couldn't have affected.
3. Each bed's sunny, shaded and unresolved minutes add up to the day's length.
4. The beds that I can see are refined before the hidden ones, and never wait behind work that only
   hidden beds need.
5. While I leave the garden alone, a bed's sunny and shaded minutes never go down, and in the end
   none is unresolved.
6. A call that's refused changes nothing.
7. If my renders keep being reported, a visible bed that my drag doesn't reach gets fully resolved,
   however long I go on dragging.
8. A long drag doesn't make the library ever slower or larger.

## Other rules
- A Director studies one day, of 0 to 1440 minutes. Another date or place needs another Director.
- The coarse times are each multiple of the coarse step, and the day's last minute. In the usual order,
  they're asked for from morning to evening. After them, the widest unresolved gap is refined first,
  whichever bed it's on. Of two that are equally wide, the earlier goes first.
- A Director counts the requests that it chooses for visible beds, over its whole life, even those that
  are later canceled. The odd ones follow the usual order. The even ones go to the minute that has been
  left alone longest, of all that visible beds are waiting to have requested, and the usual order
  breaks a tie. Requests that are chosen for hidden beds follow the usual order, and aren't counted.
- A minute on a bed is left alone from the last reach that covered it there, even if the bed was
  hidden. One that no reach has covered since its bed was added has been left alone longest of all.
  The reaches between two updates count as made at the same moment.
- All the work for visible beds goes before a hidden bed's coarse times.
- A hidden bed shares a visible bed's render if it needs the same minute. If it loses its own render,
  it doesn't join a request that the same update has already made, which may cost a repeat.
- The minutes between two samples that agree count as that light. So a spell that's shorter than the
  coarse step can be missed, or be found and then lost under a later reach.
- An edit also asks for the middle of its reach, so that a shadow between two coarse times is looked
  for. A later reach that covers that minute replaces it with its own middle.
- The minutes beside a reach are unresolved, as far as the nearest kept sample, until the reach has
  been sampled again.
- The part of a reach that's outside the day is ignored. A reach that ends before it begins is
  refused, and so is one on an unknown bed.
- A render is canceled when none of its beds can still count it. If some can, it goes on, and the
  others get a new request for that minute.
- When all renders are taken and a visible bed is waiting, the newest render that only hidden beds
  need is canceled, and asked for again later.
- A canceled render's place is free at once.
- Each Director numbers its own requests, and never uses an id twice.
- A sample is sun or shade, and the design program decides which a half-lit bed is. It can report
  the parts of a large bed as beds of their own.
- A light that's neither sun nor shade is refused, even if its request is no longer in progress.
